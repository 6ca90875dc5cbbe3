// A trial is one guess at all the blanks, which balances as many junctions as it can. It's never
// shown. Where it gets stuck, it has found a group of junctions that's worth adding up.
import ./group { Crossing, Group }
import ./network {
  Link, Node, Units, are_joined_by_blanks, is_filling, node_count, outside, surplus,
}
import ./pipes { Pipes, Reach, Step, blanks_join_what_they_reach }
import ./rings { sent }

pub type Trial {
  pub readonly links: ProofOnly<List<Link>>,
  pub readonly amounts: List<Units>,
  blanks: Frozen<Pipes>,
  surpluses: List<Int>,
}
  claim @blanks.are_the_blanks_of(@links) and is_filling(@links, @amounts)

pub fn Trial.new(links: [Link]) -> Trial {
  claim result.links == links

  typed: List<Units> = links.map(link => link.typed else 0)
  var trial = Trial {
    links: proof_only(links),
    amounts: typed,
    blanks: Frozen.of(Pipes(links, flow => links[flow].typed is none)),
    surpluses: List.filled_by(node_count, node => surplus(links, typed, node)),
  }

  for junction in 1..node_count { trial.even_out(junction) }
  trial
}

// The way in which too little flows at a junction that doesn't balance.
pub fn Trial.short_way(self, junction: Node) -> Crossing? {
  if @surpluses[junction] == 0 { return none }
  some(if @surpluses[junction] > 0 { :leaves } else { :enters })
}

// Passes a junction's surplus or lack through the blanks, to the outside or to a junction that has
// the opposite trouble.
fn Trial.even_out(edit self, junction: Node) {
  while @short_way(junction) is some(way) {
    reach = @reach(junction, way)
    partner = reach.nodes.first_where(node => node == outside or @short_way(node) == way.opposite())
      else return
    path = reach.path_to(partner) else panic("the partner was reached")

    var units = @surpluses[junction].abs()
    if partner != outside { units = min(units, @surpluses[partner].abs()) }
    if @room(path, way) is some(room) { units = min(units, room) }
    @send(path, way, units)

    passed_on = if way == :leaves { units } else { -units }
    @surpluses[junction] -= passed_on
    @surpluses[partner] += passed_on
  }
}

// A blank can always carry more, and can carry less until it's down to nothing.
fn Trial.reach(self, start: Node, way: Crossing, avoided: Size? = none) -> Reach {
  claim result.start == start and are_joined_by_blanks(@links, result.nodes)
  claim every step: Step {
    if result.took(step) { step.is_on_a_blank(@links) }
  }

  reach = @blanks.explore(
    start,
    step => avoided != step.flow and (step.way == way or @amounts[step.flow] > 0),
  )

  proof blanks_join_what_they_reach(@links, reach)
  reach
}

// The most that can be sent along a path, or none if there's no limit.
fn Trial.room(self, path: [Step], way: Crossing) -> Units? {
  path.filter(step => step.way != way).map(step => @amounts[step.flow]).min()
}

fn Trial.send(edit self, path: [Step], way: Crossing, units: Units) {
  proved require every step in path { step.is_on_a_blank(@links) }
  claim @amounts == sent(old @amounts, path, way, units) and @links == old @links

  for done, step in path {
    invariant @amounts == sent(old @amounts, path[..done], way, units)

    @amounts[step.flow] += if step.way == way { units } else { -units }
  }
}

// The junctions that share an unbalanced one's trouble. Those that compete for the same blanks are
// put together, so that the group's totals show the whole gap.
pub fn Trial.stuck_group(self, junction: Node, way: Crossing) -> Group {
  claim result.has(junction) and are_joined_by_blanks(@links, result)

  var is_stuck = List.filled(node_count, false)
  for other in 1..node_count {
    if is_stuck[other] or @short_way(other) != way { continue }
    for node in @reach(other, way).nodes { is_stuck[node] = true }
  }

  stuck = @blanks.explore(junction, step => is_stuck[step.to])
  proof blanks_join_what_they_reach(@links, stuck)
  stuck.nodes
}

// Sends all that it can from `start` to `end` without using one blank, and returns the smaller
// group of junctions on either side of what stops it. It's none if nothing ever does.
pub fn Trial.bottleneck(self, start: Node, end: Node, avoided: Size) -> Group? {
  claim if result is some(members) { are_joined_by_blanks(@links, members) }

  var pushed = copy self
  while pushed.reach(start, :leaves, avoided).path_to(end) is some(path) {
    pushed.send(path, :leaves, try pushed.room(path, :leaves))
  }

  sides = [pushed.reach(start, :leaves, avoided), pushed.reach(end, :enters, avoided)]
  sides.filter_map(side => Group.of(side.nodes)).min_by(members => members.size)
}
