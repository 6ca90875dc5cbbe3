// A trial is one guess at all the blanks, which balances as many junctions as it can. It's never
// shown. Where it gets stuck, it has found a group of junctions that's worth adding up.
import ./group { Crossing, Group, crosses_alone }
import ./network {
  Link, Node, Units, are_joined_by_blanks, is_as_good, is_filling, node_count, outside, surplus,
}
import ./pipes { Pipes, Reach, Step, a_blank_is_a_step_each_way }
import ./rings { a_ring_upsets_no_balance, is_on_a_loop, is_ring_of_blanks, sent }

pub type Trial {
  pub readonly links: ProofOnly<List<Link>>,
  pub readonly amounts: List<Units>,
  blanks: Frozen<Pipes>,
  surpluses: List<Int>,
}
  claim @blanks.are_the_blanks_of(@links) and is_filling(@links, @amounts)

pub fn Trial.new(links: [Link]) -> Trial {
  claim result.links == links

  typed: List<Units> = links.map(link => link.typed else 0)
  var trial = Trial {
    links: proof_only(links),
    amounts: typed,
    blanks: Frozen.of(Pipes(links, flow => links[flow].typed is none)),
    surpluses: List.filled_by(node_count, node => surplus(links, typed, node)),
  }

  for junction in 1..node_count { trial.even_out(junction) }
  trial
}

// The way in which too little flows at a junction that doesn't balance.
pub fn Trial.short_way(self, junction: Node) -> Crossing? {
  if @surpluses[junction] == 0 { return none }
  some(if @surpluses[junction] > 0 { :leaves } else { :enters })
}

// Passes a junction's surplus or lack through the blanks, to the outside or to a junction that has
// the opposite trouble.
fn Trial.even_out(edit self, junction: Node) {
  while @short_way(junction) is some(way) {
    reach = @reach(junction, way)
    partner = reach.nodes.first_where(node => node == outside or @short_way(node) == way.opposite())
      else return
    path = reach.path_to(partner) else panic("the partner was reached")

    var units = @surpluses[junction].abs()
    if partner != outside { units = min(units, @surpluses[partner].abs()) }
    if @room(path, way) is some(room) { units = min(units, room) }
    @send(path, way, units)

    passed_on = if way == :leaves { units } else { -units }
    @surpluses[junction] -= passed_on
    @surpluses[partner] += passed_on
  }
}

// A blank can always carry more, and can carry less until it's down to nothing.
fn Trial.can_take(self, step: Step, way: Crossing) -> Bool {
  step.way == way or @amounts[step.flow] > 0
}

fn Trial.reach(self, start: Node, way: Crossing, avoided: Size? = none) -> Reach {
  claim result.start == start and are_joined_by_blanks(@links, result.nodes)
  claim every step: Step {
    if result.took(step) { step.is_on_a_blank(@links) }
  }

  claim if avoided is some(blank) { crosses_alone(@links, result.nodes, blank, @amounts) }

  proof a_blank_is_a_step_each_way(@links, @blanks)
  @blanks.explore(start, step => avoided != step.flow and @can_take(step, way))
}

// The most that can be sent along a path, or none if there's no limit.
fn Trial.room(self, path: [Step], way: Crossing) -> Units? {
  claim (result is none) == every step in path { step.way == way }

  path.filter(step => step.way != way).map(step => @amounts[step.flow]).min()
}

fn Trial.send(edit self, path: [Step], way: Crossing, units: Units) {
  proved require every step in path { step.is_on_a_blank(@links) }
  claim @amounts == sent(old @amounts, path, way, units) and @links == old @links

  for step in path {
    @amounts[step.flow] += if step.way == way { units } else { -units }
  }
}

// The junctions that share an unbalanced one's trouble. Those that compete for the same blanks are
// put together, so that the group's totals show the whole gap.
pub fn Trial.stuck_group(self, junction: Node, way: Crossing) -> Group {
  claim result.has(junction) and are_joined_by_blanks(@links, result)

  var is_stuck = List.filled(node_count, false)
  for other in 1..node_count {
    if is_stuck[other] or @short_way(other) != way { continue }
    for node in @reach(other, way).nodes { is_stuck[node] = true }
  }

  @blanks.explore(junction, step => is_stuck[step.to]).nodes
}

// Sends all that it can round the rings that pass through one step. The step's blank grows if the
// step goes with its arrow, and otherwise shrinks. Returns the smaller group of junctions on either
// side of what stops it, or none if the blank shrinks to nothing or can grow without end.
pub fn Trial.bottleneck(self, step: Step) -> Group? {
  proved require step.is_on_a_blank(@links)
  claim if result is some(members) { are_joined_by_blanks(@links, members) }
  claim if result is some(members) {
    any other: List<Units> {
      is_as_good(@links, other, @amounts) and crosses_alone(@links, members, step.flow, other)
    }
  }

  claim if result is none and step.way == :enters {
    any other: List<Units> {
      is_as_good(@links, other, @amounts) and other[step.flow] == 0
    }
  }

  claim if result is none and step.way == :leaves { is_on_a_loop(@links, step.flow) }

  var pushed = copy self
  while pushed.can_take(step, :leaves) {
    invariant pushed.links == @links and is_as_good(@links, pushed.amounts, @amounts)

    path = pushed.reach(step.to, :leaves, step.flow).path_to(step.from)
      else return pushed.smaller_side(step)
    ring = path + [step]

    // The blank moves with the rest of its ring, so each pass ends at another filling.
    prove is_ring_of_blanks(@links, ring)
    units = try pushed.room(ring, :leaves)
    proof a_ring_upsets_no_balance(@links, pushed.amounts, ring, units)
    pushed.send(ring, :leaves, units)
  }

  none
}

fn Trial.smaller_side(self, blocked: Step) -> Group {
  claim are_joined_by_blanks(@links, result)
    and crosses_alone(@links, result, blocked.flow, @amounts)

  sides = [@reach(blocked.to, :leaves, blocked.flow), @reach(blocked.from, :enters, blocked.flow)]
  sides.filter_map(side => Group.of(side.nodes)).min_by(members => members.size)
    else panic("the outside is on one side at most")
}
