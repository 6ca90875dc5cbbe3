// A trial is one guess at all the loose flows, which balances as many junctions as it can. It's
// never shown. Where it gets stuck, it has found a group of junctions that's worth adding up.
import ./group { Crossing, Group, is_strained }
import ./network {
  Link, Node, Units, are_joined_by, is_as_good, is_filling, node_count, outside, surplus,
}
import ./pipes { Pipes, Reach, Step, a_flow_is_a_step_each_way }
import ./rings { a_ring_upsets_no_balance, is_on_a_loop, is_ring, sent }

pub type Trial {
  pub readonly links: Frozen<List<Link>>,
  pub readonly amounts: List<Units>,
  loose: Frozen<Pipes>,
  surpluses: List<Int>,
}
  claim @loose.are_the(:loose_flows, @links) and is_filling(@links, @amounts)

pub fn Trial.new(links: [Link]) -> Trial {
  claim result.links == links

  var trial = Trial.from(links, links.map(link => link.typed else 0))
  for junction in 1..node_count { trial.even_out(junction) }
  trial
}

pub fn Trial.from(links: [Link], amounts: [Units]) -> Trial {
  proved require is_filling(links, amounts)
  claim result.links == links and result.amounts == amounts

  Trial {
    links: Frozen.of(links),
    amounts,
    loose: Frozen.of(Pipes(links, flow => links[flow].is_among(:loose_flows))),
    surpluses: List.filled_by(node_count, node => surplus(links, amounts, node)),
  }
}

// The way in which too little flows at a junction that doesn't balance.
pub fn Trial.short_way(self, junction: Node) -> Crossing? {
  if @surpluses[junction] == 0 { return none }
  some(if @surpluses[junction] > 0 { :leaves } else { :enters })
}

// Passes a junction's surplus or lack through the loose flows, to the outside or to a junction that
// has the opposite trouble.
fn Trial.even_out(edit self, junction: Node) {
  while @short_way(junction) is some(way) {
    reach = @reach(junction, way)
    partner = reach.nodes.first_where(node => node == outside or @short_way(node) == way.opposite())
      else return
    path = reach.path_to(partner) else panic("the partner was reached")

    var units = @surpluses[junction].abs()
    if partner != outside { units = min(units, @surpluses[partner].abs()) }
    if @room(path, way) is some(room) { units = min(units, room) }
    @send(path, way, units)

    passed_on = if way == :leaves { units } else { -units }
    @surpluses[junction] -= passed_on
    @surpluses[partner] += passed_on
  }
}

// A reading can move to either end of its margin. A blank can shrink to nothing, and can grow
// without limit.
fn Trial.room_on(self, step: Step, way: Crossing) -> Units? {
  link = @links[step.flow]
  excess = @amounts[step.flow] - (link.typed else 0)
  if step.way != way { return link.margin + excess }
  if link.typed is none { none } else { link.margin - excess }
}

fn Trial.can_take(self, step: Step, way: Crossing) -> Bool { @room_on(step, way) != 0 }

fn Trial.reach(self, start: Node, way: Crossing, avoided: Size? = none) -> Reach {
  claim result.start == start and are_joined_by(:loose_flows, @links, result.nodes)
  claim every step: Step {
    if result.took(step) { step.is_on(:loose_flows, @links) }
  }

  claim if avoided is some(blank) { is_strained(@links, result.nodes, way, blank, @amounts) }

  proof a_flow_is_a_step_each_way(:loose_flows, @links, @loose)
  @loose.explore(start, step => avoided != step.flow and @can_take(step, way))
}

// The most that can be sent along a path, or none if there's no limit.
fn Trial.room(self, path: [Step], way: Crossing) -> Units? {
  proved require every step in path { step.follows(@links) }
  claim (result is none) == every step in path { step.is_on(:blanks, @links) and step.way == way }

  path.filter_map(step => @room_on(step, way)).min()
}

fn Trial.send(edit self, path: [Step], way: Crossing, units: Units) {
  proved require every step in path { step.follows(@links) }
  claim @amounts == sent(old @amounts, path, way, units) and @links == old @links

  for step in path {
    if @room_on(step, way) is some(room) and units > room { panic("the flow has no room for that") }
    @amounts[step.flow] += if step.way == way { units } else { -units }
  }
}

// The junctions that share an unbalanced one's trouble. Those that compete for the same flows are
// put together, so that the group's totals show the whole mismatch.
pub fn Trial.stuck_group(self, junction: Node, way: Crossing) -> Group {
  claim result.has(junction) and are_joined_by(:loose_flows, @links, result)

  var is_stuck = List.filled(node_count, false)
  for other in 1..node_count {
    if is_stuck[other] or @short_way(other) != way { continue }
    for node in @reach(other, way).nodes { is_stuck[node] = true }
  }

  @loose.explore(junction, step => is_stuck[step.to]).nodes
}

// Sends all that it can round the rings that pass through one step. The step's blank grows if the
// step goes with its arrow, and otherwise shrinks. Returns the smaller group of junctions on either
// side of what stops it, or none if the blank shrinks to nothing or can grow without end.
pub fn Trial.bottleneck(self, step: Step) -> Group? {
  proved require step.is_on(:blanks, @links)
  claim if result is some(members) { are_joined_by(:loose_flows, @links, members) }
  claim if result is some(members) {
    any other: List<Units> {
      is_as_good(@links, other, @amounts) and blocks(@links, members, step, other)
    }
  }

  claim if result is none and step.way == :enters {
    any other: List<Units> {
      is_as_good(@links, other, @amounts) and other[step.flow] == 0
    }
  }

  claim if result is none and step.way == :leaves { is_on_a_loop(@links, step.flow) }

  var pushed = copy self
  while pushed.can_take(step, :leaves) {
    invariant pushed.links == @links and is_as_good(@links, pushed.amounts, @amounts)

    path = pushed.reach(step.to, :leaves, step.flow).path_to(step.from)
      else return pushed.smaller_side(step)
    ring = path + [step]

    // The blank moves with the rest of its ring, so each pass ends at another filling.
    prove is_ring(@links, ring)
    units = try pushed.room(ring, :leaves)
    proof a_ring_upsets_no_balance(@links, pushed.amounts, ring, units)
    pushed.send(ring, :leaves, units)
  }

  none
}

// Whether the group is ahead of the step and can pass on no more, or behind it and can get no more.
pub spec fn blocks(links: [Link], group: [Node], step: Step, amounts: [Int]) -> Bool {
  (group.has(step.to) and is_strained(links, group, :leaves, step.flow, amounts))
    or (group.has(step.from) and is_strained(links, group, :enters, step.flow, amounts))
}

fn Trial.smaller_side(self, blocked: Step) -> Group {
  claim are_joined_by(:loose_flows, @links, result) and blocks(@links, result, blocked, @amounts)

  sides = [@reach(blocked.to, :leaves, blocked.flow), @reach(blocked.from, :enters, blocked.flow)]
  sides.filter_map(side => Group.of(side.nodes)).min_by(members => members.size)
    else panic("the outside is on one side at most")
}
