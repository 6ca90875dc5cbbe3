// The least and the most that a blank can be, each with the group of junctions that shows it.
import ./group { Group, ceiling, floor, limits_hold }
import ./network { Link, Node, Units, allows, are_joined_by, is_as_good }
import ./pipes { Step }
import ./rings { is_on_a_loop }
import ./trial { Trial }

pub data Limit { units: Int, group: Group }

// No flow is negative, which it takes no group to show.
pub data Bounds { least: Limit = Limit { units: 0, group: [] }, most: Limit? = none }

pub fn bounds_of(links: [Link], trial: Trial, blank: Size) -> Bounds {
  require blank < links.size
  proved require trial.links == links and links[blank].typed is none
  claim result.are_exact(links, blank, trial.amounts)

  link = links[blank]
  var bounds = Bounds {}

  // A blank shrinks as others take over its load, and grows as they bring more round to its start.
  shrink = Step { flow: blank, from: link.to, to: link.from, way: :enters }
  grow = Step { flow: blank, from: link.from, to: link.to, way: :leaves }
  if trial.bottleneck(shrink) is some(members) {
    units = floor(links, members, blank) else panic("no other blank crosses a bottleneck")
    bounds.least = Limit { units, group: members }
  }

  if trial.bottleneck(grow) is some(members) {
    units = ceiling(links, members, blank) else panic("no other blank crosses a bottleneck")
    bounds.most = Limit { units, group: members }
  }

  bounds
}

pub fn Bounds.allow_only(self, units: Int) -> Bool {
  @least.units == units and @most?.units == units
}

pub fn Bounds.allow(self, units: Int) -> Bool {
  claim result == @contain(units)

  @least.units <= units and (@most?.units else units) >= units
}

pub spec fn Bounds.are_exact(self, links: [Link], blank: Size, example: [Int]) -> Bool {
  require blank < links.size

  links[blank].typed is none
    and @are_shown(links, blank)
    and @are_met(links, blank, example)
    and @are_local(links, blank)
}

// Whether each limit is the one that its group gives.
pub spec fn Bounds.are_shown(self, links: [Link], blank: Size) -> Bool {
  require blank < links.size

  (@least.units == 0 or floor(links, @least.group, blank) == @least.units)
    and if @most is some(most) { ceiling(links, most.group, blank) == most.units }
}

// Whether the blank can get to each limit without upsetting a balance that the example has.
pub spec fn Bounds.are_met(self, links: [Link], blank: Size, example: [Int]) -> Bool {
  require blank < links.size

  @least.is_met(links, blank, example)
    and if @most is some(most) {
      most.is_met(links, blank, example)
    } else {
      is_on_a_loop(links, blank)
    }
}

spec fn Limit.is_met(self, links: [Link], blank: Size, example: [Int]) -> Bool {
  require blank < links.size

  any other: List<Units> {
    is_as_good(links, other, example) and if allows(links, @group, other) { other[blank] == @units }
  }
}

// Whether each group is at an end of the blank, and is held together by loose flows.
pub spec fn Bounds.are_local(self, links: [Link], blank: Size) -> Bool {
  require blank < links.size

  (@least.group.is_empty() or @least.is_local(links, links[blank]))
    and if @most is some(most) { most.is_local(links, links[blank]) }
}

spec fn Limit.is_local(self, links: [Link], link: Link) -> Bool {
  are_joined_by(:loose_flows, links, @group) and (@group.has(link.from) or @group.has(link.to))
}

pub spec fn Bounds.rest_on(self, junction: Node) -> Bool {
  @least.group.has(junction) or (@most is some(most) and most.group.has(junction))
}

// Whether a filling balances the junctions that these bounds rest on. It needn't balance the rest,
// so the bounds still mean something when there's a contradiction elsewhere.
pub spec fn Bounds.apply_to(self, links: [Link], amounts: [Int]) -> Bool {
  allows(links, @least.group, amounts)
    and if @most is some(most) { allows(links, most.group, amounts) }
}

pub spec fn Bounds.contain(self, units: Int) -> Bool {
  @least.units <= units and if @most is some(most) { units <= most.units }
}

pub proof fn bounds_hold(links: [Link], bounds: Bounds, blank: Size, amounts: [Int]) {
  require blank < links.size and links[blank].typed is none
  require bounds.are_shown(links, blank) and bounds.apply_to(links, amounts)
  claim bounds.contain(amounts[blank])

  limits_hold(links, bounds.least.group, blank, amounts)
  if bounds.most is some(most) { limits_hold(links, most.group, blank, amounts) }
}
