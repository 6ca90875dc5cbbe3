// If each junction in a group balances, so does the group as a whole. Every deduction and every
// contradiction is a use of that one fact, so a search only has to propose the right group.
import ./network { Link, Node, allows, balances, outside }

part group_proofs

pub type Group = List<Node> where not it.has(outside)
pub type Crossing = enters | leaves

pub table Crossing.opposite(self) -> Crossing {
  :enters => :leaves
  :leaves => :enters
}

// It's none for a flow that's wholly inside the group, or wholly outside it.
pub fn crossing(group: [Node], link: Link) -> Crossing? {
  match (group.has(link.from), group.has(link.to)) {
    (false, true) => some(:enters)
    (true, false) => some(:leaves)
    else => none
  }
}

pub fn typed_total(links: [Link], group: [Node], way: Crossing) -> Int {
  claim result == range_list(0, links.size).sum(i => typed_across(group, links[i], way))

  links.sum(link => typed_across(group, link, way))
}

fn typed_across(group: [Node], link: Link, way: Crossing) -> Int {
  if crossing(group, link) == way { link.typed else 0 } else { 0 }
}

// The sum of the margins that cross the group's edge, either way.
pub fn margin_total(links: [Link], group: [Node]) -> Int {
  claim result == range_list(0, links.size).sum(i => margin_across(group, links[i]))

  links.sum(link => margin_across(group, link))
}

fn margin_across(group: [Node], link: Link) -> Int {
  if link.margin > 0 and crossing(group, link) is not none { link.margin } else { 0 }
}

fn is_blank_across(group: [Node], link: Link, way: Crossing) -> Bool {
  link.typed is none and crossing(group, link) == way
}

// How much more is typed against this way than along it, which blanks or margins have to make up.
pub fn shortfall(links: [Link], group: [Node], way: Crossing) -> Int {
  typed_total(links, group, way.opposite()) - typed_total(links, group, way)
}

// Whether too little crosses the group's edge this way, and no margin or blank could make it up.
pub fn falls_short(links: [Link], group: [Node], way: Crossing) -> Bool {
  claim result == is_short(links, group, way)

  shortfall(links, group, way) > margin_total(links, group)
    and not links.any(link => is_blank_across(group, link, way))
}

pub spec fn is_short(links: [Link], group: [Node], way: Crossing) -> Bool {
  leeway(links, group, way) < 0 and every link in links { not is_blank_across(group, link, way) }
}

// What's left of the margins at the group's edge, once they've made up the shortfall this way.
pub spec fn leeway(links: [Link], group: [Node], way: Crossing) -> Int {
  flows = range_list(0, links.size)
  flows.sum(i => margin_across(group, links[i]))
    + flows.sum(i => typed_across(group, links[i], way))
    - flows.sum(i => typed_across(group, links[i], way.opposite()))
}

// Whether all the other flows carry the most that they can across the group's edge this way, and
// the least that they can against it.
pub spec fn is_strained(
  links: [Link],
  group: [Node],
  way: Crossing,
  blank: Size,
  amounts: [Int],
) -> Bool {
  amounts.size == links.size and every i, link in links {
    if i != blank and crossing(group, link) is some(its_way) {
      if its_way == way {
        link.typed is some(units) and amounts[i] == units + link.margin
      } else {
        amounts[i] == (link.typed else 0) - link.margin
      }
    }
  }
}

// The most that a blank can be. The group only limits it if no blank crosses the opposite way.
pub fn ceiling(links: [Link], group: [Node], blank: Size) -> Int? {
  require blank < links.size

  way = try crossing(group, links[blank])
  if links.any(link => is_blank_across(group, link, way.opposite())) { return none }
  shortfall(links, group, way) + margin_total(links, group)
}

// The least that a blank can be. The group only limits it if no other blank could take its share.
pub fn floor(links: [Link], group: [Node], blank: Size) -> Int? {
  require blank < links.size

  way = try crossing(group, links[blank])
  for i, link in links {
    if i != blank and is_blank_across(group, link, way) { return none }
  }

  shortfall(links, group, way) - margin_total(links, group)
}
