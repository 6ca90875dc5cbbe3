// If each junction in a group balances, so does the group as a whole. Every deduction and every
// contradiction is a use of that one fact, so a search only has to propose the right group.
import ./network { Link, Node, allows, balances, outside }

part group_proofs

pub type Group = List<Node> where not it.has(outside)
pub type Crossing = enters | leaves

pub table Crossing.opposite(self) -> Crossing {
  :enters => :leaves
  :leaves => :enters
}

// It's none for a flow that's wholly inside the group, or wholly outside it.
pub fn crossing(group: [Node], link: Link) -> Crossing? {
  match (group.has(link.from), group.has(link.to)) {
    (false, true) => some(:enters)
    (true, false) => some(:leaves)
    else => none
  }
}

pub fn typed_total(links: [Link], group: [Node], way: Crossing) -> Int {
  claim result == range_list(0, links.size).sum(i => typed_across(group, links[i], way))

  links.sum(link => typed_across(group, link, way))
}

fn typed_across(group: [Node], link: Link, way: Crossing) -> Int {
  if crossing(group, link) == way { link.typed else 0 } else { 0 }
}

fn is_blank_across(group: [Node], link: Link, way: Crossing) -> Bool {
  link.typed is none and crossing(group, link) == way
}

// How much more is typed against this way than along it, which blanks have to make up.
fn shortfall(links: [Link], group: [Node], way: Crossing) -> Int {
  typed_total(links, group, way.opposite()) - typed_total(links, group, way)
}

// Whether too little crosses the group's edge this way, with no blank that could make it up.
pub fn falls_short(links: [Link], group: [Node], way: Crossing) -> Bool {
  shortfall(links, group, way) > 0 and not links.any(link => is_blank_across(group, link, way))
}

// Whether all the other blanks that cross the group's edge carry nothing.
pub spec fn crosses_alone(links: [Link], group: [Node], blank: Size, amounts: [Int]) -> Bool {
  amounts.size == links.size and every i, link in links {
    if i != blank and link.typed is none and group.has(link.from) != group.has(link.to) {
      amounts[i] == 0
    }
  }
}

// The most that a blank can be. The group only limits it if no blank crosses the opposite way.
pub fn ceiling(links: [Link], group: [Node], blank: Size) -> Int? {
  require blank < links.size

  way = try crossing(group, links[blank])
  if links.any(link => is_blank_across(group, link, way.opposite())) { return none }
  shortfall(links, group, way)
}

// The least that a blank can be. The group only limits it if no other blank could take its share.
pub fn floor(links: [Link], group: [Node], blank: Size) -> Int? {
  require blank < links.size

  way = try crossing(group, links[blank])
  for i, link in links {
    if i != blank and is_blank_across(group, link, way) { return none }
  }

  shortfall(links, group, way)
}
