part of group

// A group that falls short can't be balanced, whatever the blanks are.
pub proof fn no_filling_if_short(links: [Link], group: [Node], way: Crossing, amounts: [Int]) {
  require falls_short(links, group, way)
  claim not allows(links, group, amounts)

  if allows(links, group, amounts) {
    group_balances(links, group, amounts)
    totals_compared(links, group, amounts, way)
    totals_compared(links, group, amounts, way.opposite())
  }
}

pub proof fn a_figure_crosses_if_short(links: [Link], group: [Node], way: Crossing) {
  require falls_short(links, group, way)
  claim any link in links {
    link.typed is not none and group.has(link.from) != group.has(link.to)
  }
}

// However a group is balanced, each blank stays between the floor and the ceiling that it gives.
pub proof fn limits_hold(links: [Link], group: [Node], blank: Size, amounts: [Int]) {
  require blank < links.size and links[blank].typed is none and allows(links, group, amounts)
  claim if ceiling(links, group, blank) is some(most) { amounts[blank] <= most }
  claim if floor(links, group, blank) is some(least) { amounts[blank] >= least }

  if crossing(group, links[blank]) is some(way) {
    group_balances(links, group, amounts)
    totals_compared(links, group, amounts, way.opposite())
    share_of_total(links, group, amounts, way, blank)
  }
}

// And a blank that has the edge to itself is right at them.
pub proof fn limits_are_met(links: [Link], group: [Node], blank: Size, amounts: [Int]) {
  require blank < links.size and links[blank].typed is none and allows(links, group, amounts)
  require crosses_alone(links, group, blank, amounts)

  about crosses_alone(links, group, blank, amounts)
  claim if ceiling(links, group, blank) is some(most) { amounts[blank] == most }
  claim if floor(links, group, blank) is some(least) { amounts[blank] == least }

  if crossing(group, links[blank]) is some(way) {
    group_balances(links, group, amounts)
    prove total(links, group, amounts, way.opposite()) == typed_total(links, group, way.opposite())
    sum_differs_at(
      range_list(0, links.size),
      blank,
      i => across(group, links[i], amounts[i], way),
      i => typed_across(group, links[i], way),
    )
  }
}

spec fn across(group: [Node], link: Link, amount: Int, way: Crossing) -> Int {
  if crossing(group, link) == way { amount } else { 0 }
}

spec fn total(links: [Link], group: [Node], amounts: [Int], way: Crossing) -> Int {
  require amounts.size == links.size

  range_list(0, links.size).sum(i => across(group, links[i], amounts[i], way))
}

proof fn group_balances(links: [Link], group: [Node], amounts: [Int]) {
  require allows(links, group, amounts)
  claim total(links, group, amounts, :enters) == total(links, group, amounts, :leaves)

  if not group.is_empty() {
    group_balances(links, group[1..], amounts)
    first_member_adds_its_own(links, group, amounts, links.size)
    prove balances(links, amounts, group[0])
  }
}

// A flow between two members counts for one and against the other, so it drops out of the totals.
proof fn first_member_adds_its_own(links: [Link], group: [Node], amounts: [Int], count: Int) {
  require amounts.size == links.size and 0 <= count <= links.size and not group.is_empty()

  spec flows = range_list(0, count)
  spec rest = group[1..]
  spec own = flows.sum(i => if links[i].to == group[0] { amounts[i] } else { 0 })
    - flows.sum(i => if links[i].from == group[0] { amounts[i] } else { 0 })
  claim flows.sum(i => across(group, links[i], amounts[i], :enters))
      - flows.sum(i => across(group, links[i], amounts[i], :leaves))
    == flows.sum(i => across(rest, links[i], amounts[i], :enters))
      - flows.sum(i => across(rest, links[i], amounts[i], :leaves))
      + if rest.has(group[0]) { 0 } else { own }

  if count > 0 { first_member_adds_its_own(links, group, amounts, count - 1) }
}

proof fn totals_compared(links: [Link], group: [Node], amounts: [Int], way: Crossing) {
  require allows(links, group, amounts)
  claim total(links, group, amounts, way) >= typed_total(links, group, way)
  claim links.any(link => is_blank_across(group, link, way))
    or total(links, group, amounts, way) == typed_total(links, group, way)
}

proof fn share_of_total(links: [Link], group: [Node], amounts: [Int], way: Crossing, blank: Size) {
  require allows(links, group, amounts)
  require blank < links.size and is_blank_across(group, links[blank], way)

  spec untyped = total(links, group, amounts, way) - typed_total(links, group, way)
  claim amounts[blank] <= untyped
  claim amounts[blank] == untyped
    or any i, link in links { i != blank and is_blank_across(group, link, way) }
}
