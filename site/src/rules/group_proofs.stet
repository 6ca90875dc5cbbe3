part of group

// A group that falls short can't be balanced, whatever the blanks are.
pub proof fn no_filling_if_short(links: [Link], group: [Node], way: Crossing, amounts: [Int]) {
  require is_short(links, group, way)
  claim not allows(links, group, amounts)

  if allows(links, group, amounts) { margins_left_over(links, group, amounts, way) }
}

pub proof fn a_figure_crosses_if_short(links: [Link], group: [Node], way: Crossing) {
  require is_short(links, group, way)
  claim any link in links {
    link.typed is not none and group.has(link.from) != group.has(link.to)
  }
}

// However a group is balanced, each blank stays between the floor and the ceiling that it gives.
pub proof fn limits_hold(links: [Link], group: [Node], blank: Size, amounts: [Int]) {
  require blank < links.size and links[blank].typed is none and allows(links, group, amounts)
  claim if ceiling(links, group, blank) is some(most) { amounts[blank] <= most }
  claim if floor(links, group, blank) is some(least) { amounts[blank] >= least }

  if crossing(group, links[blank]) is some(way) {
    blank_leaves_the_rest(links, group, amounts, way, blank)
    blank_leaves_the_rest(links, group, amounts, way.opposite(), blank)
  }
}

// And it's right at one of them if the other flows across the edge are at their own limits.
pub proof fn limits_are_met(
  links: [Link],
  group: [Node],
  way: Crossing,
  blank: Size,
  amounts: [Int],
) {
  require blank < links.size and links[blank].typed is none and allows(links, group, amounts)
  require is_strained(links, group, way, blank, amounts)

  about is_strained(links, group, way, blank, amounts)
  claim if crossing(group, links[blank]) == way.opposite()
      and ceiling(links, group, blank) is some(most) {
    amounts[blank] == most
  }

  claim if crossing(group, links[blank]) == way and floor(links, group, blank) is some(least) {
    amounts[blank] == least
  }

  if crossing(group, links[blank]) is not none {
    blank_leaves_the_rest(links, group, amounts, way, blank)
  }
}

// How much further a flow could go toward making up a shortfall this way. A blank counts as a
// reading of zero.
spec fn unused(group: [Node], link: Link, amount: Int, way: Crossing) -> Int {
  its_way = crossing(group, link) else return 0
  excess = amount - (link.typed else 0)
  link.margin + if its_way == way { -excess } else { excess }
}

// In a group that balances, the shortfall has used up that much of the margins.
proof fn margins_left_over(links: [Link], group: [Node], amounts: [Int], way: Crossing) {
  require allows(links, group, amounts)
  claim range_list(0, links.size).sum(i => unused(group, links[i], amounts[i], way))
    == leeway(links, group, way)

  group_balances(links, group, amounts)
  unused_margins(links, group, amounts, way, links.size)
}

proof fn blank_leaves_the_rest(
  links: [Link],
  group: [Node],
  amounts: [Int],
  way: Crossing,
  blank: Size,
) {
  require allows(links, group, amounts) and blank < links.size
  claim range_list(0, links.size)
      .sum(i => if i == blank { 0 } else { unused(group, links[i], amounts[i], way) })
    == leeway(links, group, way) - unused(group, links[blank], amounts[blank], way)

  margins_left_over(links, group, amounts, way)
  sum_differs_at(
    range_list(0, links.size),
    blank,
    i => unused(group, links[i], amounts[i], way),
    i => if i == blank { 0 } else { unused(group, links[i], amounts[i], way) },
  )
}

proof fn unused_margins(links: [Link], group: [Node], amounts: [Int], way: Crossing, count: Size) {
  require amounts.size == links.size and count <= links.size

  spec flows = range_list(0, count)
  claim flows.sum(i => unused(group, links[i], amounts[i], way))
    == flows.sum(i => margin_across(group, links[i]))
      + flows.sum(i => typed_across(group, links[i], way))
      - flows.sum(i => typed_across(group, links[i], way.opposite()))
      - flows.sum(i => across(group, links[i], amounts[i], way))
      + flows.sum(i => across(group, links[i], amounts[i], way.opposite()))

  if count > 0 { unused_margins(links, group, amounts, way, count - 1) }
}

spec fn across(group: [Node], link: Link, amount: Int, way: Crossing) -> Int {
  if crossing(group, link) == way { amount } else { 0 }
}

spec fn total(links: [Link], group: [Node], amounts: [Int], way: Crossing) -> Int {
  require amounts.size == links.size

  range_list(0, links.size).sum(i => across(group, links[i], amounts[i], way))
}

proof fn group_balances(links: [Link], group: [Node], amounts: [Int]) {
  require allows(links, group, amounts)
  claim total(links, group, amounts, :enters) == total(links, group, amounts, :leaves)

  if not group.is_empty() {
    group_balances(links, group[1..], amounts)
    first_member_adds_its_own(links, group, amounts, links.size)
    prove balances(links, amounts, group[0])
  }
}

// A flow between two members counts for one and against the other, so it drops out of the totals.
proof fn first_member_adds_its_own(links: [Link], group: [Node], amounts: [Int], count: Int) {
  require amounts.size == links.size and 0 <= count <= links.size and not group.is_empty()

  spec flows = range_list(0, count)
  spec rest = group[1..]
  spec own = flows.sum(i => if links[i].to == group[0] { amounts[i] } else { 0 })
    - flows.sum(i => if links[i].from == group[0] { amounts[i] } else { 0 })
  claim flows.sum(i => across(group, links[i], amounts[i], :enters))
      - flows.sum(i => across(group, links[i], amounts[i], :leaves))
    == flows.sum(i => across(rest, links[i], amounts[i], :enters))
      - flows.sum(i => across(rest, links[i], amounts[i], :leaves))
      + if rest.has(group[0]) { 0 } else { own }

  if count > 0 { first_member_adds_its_own(links, group, amounts, count - 1) }
}
