// The solver asks its questions of altered copies of a network, in which the readings have no
// margins, or some junctions needn't balance. This says what carries over. Nothing in it runs.
import ./group { Crossing, a_figure_crosses_if_short, crossing, is_short, leeway }
import ./network {
  Link, Node, are_joined_by, balances, is_balanced, is_filling, node_count, outside,
}

pub spec fn drops_the_margins(exact: [Link], links: [Link]) -> Bool {
  exact.size == links.size and every i, link in links { exact[i] == link.as_typed() }
}

pub spec fn excuses(relaxed: [Link], links: [Link], is_excused: [Bool]) -> Bool {
  is_excused.size == node_count
    and relaxed.size == links.size
    and every i, link in links { relaxed[i] == link.excusing(is_excused) }
}

pub spec fn balances_all_but(links: [Link], is_excused: [Bool], amounts: [Int]) -> Bool {
  is_excused.size == node_count and is_filling(links, amounts) and every junction in 1..node_count {
    is_excused[junction] or balances(links, amounts, junction)
  }
}

pub proof fn margins_change_no_balance(exact: [Link], links: [Link], amounts: [Int]) {
  require drops_the_margins(exact, links) and is_filling(exact, amounts)
  claim is_filling(links, amounts)
  claim every node in 0..node_count {
    balances(exact, amounts, node) == balances(links, amounts, node)
  }
}

pub proof fn the_rest_must_balance(
  relaxed: [Link],
  links: [Link],
  is_excused: [Bool],
  amounts: [Int],
) {
  require excuses(relaxed, links, is_excused)
  claim is_filling(relaxed, amounts) == is_filling(links, amounts)
  claim is_balanced(relaxed, amounts) == balances_all_but(links, is_excused, amounts)

  if amounts.size == links.size {
    prove every junction in 1..node_count {
      balances(relaxed, amounts, junction)
        == (is_excused[junction] or balances(links, amounts, junction))
    } by {
      one_balance(relaxed, links, is_excused, amounts, junction)
    }
  }
}

proof fn one_balance(
  relaxed: [Link],
  links: [Link],
  is_excused: [Bool],
  amounts: [Int],
  junction: Node,
) {
  require excuses(relaxed, links, is_excused) and amounts.size == links.size and junction != outside
  claim balances(relaxed, amounts, junction)
    == (is_excused[junction] or balances(links, amounts, junction))
}

pub proof fn every_member_has_a_flow(links: [Link], group: [Node]) {
  require are_joined_by(:loose_flows, links, group)
  require any link in links { group.has(link.from) or group.has(link.to) }
  claim every member in group {
    any link in links { link.from == member or link.to == member }
  }
}

pub proof fn no_member_is_excused(
  relaxed: [Link],
  links: [Link],
  is_excused: [Bool],
  group: [Node],
) {
  require excuses(relaxed, links, is_excused) and not group.has(outside)
  require are_joined_by(:loose_flows, relaxed, group)
  require any link in relaxed { group.has(link.from) or group.has(link.to) }
  claim every member in group { not is_excused[member] }
}

pub proof fn still_falls_short(
  relaxed: [Link],
  links: [Link],
  is_excused: [Bool],
  group: [Node],
  way: Crossing,
) {
  require excuses(relaxed, links, is_excused) and not group.has(outside)
  require are_joined_by(:loose_flows, relaxed, group) and is_short(relaxed, group, way)
  claim are_joined_by(:loose_flows, links, group) and is_short(links, group, way)

  a_figure_crosses_if_short(relaxed, group, way)
  no_member_is_excused(relaxed, links, is_excused, group)
  prove every i, link in links { crossing(group, link) == crossing(group, relaxed[i]) }
  prove leeway(links, group, way) == leeway(relaxed, group, way)
}
