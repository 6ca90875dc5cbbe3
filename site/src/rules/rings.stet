// An amount that's sent round a ring of flows upsets no balance. That's how the solver gets from
// one filling to another. Nothing in this file runs.
import ./group { Crossing }
import ./network { Link, Node, balances, is_as_good, is_filling, node_count }
import ./pipes { Step, leads }

// The flows that run this way along the path gain the units, and the others on it lose them.
pub spec fn sent(amounts: [Int], path: [Step], way: Crossing, units: Int) -> [Int] {
  require every step in path { step.flow < amounts.size }
  claim result.size == amounts.size

  step = path.last() else return amounts
  before = sent(amounts, path[..path.size - 1], way, units)
  before.with_item_at(step.flow, before[step.flow] + if step.way == way { units } else { -units })
}

pub spec fn is_ring(links: [Link], ring: [Step]) -> Bool {
  ring.last() is some(first)
    and leads(ring, first.from, first.from)
    and every step in ring { step.follows(links) }
}

// Whether the blank is on a ring of blanks that all run the same way round.
pub spec fn is_on_a_loop(links: [Link], blank: Size) -> Bool {
  any ring: List<Step> { is_loop_from(links, ring, blank) }
}

pub spec fn is_loop_from(links: [Link], ring: [Step], blank: Size) -> Bool {
  is_ring(links, ring)
    and ring.last()?.flow == blank
    and every step in ring { step.is_on(:blanks, links) and step.way == :leaves }
}

pub proof fn a_ring_upsets_no_balance(links: [Link], amounts: [Int], ring: [Step], units: Int) {
  require amounts.size == links.size and is_ring(links, ring)

  spec after = sent(amounts, ring, :leaves, units)
  claim every node in 0..node_count {
    balances(links, after, node) == balances(links, amounts, node)
  } by {
    only_the_ends_gain(
      links,
      amounts,
      ring,
      units,
      ring[ring.size - 1].from,
      ring[ring.size - 1].from,
      node,
    )
  }
}

pub proof fn a_loop_takes_any_amount(
  links: [Link],
  amounts: [Int],
  ring: [Step],
  blank: Size,
  units: Int,
) {
  require is_filling(links, amounts) and is_loop_from(links, ring, blank) and units >= 0

  spec after = sent(amounts, ring, :leaves, units)
  claim is_as_good(links, after, amounts) and after[blank] >= units

  a_ring_upsets_no_balance(links, amounts, ring, units)
  sending_forward_leaves_a_filling(links, amounts, ring, units)
}

proof fn sending_forward_leaves_a_filling(links: [Link], amounts: [Int], path: [Step], units: Int) {
  require is_filling(links, amounts) and units >= 0
  require every step in path { step.is_on(:blanks, links) and step.way == :leaves }

  spec after = sent(amounts, path, :leaves, units)
  claim is_filling(links, after) and if path.last() is some(step) { after[step.flow] >= units }

  if not path.is_empty() {
    sending_forward_leaves_a_filling(links, amounts, path[..path.size - 1], units)
  }
}

spec fn gain(links: [Link], amounts: [Int], node: Node) -> Int {
  require amounts.size == links.size
  claim (result == 0) == balances(links, amounts, node)

  range_list(0, links.size).sum(i => if links[i].to == node { amounts[i] } else { 0 })
    - range_list(0, links.size).sum(i => if links[i].from == node { amounts[i] } else { 0 })
}

proof fn only_the_ends_gain(
  links: [Link],
  amounts: [Int],
  path: [Step],
  units: Int,
  start: Node,
  end: Node,
  node: Node,
) {
  require amounts.size == links.size and leads(path, start, end)
  require every step in path { step.follows(links) }
  claim gain(links, sent(amounts, path, :leaves, units), node)
    == gain(links, amounts, node)
      + (if node == end { units } else { 0 })
      - (if node == start { units } else { 0 })

  if path.last() is some(step) {
    spec rest = path[..path.size - 1]
    only_the_ends_gain(links, amounts, rest, units, step.to, end, node)
    one_flow_changes(
      links,
      sent(amounts, rest, :leaves, units),
      step.flow,
      if step.way == :leaves { units } else { -units },
      node,
    )
  }
}

proof fn one_flow_changes(links: [Link], amounts: [Int], flow: Size, units: Int, node: Node) {
  require amounts.size == links.size and flow < links.size
  claim gain(links, amounts.with_item_at(flow, amounts[flow] + units), node)
    == gain(links, amounts, node)
      + (if node == links[flow].to { units } else { 0 })
      - (if node == links[flow].from { units } else { 0 })

  spec after = amounts.with_item_at(flow, amounts[flow] + units)
  spec flows = range_list(0, links.size)

  // One term changes in the sum of what enters.
  sum_differs_at(
    flows,
    flow,
    i => if links[i].to == node { amounts[i] } else { 0 },
    i => if links[i].to == node { after[i] } else { 0 },
  )

  // And one in the sum of what leaves.
  sum_differs_at(
    flows,
    flow,
    i => if links[i].from == node { amounts[i] } else { 0 },
    i => if links[i].from == node { after[i] } else { 0 },
  )
}
