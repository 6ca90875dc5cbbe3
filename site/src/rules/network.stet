// The diagram as the solver sees it. Sources and destinations needn't balance, so they all become
// one node, the outside. A flow is known by its position in the diagram.
import ./accuracy { margin_of }
import ./diagram { Diagram, Flow, PlaceId, max_places }

pub const outside = 0
pub const node_count = max_places + 1

// A junction's node is its id in the diagram.
pub type Node = Int where 0 <= it < node_count
pub type Units = Int where it >= 0

// The truth may lie as far as `margin` to either side of what's typed.
pub data Link { from: Node, to: Node, typed: Units? = none, margin: Units = 0 }
  where margin <= (typed else 0)

// A loose flow is one whose amount isn't fixed: a blank, or a reading that has a margin.
pub type FlowSet = blanks | loose_flows

pub fn Link.is_among(self, flows: FlowSet) -> Bool {
  @typed is none or (flows == :loose_flows and @margin > 0)
}

pub fn Link.as_typed(self) -> Link { Link { ..self, margin: 0 } }

// A junction that's excused from balancing becomes part of the outside.
pub fn Link.excusing(self, is_excused: [Bool]) -> Link {
  require is_excused.size == node_count

  Link {
    ..self,
    from: if is_excused[@from] { outside } else { @from },
    to: if is_excused[@to] { outside } else { @to },
  }
}

pub fn links_of(diagram: Diagram) -> List<Link> {
  claim result.size == diagram.flows.size
  claim every i, flow in diagram.flows.values() { result[i].typed == flow.typed?.units }
  claim every i, flow in diagram.flows.values() { result[i].margin == margin_in(diagram, flow) }
  claim every i, route in diagram.flows.keys() {
    stands_for(diagram, result[i].from, route.from) and stands_for(diagram, result[i].to, route.to)
  }

  diagram.flows.map((route, flow) => Link {
    from: node_of(diagram, route.from),
    to: node_of(diagram, route.to),
    typed: flow.typed?.units,
    margin: margin_of(flow.typed else 0, diagram.accuracy_of(flow)),
  })
}

// An accuracy counts in hundredths of one percent, and the margin is rounded down.
pub spec fn margin_in(diagram: Diagram, flow: Flow) -> Int {
  (flow.typed?.units else 0) * (flow.accuracy else diagram.accuracy).units / 10_000
}

fn node_of(diagram: Diagram, id: PlaceId) -> Node {
  if diagram.place(id).kind == :junction { id } else { outside }
}

// The solver balances the places that were drawn as junctions, and no others.
pub spec fn stands_for(diagram: Diagram, node: Node, id: PlaceId) -> Bool {
  match diagram.kind_of(id) {
    some(:junction) => node == id and node != outside
    some(:source | :destination) => node == outside
    none => false
  }
}

// Whether one of these flows joins each node to one that's listed before it, in either direction.
pub spec fn are_joined_by(flows: FlowSet, links: [Link], nodes: [Node]) -> Bool {
  every i in 1..nodes.size {
    any link in links {
      link.is_among(flows)
        and ((link.to == nodes[i] and nodes[..i].has(link.from))
          or (link.from == nodes[i] and nodes[..i].has(link.to)))
    }
  }
}

// How much more enters a junction than leaves it, given an amount for each flow.
pub fn surplus(links: [Link], amounts: [Int], junction: Node) -> Int {
  require amounts.size == links.size
  claim (result == 0) == balances(links, amounts, junction)

  var entering = 0, leaving = 0
  for flow, link in links {
    invariant entering
      == range_list(0, flow).sum(i => if links[i].to == junction { amounts[i] } else { 0 })
    invariant leaving
      == range_list(0, flow).sum(i => if links[i].from == junction { amounts[i] } else { 0 })

    if link.to == junction { entering += amounts[flow] }
    if link.from == junction { leaving += amounts[flow] }
  }

  entering - leaving
}

// ## What it means to balance
// A filling gives every flow an amount. It keeps each reading within its margin, and nothing in it
// runs backward.
pub spec fn is_filling(links: [Link], amounts: [Int]) -> Bool {
  amounts.size == links.size and every i, link in links {
    amounts[i] >= 0
      and if link.typed is some(units) { units - link.margin <= amounts[i] <= units + link.margin }
  }
}

// Whatever enters the junction leaves it.
pub spec fn balances(links: [Link], amounts: [Int], junction: Node) -> Bool {
  require amounts.size == links.size

  range_list(0, links.size).sum(i => if links[i].to == junction { amounts[i] } else { 0 })
    == range_list(0, links.size).sum(i => if links[i].from == junction { amounts[i] } else { 0 })
}

pub spec fn is_balanced(links: [Link], amounts: [Int]) -> Bool {
  is_filling(links, amounts)
    and every junction in 1..node_count { balances(links, amounts, junction) }
}

// Whether a filling balances every junction that another one does.
pub spec fn is_as_good(links: [Link], amounts: [Int], other: [Int]) -> Bool {
  is_filling(links, amounts) and other.size == links.size and every node in 0..node_count {
    if balances(links, other, node) { balances(links, amounts, node) }
  }
}

// Whether the balances of these junctions allow this filling.
pub spec fn allows(links: [Link], junctions: [Node], amounts: [Int]) -> Bool {
  is_filling(links, amounts) and every junction in junctions { balances(links, amounts, junction) }
}

pub proof fn only_its_own_flows_count(links: [Link], junction: Node, first: [Int], second: [Int]) {
  require first.size == links.size and second.size == links.size
  require every i, link in links {
    if link.from == junction or link.to == junction { first[i] == second[i] }
  }

  claim balances(links, first, junction) == balances(links, second, junction)
}
