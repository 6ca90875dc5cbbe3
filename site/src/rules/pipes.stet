// Finds ways from one node to another through chosen flows, with or against their arrows.
import ./group { Crossing }
import ./network { FlowSet, Link, Node, are_joined_by, node_count }

// `way` says whether the flow enters or leaves the node that the step is from.
pub data Step { flow: Size, from: Node, to: Node, way: Crossing }

pub spec fn Step.follows(self, links: [Link]) -> Bool {
  link = links.get(@flow) else return false
  match @way {
    :leaves => @from == link.from and @to == link.to
    :enters => @from == link.to and @to == link.from
  }
}

pub spec fn Step.is_on(self, flows: FlowSet, links: [Link]) -> Bool {
  @follows(links) and links[@flow].is_among(flows)
}

pub type Pipes { steps_from: List<List<Step>> }
  claim @steps_from.size == node_count
  claim every node, steps in @steps_from {
    every step in steps { step.from == node }
  }

pub spec fn Pipes.has(self, step: Step) -> Bool { @steps_from[step.from].has(step) }

pub spec fn Pipes.are_the(self, flows: FlowSet, links: [Link]) -> Bool {
  every step: Step { @has(step) == step.is_on(flows, links) }
}

pub fn Pipes.new(links: [Link], includes: fn(Size) -> Bool) -> Pipes {
  claim every step: Step {
    result.has(step) == (step.follows(links) and includes(step.flow))
  }

  var steps_from = List.filled(node_count, List<Step>())
  for flow, link in links {
    if not includes(flow) { continue }
    steps_from[link.from].push(Step { flow, from: link.from, to: link.to, way: :leaves })
    steps_from[link.to].push(Step { flow, from: link.to, to: link.from, way: :enters })
  }

  Pipes { steps_from }
}

// The nodes that a search got to, nearest first.
pub type Reach { pub readonly start: Node, pub readonly nodes: List<Node>, arrivals: List<Step?> }
  claim @nodes.first() == @start and @arrivals.size == node_count
  claim every node, arrival in @arrivals {
    if arrival is some(step) { step.to == node }
  }
  claim every i in 1..@nodes.size {
    @arrivals[@nodes[i]] is some(step) and @nodes[..i].has(step.from)
  }

pub spec fn Reach.took(self, step: Step) -> Bool { @arrivals[step.to] == step }

pub fn Pipes.explore(self, start: Node, may_take: fn(Step) -> Bool) -> Reach {
  claim result.start == start and result.nodes.has(start)
  claim every step: Step {
    if result.took(step) { @has(step) and may_take(step) }
  }

  claim every step: Step {
    if @has(step) and result.nodes.has(step.from) and may_take(step) { result.nodes.has(step.to) }
  }

  var nodes: List<Node> = [start], done = 0
  var arrivals: List<Step?> = List.filled(node_count, none)
  while done < nodes.size {
    invariant every node, arrival in arrivals { arrival is none or nodes.has(node) }
    invariant every i in 0..done {
      every step in @steps_from[nodes[i]] {
        if may_take(step) { nodes.has(step.to) }
      }
    }

    for step in @steps_from[nodes[done]] {
      if step.to == start or arrivals[step.to] is not none or not may_take(step) { continue }
      arrivals[step.to] = step
      nodes.push(step.to)
    }

    done += 1
  }

  Reach { start, nodes, arrivals }
}

pub proof fn a_flow_is_a_step_each_way(flows: FlowSet, links: [Link], pipes: Pipes) {
  require pipes.are_the(flows, links)
  claim every flow, link in links {
    if link.is_among(flows) {
      pipes.has(Step { flow, from: link.from, to: link.to, way: :leaves })
        and pipes.has(Step { flow, from: link.to, to: link.from, way: :enters })
    }
  }
}

pub proof fn flows_join_what_they_reach(flows: FlowSet, links: [Link], reach: Reach) {
  require every step: Step {
    if reach.took(step) { step.is_on(flows, links) }
  }

  claim are_joined_by(flows, links, reach.nodes)
}

// A path is listed last step first.
pub spec fn leads(path: [Step], start: Node, end: Node) -> Bool {
  first = path.last() else return start == end
  first.from == start and leads(path[..path.size - 1], first.to, end)
}

// The steps of a shortest path.
pub fn Reach.path_to(self, end: Node) -> List<Step>? {
  claim if result is some(path) {
    leads(path, @start, end) and every step in path { @took(step) }
  }

  var path = List<Step>(), node = end
  while node != @start {
    invariant leads(path, node, end)

    step = try @arrivals[node]
    path.push(step)
    node = step.from
  }

  path
}
