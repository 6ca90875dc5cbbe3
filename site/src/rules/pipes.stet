// Finds ways from one node to another through chosen flows, with or against their arrows.
import ./group { Crossing }
import ./network { Link, Node, node_count }

// `way` says whether the flow enters or leaves the node that the step is from.
pub data Step { flow: Size, from: Node, to: Node, way: Crossing }

pub type Pipes { steps_from: List<List<Step>> }

pub fn Pipes.new(links: [Link], includes: fn(Size) -> Bool) -> Pipes {
  var steps_from = List.filled(node_count, List<Step>())
  for flow, link in links {
    if not includes(flow) { continue }
    steps_from[link.from].push(Step { flow, from: link.from, to: link.to, way: :leaves })
    steps_from[link.to].push(Step { flow, from: link.to, to: link.from, way: :enters })
  }

  Pipes { steps_from }
}

// The nodes that a search got to, nearest first.
pub type Reach { start: Node, pub readonly nodes: List<Node>, arrivals: List<Step?> }

pub fn Pipes.explore(self, start: Node, may_take: fn(Step) -> Bool) -> Reach {
  claim result.nodes.has(start)

  var nodes: List<Node> = [start], done = 0
  var arrivals: List<Step?> = List.filled(node_count, none)
  while done < nodes.size {
    for step in @steps_from[nodes[done]] {
      if step.to == start or arrivals[step.to] is not none or not may_take(step) { continue }
      arrivals[step.to] = step
      nodes.push(step.to)
    }

    done += 1
  }

  Reach { start, nodes, arrivals }
}

// The steps of a shortest path, last step first.
pub fn Reach.path_to(self, end: Node) -> List<Step>? {
  var path = List<Step>(), node = end
  while node != @start {
    step = try @arrivals[node]
    path.push(step)
    node = step.from
  }

  path
}
