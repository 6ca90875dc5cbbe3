// A junction is in doubt if a contradiction names it, or it's at an end of a disputed figure, or is
// joined to such a junction by blanks that don't pass through the outside. Nothing is deduced from
// its balance.
import ./group { Group }
import ./mismatch { Mismatch, names }
import ./network { Link, Node, are_joined_by, node_count, outside }
import ./pipes { Pipes, a_flow_is_a_step_each_way, flows_join_what_they_reach }

// Whether just the junctions that are in doubt are marked.
pub spec fn marks_the_doubt(links: [Link], contradictions: [Mismatch], marks: [Bool]) -> Bool {
  marks.size == node_count
    and every node in 1..node_count {
      if names(contradictions, node) { marks[node] }
    }
    and every link in links {
      if is_disputed(contradictions, link) { has_both_ends_marked(link, marks) }
    }
    and spreads_along_blanks(links, marks)
    and all_have_cause(links, contradictions, marks)
}

pub spec fn is_disputed(contradictions: [Mismatch], link: Link) -> Bool {
  any found in contradictions { found.disputes(link) }
}

spec fn has_both_ends_marked(link: Link, marks: [Bool]) -> Bool {
  require marks.size == node_count

  (link.from == outside or marks[link.from]) and (link.to == outside or marks[link.to])
}

pub spec fn spreads_along_blanks(links: [Link], marks: [Bool]) -> Bool {
  marks.size == node_count and not marks[outside] and every link in links {
    if link.typed is none and (marks[link.from] or marks[link.to]) {
      has_both_ends_marked(link, marks)
    }
  }
}

spec fn all_have_cause(links: [Link], contradictions: [Mismatch], marks: [Bool]) -> Bool {
  require marks.size == node_count

  every node in 0..node_count {
    if marks[node] {
      any start in 0..node_count {
        casts_doubt(links, contradictions, start) and are_joined(links, start, node)
      }
    }
  }
}

fn casts_doubt(links: [Link], contradictions: [Mismatch], node: Node) -> Bool {
  claim result
    == (names(contradictions, node) or any link in links {
      (link.from == node or link.to == node) and is_disputed(contradictions, link)
    })

  names(contradictions, node)
    or links.any(
      link => (link.from == node or link.to == node) and contradictions.any(it => it.disputes(link))
    )
}

spec fn are_joined(links: [Link], first: Node, second: Node) -> Bool {
  opaque

  any group: Group {
    are_joined_by(:blanks, links, group) and group.has(first) and group.has(second)
  }
}

pub fn doubtful_junctions(links: [Link], contradictions: [Mismatch]) -> List<Bool> {
  claim marks_the_doubt(links, contradictions, result)

  blanks = Pipes(links, flow => links[flow].typed is none)
  var is_doubtful = List.filled(node_count, false)
  for junction in 1..node_count {
    invariant every earlier in 1..junction {
      if casts_doubt(links, contradictions, earlier) { is_doubtful[earlier] }
    }

    // Nothing is marked without a reason.
    invariant all_have_cause(links, contradictions, is_doubtful)

    if casts_doubt(links, contradictions, junction) {
      spread(edit is_doubtful, links, blanks, junction)
    }
  }

  is_doubtful
}

fn spread(edit marks: List<Bool>, links: [Link], blanks: Pipes, start: Node) {
  proved require blanks.are_the(:blanks, links) and spreads_along_blanks(links, marks)
  proved require start != outside
  claim spreads_along_blanks(links, marks) and marks[start]
  claim every node in 0..node_count {
    if (old marks)[node] { marks[node] } else if marks[node] { are_joined(links, start, node) }
  }

  if marks[start] { return }
  reach = blanks.explore(start, step => step.to != outside)
  proof flows_join_what_they_reach(:blanks, links, reach)
  prove not reach.nodes.has(outside)
  proof a_flow_is_a_step_each_way(:blanks, links, blanks)
  for node in reach.nodes { marks[node] = true }
  prove every node in 0..node_count { marks[node] == ((old marks)[node] or reach.nodes.has(node)) }
}

pub proof fn doubt_is_shared(links: [Link], marks: [Bool], group: [Node]) {
  require spreads_along_blanks(links, marks)
  require are_joined_by(:blanks, links, group) and not group.has(outside)
  claim every member in group { marks[member] == marks[group[0]] }

  if group.size > 1 { doubt_is_shared(links, marks, group[..group.size - 1]) }
}
