// A junction is in doubt if it's at an end of a disputed figure, or is joined to such a junction by
// blanks that don't pass through the outside. Nothing is deduced from its balance.
import ./contradiction { Contradiction }
import ./group { Group }
import ./network { Link, Node, are_joined_by, node_count, outside }
import ./pipes { Pipes, a_flow_is_a_step_each_way, flows_join_what_they_reach }

// Whether just the junctions that are in doubt are marked.
pub spec fn marks_the_doubt(links: [Link], contradictions: [Contradiction], marks: [Bool]) -> Bool {
  marks.size == node_count
    and every link in links {
      if is_disputed(contradictions, link) { has_both_ends_marked(link, marks) }
    }
    and spreads_along_blanks(links, marks)
    and all_have_cause(links, contradictions, marks)
}

pub spec fn is_disputed(contradictions: [Contradiction], link: Link) -> Bool {
  any found in contradictions { found.disputes(link) }
}

spec fn has_both_ends_marked(link: Link, marks: [Bool]) -> Bool {
  require marks.size == node_count

  (link.from == outside or marks[link.from]) and (link.to == outside or marks[link.to])
}

pub spec fn spreads_along_blanks(links: [Link], marks: [Bool]) -> Bool {
  marks.size == node_count and not marks[outside] and every link in links {
    if link.typed is none and (marks[link.from] or marks[link.to]) {
      has_both_ends_marked(link, marks)
    }
  }
}

spec fn all_have_cause(links: [Link], contradictions: [Contradiction], marks: [Bool]) -> Bool {
  require marks.size == node_count

  every node in 0..node_count {
    if marks[node] {
      any link in links {
        is_disputed(contradictions, link)
          and (are_joined(links, link.from, node) or are_joined(links, link.to, node))
      }
    }
  }
}

spec fn are_joined(links: [Link], first: Node, second: Node) -> Bool {
  opaque

  any group: Group {
    are_joined_by(:blanks, links, group) and group.has(first) and group.has(second)
  }
}

pub fn doubtful_junctions(links: [Link], contradictions: [Contradiction]) -> List<Bool> {
  claim marks_the_doubt(links, contradictions, result)

  blanks = Pipes(links, flow => links[flow].typed is none)
  var is_doubtful = List.filled(node_count, false)
  for flow, link in links {
    invariant every earlier in links[..flow] {
      if is_disputed(contradictions, earlier) { has_both_ends_marked(earlier, is_doubtful) }
    }

    invariant all_have_cause(links, contradictions, is_doubtful)

    if not contradictions.any(it => it.disputes(link)) { continue }
    spread(edit is_doubtful, links, blanks, link.from)
    spread(edit is_doubtful, links, blanks, link.to)
  }

  is_doubtful
}

fn spread(edit marks: List<Bool>, links: [Link], blanks: Pipes, start: Node) {
  proved require blanks.are_the(:blanks, links) and spreads_along_blanks(links, marks)
  claim spreads_along_blanks(links, marks) and (start == outside or marks[start])
  claim every node in 0..node_count {
    if (old marks)[node] { marks[node] } else if marks[node] { are_joined(links, start, node) }
  }

  if start == outside or marks[start] { return }
  reach = blanks.explore(start, step => step.to != outside)
  proof flows_join_what_they_reach(:blanks, links, reach)
  prove not reach.nodes.has(outside)
  proof a_flow_is_a_step_each_way(:blanks, links, blanks)
  for node in reach.nodes { marks[node] = true }
  prove every node in 0..node_count { marks[node] == ((old marks)[node] or reach.nodes.has(node)) }
}

pub proof fn doubt_is_shared(links: [Link], marks: [Bool], group: [Node]) {
  require spreads_along_blanks(links, marks)
  require are_joined_by(:blanks, links, group) and not group.has(outside)
  claim every member in group { marks[member] == marks[group[0]] }

  if group.size > 1 { doubt_is_shared(links, marks, group[..group.size - 1]) }
}
