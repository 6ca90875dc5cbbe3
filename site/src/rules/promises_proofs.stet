part of promises

proof fn a_named_group_is_in_doubt(solved: Solution, index: Size) {
  require index < solved.contradictions.size

  spec found = solved.contradictions[index]
  claim every member in found.group { solved.is_doubtful[member] }

  a_figure_crosses_if_short(solved.links, found.group, found.short)
  doubt_is_shared(solved.links, solved.is_doubtful, found.group)
}

proof fn nothing_rests_on_a_junction_in_doubt(solved: Solution, flow: Size) {
  require flow < solved.links.size
  claim every node: Node {
    if solved.figures[flow].rests_on(node) { node != outside and not solved.is_doubtful[node] }
  }

  if solved.figures[flow] is :deduced(_, found) | :open(found) {
    doubt_is_shared(solved.links, solved.is_doubtful, found.least.group)
    if found.most is some(most) {
      doubt_is_shared(solved.links, solved.is_doubtful, most.group)
    }
  }
}
