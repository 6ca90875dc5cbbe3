part of promises

proof fn a_named_group_is_in_doubt(solved: Solution, index: Size) {
  require index < solved.contradictions.size

  spec found = solved.contradictions[index]
  claim every member in found.group { solved.is_doubtful[member] }

  a_figure_crosses_if_short(solved.links, found.group, found.short)
  doubt_is_shared(solved.links, solved.is_doubtful, found.group)
}

proof fn nothing_rests_on_a_junction_in_doubt(solved: Solution, flow: Size) {
  require flow < solved.links.size
  claim every node: Node {
    if solved.figures[flow].rests_on(node) { node != outside and not solved.is_doubtful[node] }
  }

  if solved.figures[flow] is :deduced(_, found) | :open(found) {
    doubt_is_shared(solved.links, solved.is_doubtful, found.least.group)
    if found.most is some(most) {
      doubt_is_shared(solved.links, solved.is_doubtful, most.group)
    }
  }
}

proof fn a_limit_is_possible(solved: Solution, flow: Size, limit: Limit) {
  require flow < solved.links.size
    and solved.figures[flow] is :open(found)
    and (limit == found.least or found.most == limit)
  claim solved.allows_value(flow, limit.units)

  some_filling_is_possible(solved)
  nothing_rests_on_a_junction_in_doubt(solved, flow)
  prove allows(solved.links, limit.group, solved.example)
}

proof fn every_member_has_a_flow(links: [Link], group: [Node]) {
  require are_joined_by(:loose_flows, links, group)
  require any link in links { group.has(link.from) or group.has(link.to) }
  claim every member in group {
    any link in links { link.from == member or link.to == member }
  }
}

proof fn totals_agree(
  findings: [Finding],
  links: [Link],
  amounts: [Int],
  id: PlaceId,
  count: Size,
) {
  require count <= findings.size and links.size == findings.size and amounts.size == findings.size
  require every i, it in findings {
    (it.route.to == id) == (links[i].to == id)
      and (it.route.from == id) == (links[i].from == id)
      and if it.route.touches(id) { it.figure.units() == amounts[i] }
  }

  claim findings[..count].sum(it => if it.route.to == id { it.figure.units() else 0 } else { 0 })
    == range_list(0, count).sum(i => if links[i].to == id { amounts[i] } else { 0 })
  claim findings[..count].sum(it => if it.route.from == id { it.figure.units() else 0 } else { 0 })
    == range_list(0, count).sum(i => if links[i].from == id { amounts[i] } else { 0 })

  if count > 0 { totals_agree(findings, links, amounts, id, count - 1) }
}

proof fn a_known_side_adds_up(study: Study, id: PlaceId, way: Crossing, amounts: [Int]) {
  require study.solution.is_possible(amounts)

  spec flows = range_list(0, amounts.size)
  claim if study.total(id, way) is some(total) {
    total == flows.sum(i => if study.findings[i].end(way) == id { amounts[i] } else { 0 })
  }

  prove every flow, finding in study.findings {
    if finding.figure.units() is some(units) { amounts[flow] == units }
  } by {
    bounds_apply_to_all_that_is_possible(study.solution, flow, amounts)
    a_blank_is_filled_with_its_only_value(study.solution, flow, amounts)
  }
}

proof fn a_typed_side_adds_up(study: Study, id: PlaceId, way: Crossing, total: Int) {
  claim if study.is_side_typed(id, way) { study.total(id, way) is not none }
  claim is_typed_sum(study.diagram, id, way, total)
    == (study.is_side_typed(id, way) and study.total(id, way) == total)

  spec routes = study.diagram.flows.keys()
  spec flows = study.diagram.flows.values()
  prove every i, it in study.findings {
    (it.end(way) == id) == is_on_side(routes[i], id, way)
      and (it.figure is :typed(_)) == (flows[i].typed is not none)
      and if it.figure is :typed(units) { flows[i].typed?.units == units }
  }
}

proof fn known_sides_agree(study: Study, id: PlaceId) {
  claim if study.throughput(id) is some(total) and study.total(id, :leaves) is some(leaving) {
    leaving == total
  }

  some_filling_is_possible(study.solution)
  a_total_is_the_only_possible_one(study, id, study.solution.example)
  a_known_side_adds_up(study, id, :leaves, study.solution.example)
}
