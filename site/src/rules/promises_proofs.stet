part of promises

proof fn nothing_rests_on_a_junction_in_doubt(solved: Solution, flow: Size) {
  require flow < solved.links.size
  claim every node: Node {
    if solved.rests_on(flow, node) { node != outside and not solved.is_doubtful[node] }
  }

  if solved.figures[flow].range() is not none {
    nothing_rests_on_an_excuse(solved.survey_within_margins, solved.links, solved.is_doubtful, flow)
    nothing_rests_on_an_excuse(
      solved.survey_as_typed, solved.links_as_typed, solved.is_unsolved, flow,
    )
  }
}

proof fn nothing_rests_on_an_excuse(survey: Survey, links: [Link], is_excused: [Bool], flow: Size) {
  require excuses(survey.links, links, is_excused)
    and flow < links.size
    and links[flow].typed is none

  spec found = survey.bounds[flow]
  claim every node: Node {
    if found.rest_on(node) { node != outside and not is_excused[node] }
  }

  if not found.least.group.is_empty() {
    no_member_is_excused(survey.links, links, is_excused, found.least.group)
  }

  if found.most is some(most) {
    no_member_is_excused(survey.links, links, is_excused, most.group)
  }
}

proof fn a_limit_is_possible(
  survey: Survey,
  links: [Link],
  is_excused: [Bool],
  flow: Size,
  limit: Limit,
) {
  require excuses(survey.links, links, is_excused)
    and flow < links.size
    and links[flow].typed is none
  require limit == survey.bounds[flow].least or survey.bounds[flow].most == limit
  claim any it: Filling {
    balances_all_but(links, is_excused, it.amounts) and it.amounts[flow] == limit.units
  }

  prove every other: List<Units> {
    if is_as_good(survey.links, other, survey.example) {
      allows(survey.links, limit.group, other) and balances_all_but(links, is_excused, other)
    }
  } by {
    the_rest_must_balance(survey.links, links, is_excused, other)
  }
}

proof fn any_top_is_passed(
  survey: Survey,
  links: [Link],
  is_excused: [Bool],
  flow: Size,
  top: Units,
) {
  require excuses(survey.links, links, is_excused)
    and flow < links.size
    and links[flow].typed is none
  require survey.bounds[flow].most is none
  claim any it: Filling {
    balances_all_but(links, is_excused, it.amounts) and it.amounts[flow] > top
  }

  prove every ring: List<Step> {
    if is_loop_from(survey.links, ring, flow) {
      any it: Filling {
        balances_all_but(links, is_excused, it.amounts) and it.amounts[flow] > top
      }
    }
  } by {
    a_loop_takes_any_amount(survey.links, survey.example, ring, flow, top + 1)
    the_rest_must_balance(
      survey.links,
      links,
      is_excused,
      sent(survey.example, ring, :leaves, top + 1),
    )
  }
}

// A mismatch that isn't a gap is all in doubt, so each junction in it is named or has a blank on
// hold.
proof fn a_mismatch_is_named_or_held(solved: Solution, index: Size, junction: Node) {
  require index < solved.mismatches.size and solved.mismatches[index].group.has(junction)
  claim names(solved.contradictions, junction)
    or names(solved.gaps, junction)
    or any flow, link in solved.links {
      (link.from == junction or link.to == junction) and solved.figures[flow] is :on_hold
    }

  spec group = solved.mismatches[index].group
  doubt_is_shared(solved.links, solved.is_doubtful, group)
  if group.size > 1 { every_member_has_a_blank(solved.links, group) }
}

proof fn every_member_has_a_blank(links: [Link], group: [Node]) {
  require are_joined_by(:blanks, links, group) and group.size > 1
  claim every i in 0..group.size {
    any link in links {
      link.typed is none and (link.from == group[i] or link.to == group[i])
    }
  }
}

proof fn totals_agree(
  findings: [Finding],
  links: [Link],
  amounts: [Int],
  id: PlaceId,
  count: Size,
) {
  require count <= findings.size and links.size == findings.size and amounts.size == findings.size
  require every i, it in findings {
    (it.route.to == id) == (links[i].to == id)
      and (it.route.from == id) == (links[i].from == id)
      and if it.route.touches(id) { it.figure.units() == amounts[i] }
  }

  claim findings[..count].sum(it => if it.route.to == id { it.figure.units() else 0 } else { 0 })
    == range_list(0, count).sum(i => if links[i].to == id { amounts[i] } else { 0 })
  claim findings[..count].sum(it => if it.route.from == id { it.figure.units() else 0 } else { 0 })
    == range_list(0, count).sum(i => if links[i].from == id { amounts[i] } else { 0 })

  if count > 0 { totals_agree(findings, links, amounts, id, count - 1) }
}

proof fn a_known_side_adds_up(study: Study, id: PlaceId, way: Crossing, amounts: [Int]) {
  require study.solution.is_possible_as_typed(amounts)

  spec flows = range_list(0, amounts.size)
  claim if study.total(id, way) is some(total) {
    total == flows.sum(i => if study.findings[i].end(way) == id { amounts[i] } else { 0 })
  }

  prove every flow, finding in study.findings {
    if finding.figure.units() is some(units) { amounts[flow] == units }
  } by {
    bounds_apply_to_all_that_is_possible(study.solution, flow, amounts)
    a_blank_is_filled_with_its_only_value(study.solution, flow, amounts)
  }
}

proof fn a_typed_side_adds_up(study: Study, id: PlaceId, way: Crossing, total: Int) {
  claim if study.is_side_typed(id, way) { study.total(id, way) is not none }
  claim is_typed_sum(study.diagram, id, way, total)
    == (study.is_side_typed(id, way) and study.total(id, way) == total)

  spec routes = study.diagram.flows.keys()
  spec flows = study.diagram.flows.values()
  prove every i, it in study.findings {
    (it.end(way) == id) == is_on_side(routes[i], id, way)
      and (it.figure is :typed(_)) == (flows[i].typed is not none)
      and if it.figure is :typed(units) { flows[i].typed?.units == units }
  }
}

proof fn known_sides_agree(study: Study, id: PlaceId) {
  claim if study.throughput(id) is some(total) and study.total(id, :leaves) is some(leaving) {
    leaving == total
  }

  some_filling_is_possible(study.solution)
  a_total_is_the_only_possible_one(study, id, study.solution.survey_as_typed.example)
  a_known_side_adds_up(study, id, :leaves, study.solution.survey_as_typed.example)
}
