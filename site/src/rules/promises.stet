// The rules of SPEC.md, each proved for every solution.
import ./bounds { Limit, bounds_hold }
import ./diagram { Diagram, Kind, PlaceId, Route }
import ./doubt { doubt_is_shared, is_disputed }
import ./excuses {
  balances_all_but, every_member_has_a_flow, excuses, margins_change_no_balance,
  no_member_is_excused, the_rest_must_balance,
}
import ./group { Crossing, a_figure_crosses_if_short, no_filling_if_short }
import ./mismatch { names }
import ./network {
  Link, Node, Units, allows, are_joined_by, balances, is_as_good, is_filling, node_count,
  only_its_own_flows_count, outside,
}
import ./pipes { Step }
import ./rings { a_loop_takes_any_amount, is_loop_from, sent }
import ./solution { Filling, Solution }
import ./study { Finding, Study }
import ./survey { Survey }

part promises_proofs

pub proof fn typed_amounts_are_never_altered(solved: Solution, flow: Size, units: Int) {
  require flow < solved.links.size
  claim (solved.figures[flow] == :typed(units)) == (solved.links[flow].typed == units)
}

// However the blanks are filled so as to balance with the readings as typed, a deduced one gets the
// amount that was deduced.
pub proof fn a_blank_is_filled_with_its_only_value(solved: Solution, flow: Size, amounts: [Int]) {
  require flow < solved.links.size

  spec found = solved.survey_as_typed.bounds[flow]
  claim if solved.figures[flow] is :deduced(units, _)
      and found.apply_to(solved.survey_as_typed.links, amounts) {
    amounts[flow] == units
  }

  if solved.figures[flow] is :deduced(_, _)
      and found.apply_to(solved.survey_as_typed.links, amounts) {
    bounds_hold(solved.survey_as_typed.links, found, flow, amounts)
  }
}

pub proof fn a_deduced_amount_is_in_its_range(solved: Solution, flow: Size) {
  require flow < solved.links.size
  claim if solved.figures[flow] is :deduced(units, range) { range.contain(units) }
}

pub proof fn a_range_leaves_out_no_possible_value(solved: Solution, flow: Size, amounts: [Int]) {
  require flow < solved.links.size

  spec links = solved.survey_within_margins.links
  claim if solved.figures[flow].range() is some(range) and range.apply_to(links, amounts) {
    range.contain(amounts[flow])
  }

  if solved.figures[flow].range() is some(range) and range.apply_to(links, amounts) {
    bounds_hold(links, range, flow, amounts)
  }
}

// The promises above are never empty, even if there's a contradiction or a gap somewhere.
pub proof fn some_filling_is_possible(solved: Solution) {
  claim solved.is_possible(solved.example)
    and solved.is_possible_as_typed(solved.survey_as_typed.example)

  the_rest_must_balance(
    solved.survey_as_typed.links, solved.links_as_typed, solved.is_unsolved,
    solved.survey_as_typed.example,
  )
}

// And they speak of every possible filling.
pub proof fn bounds_apply_to_all_that_is_possible(solved: Solution, flow: Size, amounts: [Int]) {
  require flow < solved.links.size
  claim if solved.figures[flow].range() is some(range) and solved.is_possible(amounts) {
    range.apply_to(solved.survey_within_margins.links, amounts)
  }

  claim if solved.is_possible_as_typed(amounts) {
    solved.survey_as_typed.bounds[flow].apply_to(solved.survey_as_typed.links, amounts)
  }

  // Each kind of possible filling is one that balances all of its survey's network.
  the_rest_must_balance(
    solved.survey_within_margins.links, solved.links, solved.is_doubtful, amounts,
  )
  the_rest_must_balance(
    solved.survey_as_typed.links, solved.links_as_typed, solved.is_unsolved, amounts,
  )
}

// No range could be narrower. So a blank is only "0 or more" if it really can be zero.
pub proof fn both_ends_of_a_range_are_possible(solved: Solution, flow: Size) {
  require flow < solved.links.size
  claim if solved.figures[flow].range() is some(range) {
    solved.allows_value(flow, range.least.units)
      and if range.most is some(most) { solved.allows_value(flow, most.units) }
  }

  if solved.figures[flow].range() is some(range) {
    a_limit_is_possible(
      solved.survey_within_margins, solved.links, solved.is_doubtful, flow, range.least,
    )

    // The top is met in the same way as the bottom.
    if range.most is some(most) {
      a_limit_is_possible(
        solved.survey_within_margins, solved.links, solved.is_doubtful, flow, most,
      )
    }
  }
}

pub proof fn a_range_with_no_top_has_none(solved: Solution, flow: Size, top: Units) {
  require flow < solved.links.size
    and solved.figures[flow].range() is some(range)
    and range.most is none
  claim any it: Filling { solved.is_possible(it.amounts) and it.amounts[flow] > top }

  any_top_is_passed(solved.survey_within_margins, solved.links, solved.is_doubtful, flow, top)
}

// Nobody is sent to measure a flow that the figures already settle, unless the margins rule out
// what they'd make it.
pub proof fn a_blank_with_only_one_value_is_filled(solved: Solution, flow: Size, units: Int) {
  require flow < solved.links.size and solved.figures[flow].range() is not none
  require every it: Filling {
    if solved.is_possible_as_typed(it.amounts) { it.amounts[flow] == units }
  }

  claim if solved.survey_within_margins.bounds[flow].contain(units) {
    solved.figures[flow] is :deduced(shown, _) and shown == units
  }

  claim if solved.gaps.is_empty() {
    solved.figures[flow] is :deduced(shown, _) and shown == units
  }

  spec found = solved.survey_as_typed.bounds[flow]
  some_filling_is_possible(solved)
  a_limit_is_possible(
    solved.survey_as_typed, solved.links_as_typed, solved.is_unsolved, flow, found.least,
  )
  match found.most {
    some(most) => a_limit_is_possible(
      solved.survey_as_typed, solved.links_as_typed, solved.is_unsolved, flow, most,
    )
    none => any_top_is_passed(
      solved.survey_as_typed,
      solved.links_as_typed,
      solved.is_unsolved,
      flow,
      solved.survey_as_typed.example[flow],
    )
  }

  margins_change_no_balance(solved.links_as_typed, solved.links, solved.survey_as_typed.example)
  bounds_apply_to_all_that_is_possible(solved, flow, solved.survey_as_typed.example)
  a_range_leaves_out_no_possible_value(solved, flow, solved.survey_as_typed.example)
}

// Nobody is shown an amount or a range that was worked out from a figure that may be wrong.
pub proof fn nothing_rests_on_a_disputed_figure(solved: Solution, flow: Size) {
  require flow < solved.links.size
  claim every link in solved.links {
    if is_disputed(solved.contradictions, link) {
      not solved.rests_on(flow, link.from) and not solved.rests_on(flow, link.to)
    }
  }

  nothing_rests_on_a_junction_in_doubt(solved, flow)
}

// `shown` has the amounts that the page gives for the junction's flows, and anything for the rest.
pub proof fn a_solved_junction_balances_or_is_named(
  solved: Solution,
  junction: Node,
  shown: [Int],
) {
  require junction != outside and shown.size == solved.links.size
  require every flow, link in solved.links {
    if link.from == junction or link.to == junction { solved.figures[flow].units() == shown[flow] }
  }

  claim balances(solved.links, shown, junction)
    or names(solved.contradictions, junction)
    or names(solved.gaps, junction)

  only_its_own_flows_count(solved.links, junction, shown, solved.survey_as_typed.example)
  margins_change_no_balance(solved.links_as_typed, solved.links, solved.survey_as_typed.example)
  prove every index, found in solved.mismatches {
    if found.group.has(junction) {
      names(solved.contradictions, junction) or names(solved.gaps, junction)
    }
  } by {
    a_mismatch_is_named_or_held(solved, index, junction)
  }
}

// Nobody is sent to look for a mistake in figures that could all be right.
pub proof fn a_named_group_cannot_balance(solved: Solution, index: Size, amounts: [Int]) {
  require index < solved.contradictions.size

  spec found = solved.contradictions[index]
  claim not allows(solved.links, found.group, amounts)

  no_filling_if_short(solved.links, found.group, found.short, amounts)
}

// Meters are never excused by more than their margins. So nobody is told that figures agree when
// they can't all be right.
pub proof fn no_contradiction_is_missed(solved: Solution) {
  claim is_filling(solved.links, solved.example)
  claim every junction in 1..node_count {
    names(solved.contradictions, junction) or balances(solved.links, solved.example, junction)
  }
}

// A gap is a real mismatch of the readings as typed, and one that their margins can make up.
pub proof fn a_gap_balances_only_within_its_margins(solved: Solution, index: Size, amounts: [Int]) {
  require index < solved.gaps.size

  spec gap = solved.gaps[index]
  claim not allows(solved.links_as_typed, gap.group, amounts)
  claim allows(solved.links, gap.group, solved.example)
  claim every junction in gap.group { not names(solved.contradictions, junction) }

  no_filling_if_short(solved.links_as_typed, gap.group, gap.short, amounts)
}

// Without accuracies there's just one kind of possible filling, and every mismatch is a
// contradiction.
pub proof fn exact_readings_leave_no_gap(solved: Solution, amounts: [Int]) {
  require every link in solved.links { link.margin == 0 }
  claim solved.gaps.is_empty()
  claim solved.is_possible(amounts) == solved.is_possible_as_typed(amounts)

  if not solved.gaps.is_empty() {
    a_gap_balances_only_within_its_margins(solved, 0, solved.example)
  }
}

pub proof fn nothing_waits_without_a_contradiction(solved: Solution) {
  require solved.contradictions.is_empty()
  claim every node in 0..node_count { not solved.is_doubtful[node] }
  claim every figure in solved.figures { figure is not :on_hold }
}

pub proof fn no_amount_is_negative(solved: Solution, flow: Size) {
  require flow < solved.links.size
  claim if solved.figures[flow].units() is some(units) { units >= 0 }
}

// ## In the drawing's own terms

// The chart hatches a ribbon by its status, so no amount can pass for a measured one unless it is.
pub proof fn just_the_untyped_amounts_are_marked_as_deduced(study: Study, flow: Size) {
  require flow < study.findings.size

  spec finding = study.findings[flow]
  spec is_blank = study.diagram.flows.get(finding.route) is some(drawn) and drawn.typed is none
  claim (finding.status == :deduced) == (is_blank and finding.figure.units() is not none)
}

pub proof fn a_drawn_junction_passes_on_all_that_enters(study: Study, id: PlaceId) {
  require study.diagram.kind_of(id) == Kind.junction and not study.is_contradicted(id)
  require study.gap_at(id) is none
  require every it in study.findings {
    if it.route.touches(id) { it.figure.units() is not none }
  }

  claim study.findings.sum(it => if it.route.to == id { it.figure.units() else 0 } else { 0 })
    == study.findings.sum(it => if it.route.from == id { it.figure.units() else 0 } else { 0 })

  spec links = study.solution.links
  spec example = study.solution.survey_as_typed.example
  a_solved_junction_balances_or_is_named(study.solution, id, example)
  totals_agree(study.findings, links, example, id, links.size)
}

// A place's total is only given if that much enters it and leaves it in every filling that's
// possible with the readings as typed.
pub proof fn a_total_is_the_only_possible_one(study: Study, id: PlaceId, amounts: [Int]) {
  require study.solution.is_possible_as_typed(amounts)

  spec flows = range_list(0, amounts.size)
  spec entering = flows.sum(i => if study.findings[i].route.to == id { amounts[i] } else { 0 })
  spec leaving = flows.sum(i => if study.findings[i].route.from == id { amounts[i] } else { 0 })
  claim if study.throughput(id) is some(total) {
    (study.diagram.kind_of(id) == Kind.source or entering == total)
      and (study.diagram.kind_of(id) == Kind.destination or leaving == total)
  }

  spec links = study.solution.links_as_typed
  a_known_side_adds_up(study, id, :enters, amounts)
  a_known_side_adds_up(study, id, :leaves, amounts)
  if study.diagram.kind_of(id) == Kind.junction {
    prove entering == flows.sum(i => if links[i].to == id { amounts[i] } else { 0 })
    prove leaving == flows.sum(i => if links[i].from == id { amounts[i] } else { 0 })
    prove study.solution.is_unsolved[id] or balances(links, amounts, id)
  }
}

// A total is written plain only if its place has a typed side, so none passes for a measured one
// unless typed amounts alone add up to it.
pub proof fn a_plain_total_is_a_sum_of_typed_amounts(study: Study, id: PlaceId, total: Int) {
  require study.throughput(id) == total
  claim study.has_typed_side(id)
    == (is_typed_sum(study.diagram, id, :enters, total)
      or is_typed_sum(study.diagram, id, :leaves, total))

  a_typed_side_adds_up(study, id, :enters, total)
  a_typed_side_adds_up(study, id, :leaves, total)
  known_sides_agree(study, id)
}

// Whether a place has flows on this side, all with an amount in the diagram, that add up to
// `total`.
spec fn is_typed_sum(diagram: Diagram, id: PlaceId, way: Crossing, total: Int) -> Bool {
  (routes, flows) = (diagram.flows.keys(), diagram.flows.values())
  (any route in routes { is_on_side(route, id, way) })
    and (every i, route in routes { not is_on_side(route, id, way) or flows[i].typed is not none })
    and total == range_list(0, routes.size)
      .sum(i => if is_on_side(routes[i], id, way) { flows[i].typed?.units else 0 } else { 0 })
}

spec fn is_on_side(route: Route, id: PlaceId, way: Crossing) -> Bool {
  if way == :enters { route.to == id } else { route.from == id }
}

// A source or a destination is never blamed for not balancing.
pub proof fn only_drawn_junctions_are_named(study: Study, index: Size) {
  require index < study.solution.contradictions.size

  spec found = study.solution.contradictions[index]
  claim not found.group.is_empty()
  claim every id in found.group { id != outside and study.diagram.kind_of(id) == Kind.junction }

  every_member_has_a_flow(study.solution.links, found.group)
}

pub proof fn only_drawn_junctions_are_in_gaps(study: Study, index: Size) {
  require index < study.solution.gaps.size

  spec gap = study.solution.gaps[index]
  claim not gap.group.is_empty()
  claim every id in gap.group { id != outside and study.diagram.kind_of(id) == Kind.junction }

  prove study.solution.mismatches.has(gap)
  a_figure_crosses_if_short(study.solution.links_as_typed, gap.group, gap.short)
  every_member_has_a_flow(study.solution.links_as_typed, gap.group)
}
