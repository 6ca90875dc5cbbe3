// Explains, in a reader's words, why a flow has the figure that it has.
import ./rules/amount { units_text }
import ./rules/bounds { Limit }
import ./rules/diagram { Diagram }
import ./rules/group { Group, ceiling, crossing, floor, margin_total, shortfall, typed_total }
import ./rules/network { Link }
import ./rules/solution { solve }
import ./rules/study { Study }
import ./rules/survey { Survey }
import ./wording { group_names, range_text, range_with_unit, with_unit }

// A sentence, and the group of junctions whose flows bear it out.
pub data Reason { text: Text, group: Group }

pub fn verdict(study: Study, flow: Size) -> Text {
  match study.findings[flow].figure {
    :typed(units) =>
      "You typed {with_unit(study.diagram, units)}. {second_opinion(study, flow, units)}"
    :deduced(units, range) if range.allow_only(units) =>
      "It has to be {with_unit(study.diagram, units)}."
    :deduced(units, range) => "The readings make it {with_unit(study.diagram, units)}. Within their margins, it could be {range_with_unit(study.diagram, range)}."
    :open(range) if study.solution.refused_value(flow) is some(units) => "It could be {range_with_unit(study.diagram, range)}. The readings as typed would make it {units_text(units)}, but then a metering gap couldn't balance."
    :open(range) => "It could be {range_with_unit(study.diagram, range)}."
    :on_hold => "It's left blank until the contradiction beside it is mended."
  }
}

// What the other figures would make of a flow if it hadn't been typed.
fn second_opinion(study: Study, flow: Size, typed: Int) -> Text {
  var links = copy study.solution.links
  links[flow] = Link { ..links[flow], typed: none, margin: 0 }
  is_disputed = study.findings[flow].status == :disputed
  match solve(links).figures[flow] {
    :deduced(units, _) if units == typed => "The other figures confirm it."
    :deduced(units, range) if range.allow_only(units) =>
      "The other figures would make it {units_text(units)}."
    :deduced(units, range) => "The other figures would make it {units_text(units)}, or {range_text(range)} within their margins."
    :open(found) if is_disputed => "The other figures would make it {range_text(found)}."
    :open(found) => "The other figures can't confirm it, since they allow {range_text(found)}."
    :on_hold if is_disputed => "Changing it alone wouldn't settle the figures around it."
    :on_hold => "It can't be checked until the contradiction near it is mended."
    :typed(_) => panic("the flow was made blank")
  }
}

// These are for a deduced flow's amount, or an unknown one's range.
pub fn reasons_for(study: Study, flow: Size) -> List<Reason> {
  match study.findings[flow].figure {
    :deduced(_, _) => reasons_from(study.solution.survey_as_typed, study.diagram, flow)
    :open(_) => reasons_from(study.solution.survey_within_margins, study.diagram, flow)
    :typed(_) | :on_hold => []
  }
}

// One group is enough if it gives both the floor and the ceiling.
fn reasons_from(survey: Survey, diagram: Diagram, flow: Size) -> List<Reason> {
  links = survey.links
  found = survey.bounds[flow]
  for limit in [some(found.least), found.most].filter_map(it => it) {
    if floor(links, limit.group, flow) == limit.units
        and ceiling(links, limit.group, flow) == limit.units {
      return [reason(links, diagram, flow, limit, "exactly")]
    }
  }

  var reasons = List<Reason>()
  if found.least.units > 0 {
    reasons.push(reason(links, diagram, flow, found.least, "at least"))
  }

  if found.most is some(most) { reasons.push(reason(links, diagram, flow, most, "at most")) }
  reasons
}

fn reason(links: [Link], diagram: Diagram, flow: Size, limit: Limit, bound: Str) -> Reason {
  way = crossing(limit.group, links[flow]) else panic("a flow crosses the group that limits it")
  needed = units_text(typed_total(links, limit.group, way.opposite()))
  given = units_text(typed_total(links, limit.group, way))
  verb = if way == :enters { "brings in" } else { "takes out" }
  margins = units_text(margin_total(links, limit.group))
  (allowance, term) = match limit.units - shortfall(links, limit.group, way) {
    0 => ("", "")
    1.. => (" within margins of {margins}", " + {margins}")
    else => (" within margins of {margins}", " − {margins}")
  }

  sum = "{needed} − {given}{term} = {units_text(limit.units)}"
  Reason {
    text: "To balance {group_names(diagram, limit.group)}{allowance}, it {verb} {bound} {sum}.",
    group: limit.group,
  }
}
