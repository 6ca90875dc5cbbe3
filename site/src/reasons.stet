// Explains, in a reader's words, why a flow has the figure that it has.
import ./rules/amount { units_text }
import ./rules/bounds { Bounds, Limit }
import ./rules/group { Group, ceiling, crossing, floor, typed_total }
import ./rules/solution { solve }
import ./rules/study { Study }
import ./wording { group_names, range_text, with_unit }

// A sentence, and the group of junctions whose flows bear it out.
pub data Reason { text: Text, group: Group }

pub fn verdict(study: Study, flow: Size) -> Text {
  match study.findings[flow].figure {
    :typed(units) =>
      "You typed {with_unit(study.diagram, units)}. {second_opinion(study, flow, units)}"
    :deduced(units, _) => "It has to be {with_unit(study.diagram, units)}."
    :open(found) => "It could be {"{range_text(found)} {study.diagram.unit}".trim()}."
    :on_hold => "It's left blank until the contradiction beside it is mended."
  }
}

// What the other figures would make of a flow if it hadn't been typed.
fn second_opinion(study: Study, flow: Size, typed: Int) -> Text {
  var links = copy study.solution.links
  links[flow].typed = none
  is_disputed = study.findings[flow].status == :disputed
  match solve(links).figures[flow] {
    :deduced(units, _) if units == typed => "The other figures confirm it."
    :deduced(units, _) => "The other figures would make it {units_text(units)}."
    :open(found) if is_disputed => "The other figures would make it {range_text(found)}."
    :open(found) => "The other figures can't confirm it, since they allow {range_text(found)}."
    :on_hold if is_disputed => "Changing it alone wouldn't settle the figures around it."
    :on_hold => "It can't be checked until the contradiction near it is mended."
    :typed(_) => panic("the flow was made blank")
  }
}

pub fn reasons_for(study: Study, flow: Size) -> List<Reason> {
  match study.findings[flow].figure {
    :deduced(_, found) | :open(found) => reasons_for_bounds(study, flow, found)
    :typed(_) | :on_hold => []
  }
}

// One group is enough if it gives both the floor and the ceiling.
fn reasons_for_bounds(study: Study, flow: Size, found: Bounds) -> List<Reason> {
  links = study.solution.links
  for limit in [some(found.least), found.most].filter_map(it => it) {
    if floor(links, limit.group, flow) == limit.units
        and ceiling(links, limit.group, flow) == limit.units {
      return [reason(study, flow, limit, "exactly")]
    }
  }

  var reasons = List<Reason>()
  if found.least.units > 0 { reasons.push(reason(study, flow, found.least, "at least")) }
  if found.most is some(most) { reasons.push(reason(study, flow, most, "at most")) }
  reasons
}

fn reason(study: Study, flow: Size, limit: Limit, bound: Str) -> Reason {
  links = study.solution.links
  way = crossing(limit.group, links[flow]) else panic("a flow crosses the group that limits it")
  needed = units_text(typed_total(links, limit.group, way.opposite()))
  given = units_text(typed_total(links, limit.group, way))
  verb = if way == :enters { "brings in" } else { "takes out" }
  sum = "{needed} − {given} = {units_text(limit.units)}"
  Reason {
    text: "To balance {group_names(study.diagram, limit.group)}, it {verb} {bound} {sum}.",
    group: limit.group,
  }
}
