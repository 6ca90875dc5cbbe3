// How the page words what it has found.
import ./rules/amount { units_text }
import ./rules/bounds { Bounds }
import ./rules/diagram { Diagram, MergeRefusal, PlaceId, Refusal, Route }
import ./rules/direction { isolated }
import ./rules/group { Crossing, margin_total, shortfall, typed_total }
import ./rules/mismatch { Mismatch }
import ./rules/network { Node }
import ./rules/solution { Figure }
import ./rules/study { Standing, Study }

// A deduced amount is always marked with an equals sign, so that it can't pass for a typed one.
fn deduced_text(units: Int) -> Text { "= {units_text(units)}" }

pub fn figure_text(figure: Figure) -> Text {
  match figure {
    :typed(units) => units_text(units)
    :deduced(units, _) => deduced_text(units)
    :open(_) | :on_hold => "?"
  }
}

pub fn total_text(study: Study, id: PlaceId) -> Text { standing_text(study, study.standing(id)) }

pub fn standing_text(study: Study, standing: Standing) -> Text {
  match standing {
    :in_dispute => "in dispute"
    :in_gap(gap) if gap.group.size == 1 => "gap {units_text(size_of(study, gap))}"
    :in_gap(gap) => "shared gap {units_text(size_of(study, gap))}"
    :unknown => "?"
    :typed(total) => units_text(total)
    :deduced(total) => deduced_text(total)
  }
}

pub fn range_text(bounds: Bounds) -> Text {
  least = units_text(bounds.least.units)
  match bounds.most {
    some(most) => "{least} to {units_text(most.units)}"
    none => "{least} or more"
  }
}

pub fn with_unit(diagram: Diagram, units: Int) -> Text {
  "{units_text(units)} {isolated(diagram.unit)}".trim()
}

pub fn range_with_unit(diagram: Diagram, bounds: Bounds) -> Text {
  "{range_text(bounds)} {diagram.unit}".trim()
}

// Writes "A", "A and B" or "A, B and C".
pub fn listed(items: [Text]) -> Text {
  last = items.last() else return ""
  if items.size == 1 { last } else { "{items[..items.size - 1].join(", ")} and {last}" }
}

// Each typed flow that touches all of these places, written like "Well → Tank (100 kg)".
fn readings_touching(diagram: Diagram, places: [PlaceId], prefix: Str = "") -> List<Text> {
  diagram.flows.filter_map((route, flow) => {
    if not places.all(id => route.touches(id)) { return none }
    "{diagram.label(route)} ({prefix}{with_unit(diagram, (try flow.typed).units)})"
  })
}

// These two are given the diagram from before. They're none if no reading went.
pub fn deleted_place_text(diagram: Diagram, id: PlaceId) -> Text? {
  readings = readings_touching(diagram, [id])
  if readings.is_empty() { return none }
  flows = diagram.flows.count((route, _) => route.touches(id))
  its_flows = if flows == 1 { "its flow" } else { "its {flows} flows" }
  noun = if readings.size == 1 { "reading" } else { "readings" }
  named = if readings.size > 4 { readings[..3] + ["{readings.size - 3} more"] } else { readings }
  "Deleted {isolated(diagram.place(id).name)} and {its_flows}, with the {noun} of {listed(named)}. Undo brings it all back."
}

pub fn deleted_flow_text(diagram: Diagram, route: Route) -> Text? {
  reading = with_unit(diagram, (try diagram.flows.get(route)?.typed).units)
  "Deleted {diagram.label(route)}, with its reading of {reading}. Undo brings it back."
}

pub fn merge_refusal_text(diagram: Diagram, refusal: MergeRefusal) -> Text {
  match refusal {
    :no_such_place => Refusal.no_such_place.message
    :into_itself => "A place can't be merged into itself."
    :typed_repeat(first, own) => "Nothing was merged. {diagram.label(first)} and {diagram.label(own)} would become one flow, but a typed amount stands for just one pipe. Delete one of them, or clear their amounts."
  }
}

// A merge drops the flows between its two places, and a reading shouldn't go unnoticed with them.
pub fn dropped_readings_text(diagram: Diagram, gone: PlaceId, kept: PlaceId) -> Text? {
  readings = readings_touching(diagram, [gone, kept], prefix: "typed ")
  if readings.is_empty() { return none }
  "The merge removed {listed(readings)}, between the two places. Undo takes it back."
}

pub fn group_names(diagram: Diagram, group: [Node]) -> Text {
  listed(group.sorted().map(id => copy diagram.place(id).name))
}

pub fn contradiction_title(diagram: Diagram, found: Mismatch) -> Text {
  verb = if found.group.size == 1 { "doesn't balance" } else { "don't balance together" }
  "{group_names(diagram, found.group)} {verb}"
}

pub fn gap_title(diagram: Diagram, gap: Mismatch) -> Text {
  verb = if gap.group.size == 1 { "has" } else { "share" }
  "{group_names(diagram, gap.group)} {verb} a metering gap"
}

fn size_of(study: Study, found: Mismatch) -> Int {
  shortfall(study.solution.links, found.group, found.short)
}

pub fn mismatch_text(study: Study, found: Mismatch) -> Text {
  (entering, leaving) = (side_of(study, found.group, :enters), side_of(study, found.group, :leaves))
  mismatch = Side {
    units: size_of(study, found),
    has_blank: entering.has_blank or leaving.has_blank,
  }

  margins = margin_total(study.solution.links, found.group)
  allowance = if margins == 0 { "" } else { " Their margins add up to {units_text(margins)}." }

  fate = if found.short == :leaves { "goes missing" } else { "comes from nowhere" }
  "The figures have {entering.words()} going in and {leaving.words()} coming out, so {mismatch.words()} {fate}.{allowance}"
}

// A typed total, which a blank beside it could only add to.
data Side { units: Int, has_blank: Bool }

fn side_of(study: Study, group: [Node], way: Crossing) -> Side {
  Side {
    units: typed_total(study.solution.links, group, way),
    has_blank: study.flows_across(group, way).any(it => it.figure is not :typed(_)),
  }
}

fn Side.words(self) -> Text {
  if @has_blank { "at least {units_text(@units)}" } else { units_text(@units) }
}
