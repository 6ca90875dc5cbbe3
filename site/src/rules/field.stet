// The parts of a diagram that can be typed.
import unicode
import ./amount { read_amount, spells }
import ./diagram { Diagram, PlaceId, Route }

pub type Field = amount(Route) | name(PlaceId) | title | unit

// A place keeps its name if the new one is blank.
pub fn enter_text(edit diagram: Diagram, field: Field, text: Str) {
  claim if fails { field is :amount(_) and identical(diagram, old diagram) }
  claim if succeeds and field is :amount(route) and diagram.flows.get(route) is some(flow) {
    (flow.typed is none) == text.trim().is_empty()
      and if flow.typed is some(amount) { spells(text.trim(), amount.units) }
  }

  claim diagram.flows.keys() == (old diagram).flows.keys()
  claim every route, flow in (old diagram).flows {
    field == :amount(route) or diagram.flows.get(route) == flow
  }

  trimmed = unicode.trim(text)
  match field {
    :amount(route) => diagram.type_amount(route, read_amount(text))
    :name(id) => if not trimmed.is_empty() { diagram.rename(id, trimmed) }
    :title => diagram.title = trimmed
    :unit => diagram.unit = trimmed
  }
}
