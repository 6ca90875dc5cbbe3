// The parts of a diagram that can be typed.
import unicode
import ./accuracy { read_accuracy, spells_percent }
import ./amount { read_amount, spells }
import ./diagram { Diagram, PlaceId, Route }

pub type Field = amount(Route) | own_accuracy(Route) | name(PlaceId) | title | unit | accuracy

// A place keeps its name if the new one is blank.
pub fn enter_text(edit diagram: Diagram, field: Field, text: Str) {
  claim if fails {
    field is :amount(_) | :own_accuracy(_) | :accuracy and identical(diagram, old diagram)
  }

  claim if succeeds and field is :amount(route) and diagram.flows.get(route) is some(flow) {
    (flow.typed is none) == text.trim().is_empty()
      and if flow.typed is some(amount) { spells(text.trim(), amount.units) }
  }

  claim if succeeds and field is :own_accuracy(route) and diagram.flows.get(route) is some(flow) {
    (flow.accuracy is none) == text.trim().is_empty()
      and if flow.accuracy is some(accuracy) { spells_percent(text, accuracy) }
  }

  claim if succeeds and field is :accuracy {
    if text.trim().is_empty() {
      diagram.accuracy == 0
    } else {
      spells_percent(text, diagram.accuracy)
    }
  }

  claim field is :accuracy or diagram.accuracy == (old diagram).accuracy
  claim diagram.flows.keys() == (old diagram).flows.keys()
  claim every route, flow in (old diagram).flows {
    diagram.flows.get(route) is some(now)
      and (field == :amount(route) or now.typed == flow.typed)
      and (field == :own_accuracy(route) or now.accuracy == flow.accuracy)
      and now.is_hard_to_measure == flow.is_hard_to_measure
  }

  trimmed = unicode.trim(text)
  match field {
    :amount(route) => diagram.type_amount(route, read_amount(text))
    :own_accuracy(route) => diagram.set_own_accuracy(route, read_accuracy(text))
    :name(id) => if not trimmed.is_empty() { diagram.rename(id, trimmed) }
    :title => diagram.title = trimmed
    :unit => diagram.unit = trimmed
    :accuracy => diagram.accuracy = read_accuracy(text) else 0
  }
}
