// The parts of a diagram that can be typed.
import unicode
import ./amount { read_amount }
import ./diagram { Diagram, PlaceId, Route }

pub type Field = amount(Route) | name(PlaceId) | title | unit

// A place keeps its name if the new one is blank.
pub fn enter_text(edit diagram: Diagram, field: Field, text: Str) {
  trimmed = unicode.trim(text)
  match field {
    :amount(route) => diagram.type_amount(route, read_amount(text))
    :name(id) => if not trimmed.is_empty() { diagram.rename(id, trimmed) }
    :title => diagram.title = trimmed
    :unit => diagram.unit = trimmed
  }
}
