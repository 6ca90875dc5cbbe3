// How the page words what it has found.
import ./rules/amount { units_text }
import ./rules/bounds { Bounds }
import ./rules/solution { Figure }

// A deduced amount is always marked with an equals sign, so that it can't pass for a typed one.
pub fn figure_text(figure: Figure) -> Text {
  match figure {
    :typed(units) => units_text(units)
    :deduced(units, _) => "= {units_text(units)}"
    :open(_) | :on_hold => "?"
  }
}

pub fn range_text(bounds: Bounds) -> Text {
  least = units_text(bounds.least.units)
  match bounds.most {
    some(most) => "{least} to {units_text(most.units)}"
    none => "{least} or more"
  }
}
