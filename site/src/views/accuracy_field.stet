// The fields for the diagram's accuracy, and for a flow's own.
import ../rules/accuracy { accuracy_text }
import ../rules/diagram { Diagram, Route }
import ./entry_field { EntryField }

pub view DiagramAccuracy(diagram: Diagram) {
  <label class="accuracy-line">
    <span>"Meters are accurate to ±"</span>
    <EntryField
      field={:accuracy}
      text={accuracy_text(diagram.accuracy)}
      class="accuracy"
      inputmode="decimal"
      autocomplete="off"
      aria-label="Meters are accurate to"
    />
  </label>
}

// While a flow has none of its own, the diagram's accuracy is the placeholder.
pub view OwnAccuracy(diagram: Diagram, route: Route, purpose: Str = "Accuracy") {
  flow = diagram.flows.get(route) else return

  <EntryField
    key={route}
    field={:own_accuracy(route)}
    text={flow.accuracy.map(accuracy_text) else ""}
    class="accuracy"
    inputmode="decimal"
    autocomplete="off"
    aria-label="{purpose} of {diagram.label(route)}"
    placeholder={accuracy_text(diagram.accuracy)}
  />
}
