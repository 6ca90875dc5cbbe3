// Opens other diagrams, and saves this one as a file.
import browser
import json
import widgets/toasts
import ../layout/tidy { tidy_up }
import ../rules/diagram { Diagram }
import ../rules/sheet { read_sheet, write_sheet }
import ./camera
import ./selection
import ./shelf
import ./stage
import ./work

pub data Unreadable { message: Text }

pub fn open(diagram: Diagram) {
  if not work.diagram.places.is_empty() and diagram != work.diagram {
    toasts.show("Undo brings back the diagram that you had.")
  }

  shelf.keep(work.change(current => replace(edit current, diagram)))
  selection.clear()
  if diagram.flows.is_empty() { stage.show(:drawing) }
  camera.fit()
}

// Reads either a saved diagram or a spreadsheet's rows.
pub fn read_diagram(text: Str) -> Diagram {
  if text.trim().starts_with("\{") {
    return json.try_decode<Diagram>(text)
      else fail Unreadable { message: "That isn't a diagram that this page saved." }
  }

  var listed = read_sheet(text) catch bad {
    fail Unreadable { message: "Row {bad.number} can't be used. {bad.reason}" }
  }

  if listed.flows.is_empty() { fail Unreadable { message: "There are no flows in that." } }
  tidy_up(edit listed)
  listed
}

pub fn save_diagram() {
  download("json", "application/json", json.encode(work.diagram))
}

// Without the byte-order mark, Excel garbles names that aren't ASCII.
pub fn save_table() {
  download("csv", "text/csv", "\u{feff}{write_sheet(work.study)}")
}

pub fn save_chart() {
  chart = document.query_selector("#chart") else return
  download("svg", "image/svg+xml", XMLSerializer().serialize_to_string(chart))
}

fn download(extension: Str, content_type: Str, text: Str) {
  name = if work.diagram.title.is_empty() { "Flows" } else { work.diagram.title }
  Files.download(Files.from_bytes("{name}.{extension}", content_type, text.bytes))
}
