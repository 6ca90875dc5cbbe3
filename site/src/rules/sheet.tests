import ./amount { Amount }
import ./sketch { Meters, Sketch, sheet_at }

fn kinds(text: Str) -> List<Text> {
  read_sheet(text).places.map((_, place) => "{place.name} {place.kind.name}")
}

fn amounts(text: Str) -> List<Text> {
  read_sheet(text).flows.map((_, flow) => flow.typed.map(it => units_text(it.units)) else "")
}

test "a place's kind follows from its flows, however its name is capitalized" {
  expect kinds("Well, Tank, 5\ntank , Drain")
    == ["Well source", "Tank junction", "Drain destination"]
}

test "rows can be typed, or pasted from a spreadsheet" {
  expect amounts("Well, Tank, 1200.5\n\nTank, Drain") == ["1,200.5", ""]
  expect amounts("From\tTo\tAmount\r\nWell\tTank\t1,200\r\nTank\tDrain\t\r\n") == ["1,200", ""]
  expect amounts("Well, north\tTank\t1,200,000") == ["1,200,000"]
  expect amounts("").is_empty()
}

test "a row that can't be read exactly is refused by its number" {
  bad_row =
    each("Tank, Drain, 1,200", "Tank, Drain, lots", "Tank", "Tank, Tank", "Well, Tank, 6", `"Tank`)
  expect read_sheet("Well, Tank, 5\n{bad_row}") fails BadRow { number: 2, .. }
}

test "a comma in an amount is never misread" {
  expect amounts("Well, north\tTank\t1,200") == ["1,200"]
  expect amounts("Well;Tank;1.2") == ["1.2"]
  expect read_sheet("Well;Tank;1,200") fails BadRow { number: 1, .. }
}

test "a written sheet keeps typed and deduced amounts apart, and reads back" {
  original = read_sheet("Well,Tank,1200\nTank,Hall\nHall,Drain\nHall,Air")
  written = write_sheet(Study(original))
  expect csv.rows(written, ',')[1..].map(row => row.join("|")) == [
    "Well|Tank|1200||||Typed",
    "Tank|Hall||1200|||Deduced",
    "Hall|Drain|||0|1200|Unknown",
    "Hall|Air|||0|1200|Unknown",
  ]
  expect read_sheet("\u{feff}{written}") == original
}

test "a refused row's number counts the blank lines above it" {
  expect read_sheet("\nWell,Tank,5\n\n{each("Tank,Drain,lots", "Well,Tank")}") fails BadRow {
    number: 4,
    ..,
  }
}

test "headings may come after empty rows" {
  expect kinds(",,\nFrom,To\nWell,Tank") == ["Well source", "Tank destination"]
}

test "a junction isn't split in two by a difference that can't be seen" {
  expect kinds("Well,Café,5\n{each("Café\u{a0}", "Cafe\u{301}")},Drain")
    == ["Well source", "Café junction", "Drain destination"]
}

test "a name that looks like a formula reads back as it was" {
  original = read_sheet("=Well,-20 store,5")
  expect read_sheet(write_sheet(Study(original))) == original
}

fn typed_flows(diagram: Diagram) -> List<(Text, Int?)> {
  diagram.flows.map((route, flow) => (diagram.label(route), flow.typed?.units))
}

test "any written sheet reads back with just the amounts that were typed" (sketch: Sketch) {
  original = sketch.diagram()
  expect typed_flows(read_sheet(write_sheet(Study(original)))) == typed_flows(original)
}

test "two junctions with one name stay apart in a written sheet" {
  var original = read_sheet("Well,Pump,10\nPump,Hall\nRain,Other,5\nOther,Yard")
  original.rename(5, "Pump")
  opened = Study(read_sheet(write_sheet(Study(original))))
  expect opened.findings.map(it => it.status) == [:typed, :deduced, :typed, :deduced]
}

table Label | text: Str {
  plain     | "Pump"
  shouted   | "PUMP"
  padded    | "Pump\u{a0}"
  numbered  | "Pump (2)"
  empty     | ""
  kind      | "Junction"
}

// Says which ends of which flows meet, whatever their places are called.
fn meetings(diagram: Diagram) -> List<Size?> {
  ends = diagram.flows.keys().flat_map(route => [route.from, route.to])
  ends.map(end => ends.find(end))
}

test "a written sheet reads back joined in the same way, whatever its places are called" (
  sketch: Sketch,
  labels: List<Label>,
) {
  var original = sketch.diagram()
  for i, label in labels[..min(labels.size, 6)] { original.rename(i + 1, label.text) }
  opened = read_sheet(write_sheet(Study(original)))
  expect meetings(opened) == meetings(original) and opened.flows.values() == original.flows.values()
}

test "a junction isn't split in two by a double space" {
  expect kinds("Well,Storage tank,5\nStorage  tank,Drain")
    == ["Well source", "Storage tank junction", "Drain destination"]
}

table Gap  | text: Str {
  space    | " "
  double   | "  "
  no_break | "\u{a0}"
  narrow   | "\u{202f}"
}

table Unseen     | text: Str {
  nothing        | ""
  zero_width     | "\u{200b}"
  soft_hyphen    | "\u{ad}"
  direction_mark | "\u{200e}"
}

data Spelling { gap: Gap, start: Unseen, inside: Unseen, after_gap: Unseen, is_second: Bool }

fn Spelling.text(self) -> Text {
  "{@start.text}Ta{@inside.text}nk{@gap.text}{@after_gap.text}{if @is_second { 2 } else { 1 }}"
}

test "two names are one place just when they read the same" (first: Spelling, second: Spelling) {
  diagram = read_sheet("Well,{first.text()},5\n{second.text()},Drain")
  expect diagram.places.size == if first.is_second == second.is_second { 3 } else { 4 }
}

// Types a reading into one row of a written sheet, and saves it as a spreadsheet would.
fn with_reading(written: Str, flow: Size, reading: Str) -> Text {
  var rows = csv.rows(written, ',')
  rows[flow + 1][2] = reading
  var writer = csv.Writer.for_programs(',')
  for row in rows { writer.write_row(row) }
  writer.take_text()
}

test "any reading can be typed into any row of a written sheet" (
  sketch: Sketch,
  any_reading: Amount,
) {
  original = sketch.diagram()
  written = write_sheet(Study(original))
  readings: List<Amount> = [0, 118, 1200, any_reading]
  for flow, route in original.flows.keys() {
    for reading in readings {
      var expected = copy original
      expected.type_amount(route, reading)
      opened = read_sheet(with_reading(written, flow, units_text(reading.units)))
      expect typed_flows(opened) == typed_flows(expected)
    }
  }
}

test "a written sheet has a deduced flow's range, unless that's one value" {
  diagram = sheet_at(2, "Well,Tank,100\nTank,Hall\nRain,Pond,0\nPond,Drain")
  rows = csv.rows(write_sheet(Study(diagram)), ',').map(row => row[..7].join("|"))
  expect rows[2] == "Tank|Hall||100|98|102|Deduced" and rows[4] == "Pond|Drain||0|||Deduced"
}

test "a written sheet has accuracies just if a flow's is above zero and they read back" (
  sketch: Sketch,
  meters: Meters,
) {
  original = sketch.diagram_with(meters)
  written = write_sheet(Study(original))
  expected = original.flows.map((_, flow) => flow.accuracy else original.accuracy)
  has_column = expected.any(accuracy => accuracy > 0)
  expect csv.rows(written, ',').all(row => row.size == if has_column { 8 } else { 7 })

  opened = read_sheet(written)
  expect opened.accuracy == 0 and typed_flows(opened) == typed_flows(original)
  expect opened.flows.map((_, flow) => flow.accuracy)
    == expected.map(it => if has_column { some(it) } else { none })
}
