// Reads and writes a diagram as a spreadsheet's rows: from, to and amount.
import csv
import unicode
import ./amount { read_amount, units_text }
import ./diagram { Diagram, Place, PlaceId, Route }
import ./study { Finding, Study }

pub data BadRow { number: Int, reason: Text }

const headings: List<Text> = ["From", "To", "Typed", "Deduced", "At least", "At most", "Status"]

// A place that nothing enters becomes a source, and one that nothing leaves becomes a destination.
pub fn read_sheet(text: Str) -> Diagram {
  separator: csv.Separator = if text.has('\t') { '\t' } else { csv.guess_separator(text) }
  rows = csv.rows(text, separator) catch problem {
    fail BadRow { number: problem.line, reason: "Its quotation marks don't pair up." }
  }

  var diagram = Diagram()
  has_headings = rows.first() is some(first) and is_headings(first)
  width = if has_headings { rows[0].size } else { 3 }
  for index, cells in rows {
    if (index == 0 and has_headings) or cells.all(cell => cell.is_blank()) { continue }

    if has_stray_comma(cells, width, separator) {
      fail BadRow { number: index + 1, reason: "It has a comma in its amount, or too many cells." }
    }

    add_row(edit diagram, cells, index + 1)
  }

  mark_ends(edit diagram)
  diagram
}

// In "Well, Tank, 1,200" the comma cuts the amount short, and in "Well;Tank;1,200" it's likely to
// be a decimal mark. Either would be read as a different amount from the one that was meant.
fn has_stray_comma(cells: [Text], width: Size, separator: csv.Separator) -> Bool {
  if separator == ';' and cells.get(2) is some(amount) and amount.has(',') { return true }
  cells.size > width and cells[width..].any(cell => not cell.is_blank())
}

fn is_headings(cells: [Text]) -> Bool {
  cells.map(cell => cell.trim().lower_ascii()) is ["from", "to", ..] | ["source", "target", ..]
}

fn add_row(edit diagram: Diagram, cells: [Text], number: Int) {
  if cells.size < 2 or cells[0].is_blank() or cells[1].is_blank() {
    fail BadRow { number, reason: "It needs the names of two places." }
  }

  typed = read_amount(cells.get(2) else "") catch mistake {
    fail BadRow { number, reason: mistake.message }
  }

  {
    route = Route {
      from: place_named(edit diagram, cells[0]),
      to: place_named(edit diagram, cells[1]),
    }

    diagram.join(route)
    diagram.type_amount(route, typed)
  } catch refusal {
    fail BadRow { number, reason: refusal.message }
  }
}

fn place_named(edit diagram: Diagram, name: Str) -> PlaceId {
  wanted = unicode.lower(name.trim())
  for id, place in diagram.places {
    if unicode.lower(place.name) == wanted { return id }
  }

  diagram.add_place(Place { kind: :junction, name: name.trim() })
}

fn mark_ends(edit diagram: Diagram) {
  for id in diagram.places.keys() {
    is_entered = diagram.flows.any((route, _) => route.to == id)
    is_left = diagram.flows.any((route, _) => route.from == id)
    if is_entered and is_left { continue }
    diagram.set_kind(id, if is_left { :source } else { :destination }) catch _ {
      panic("the kind was chosen to suit the flows")
    }
  }
}

// Deduced amounts have a column of their own, so reading the sheet back doesn't take them as typed.
pub fn write_sheet(study: Study) -> Text {
  var writer = csv.Writer.for_people(',')
  writer.write_row(headings)
  for finding in study.findings {
    writer.write_cell(study.diagram.place(finding.route.from).name)
    writer.write_cell(study.diagram.place(finding.route.to).name)
    for units in amount_cells(finding) {
      writer.write_cell(units.map(it => units_text(it).replace(",", "")) else "")
    }

    writer.write_cell(finding.status.label)
    writer.end_row()
  }

  writer.take_text()
}

fn amount_cells(finding: Finding) -> List<Int?> {
  match finding.figure {
    :typed(units) => [units, none, none, none]
    :deduced(units, _) => [none, units, none, none]
    :open(bounds) => [none, none, bounds.least.units, bounds.most?.units]
    :on_hold => [none, none, none, none]
  }
}
