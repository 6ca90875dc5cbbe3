// Reads and writes a diagram as a spreadsheet's rows: from, to and amount.
import csv
import unicode
import ./accuracy { accuracy_text }
import ./amount { units_text }
import ./diagram { Diagram, Kind, Place, PlaceId, Route }
import ./rows { BadRow, Entry, read_entries, table_headings }
import ./study { Finding, Study }

// A place that nothing enters becomes a source, and one that nothing leaves becomes a destination.
pub fn read_sheet(text: Str) -> Diagram {
  claim if succeeds {
    read_entries(text) returns entries and draws_just(result, entries)
  }

  claim if succeeds {
    has_junctions_just_between_flows(result) and has_each_name_once(result)
  }

  diagram_of(read_entries(text))
}

fn diagram_of(entries: [Entry]) -> Diagram {
  claim if succeeds {
    draws_just(result, entries)
      and has_junctions_just_between_flows(result)
      and has_each_name_once(result)
  }

  var diagram = Diagram()
  for done, entry in entries {
    invariant draws_just(diagram, entries[..done]) and has_each_name_once(diagram)

    add_entry(edit diagram, entry) catch refusal {
      fail BadRow { number: entry.number, reason: refusal.message }
    }
  }

  mark_ends(edit diagram)
  diagram
}

// Whether there's one flow for each entry, with its amount and accuracy, between the places that it
// names.
pub spec fn draws_just(diagram: Diagram, entries: [Entry]) -> Bool {
  diagram.flows.size == entries.size
    and every i, route in diagram.flows.keys() { draws(diagram, route, entries[i]) }
}

spec fn draws(diagram: Diagram, route: Route, entry: Entry) -> Bool {
  diagram.flows.get(route) is some(flow)
    and flow.typed == entry.typed
    and flow.accuracy == entry.accuracy
    and is_named(diagram, route.from, entry.from)
    and is_named(diagram, route.to, entry.to)
}

pub spec fn has_junctions_just_between_flows(diagram: Diagram) -> Bool {
  every id, place in diagram.places {
    (place.kind == :junction) == is_between_flows(diagram.flows.keys(), id)
  }
}

// Otherwise the flows that meet at a junction could end at two places, and needn't balance.
pub spec fn has_each_name_once(diagram: Diagram) -> Bool {
  every id, place in diagram.places {
    every other_id, other in diagram.places {
      other_id == id or name_key(other.name) != name_key(place.name)
    }
  }
}

spec fn is_between_flows(routes: [Route], id: PlaceId) -> Bool {
  (any route in routes { route.to == id }) and any route in routes { route.from == id }
}

spec fn keeps_the_places(now: Diagram, before: Diagram) -> Bool {
  every id, place in before.places { now.places.get(id)?.name == place.name }
}

spec fn is_named(diagram: Diagram, id: PlaceId, name: Str) -> Bool {
  diagram.places.get(id) is some(place) and name_key(place.name) == name_key(name)
}

fn add_entry(edit diagram: Diagram, entry: Entry) {
  claim keeps_the_places(diagram, old diagram)
  claim if has_each_name_once(old diagram) { has_each_name_once(diagram) }
  claim if succeeds {
    diagram.flows.keys().last() is some(route)
      and diagram.flows.keys() == (old diagram).flows.keys() + [route]
      and draws(diagram, route, entry)
      and every other, flow in (old diagram).flows { diagram.flows.get(other) == flow }
  }

  route = Route {
    from: place_named(edit diagram, entry.from),
    to: place_named(edit diagram, entry.to),
  }

  diagram.join(route)
  diagram.type_amount(route, entry.typed)
  diagram.set_own_accuracy(route, entry.accuracy)
}

fn place_named(edit diagram: Diagram, name: Str) -> PlaceId {
  claim identical(diagram.flows, old diagram.flows) and keeps_the_places(diagram, old diagram)
  claim if succeeds { is_named(diagram, result, name) }
  claim if has_each_name_once(old diagram) { has_each_name_once(diagram) }

  wanted = name_key(name)
  for id, place in diagram.places {
    if name_key(place.name) == wanted { return id }
  }

  prove every _, place in diagram.places { name_key(place.name) != wanted }
  diagram.add_place(Place { kind: :junction, name })
}

// Names are the same if they differ only in case, in spacing or in what can't be seen.
fn name_key(name: Str) -> Text {
  seen = unicode.split_where(name, unicode.is_default_ignorable).join("")
  unicode.name_key(unicode.words(seen).join(" "))
}

fn mark_ends(edit diagram: Diagram) {
  claim identical(diagram.flows, old diagram.flows) and keeps_the_places(diagram, old diagram)
  claim has_junctions_just_between_flows(diagram)
  claim if has_each_name_once(old diagram) { has_each_name_once(diagram) }

  ids = diagram.places.keys()
  for done, id in ids {
    invariant every other, place in diagram.places {
      ids[done..].has(other)
        or (place.kind == :junction) == is_between_flows(diagram.flows.keys(), other)
    }

    is_entered = diagram.flows.any((route, _) => route.to == id)
    is_left = diagram.flows.any((route, _) => route.from == id)
    kind: Kind = if not is_left { :destination } else if is_entered { :junction } else { :source }
    diagram.set_kind(id, kind) catch _ { panic("the kind was chosen to suit the flows") }
  }
}

// Deduced amounts have a column of their own, so reading the sheet back doesn't take them as typed.
pub fn write_sheet(study: Study) -> Text {
  named = with_distinct_names(study.diagram)
  var writer = csv.Writer.for_people(',')
  accuracies = named.flows.map((_, flow) => named.accuracy_of(flow))
  has_accuracies = named.has_accuracies()
  writer.write_row(if has_accuracies { table_headings + ["Accuracy"] } else { table_headings })
  for flow, finding in study.findings {
    writer.write_cell(named.place(finding.route.from).name)
    writer.write_cell(named.place(finding.route.to).name)
    for units in amount_cells(finding) {
      writer.write_cell(units.map(it => units_text(it).replace(",", "")) else "")
    }

    writer.write_cell(finding.status.label)
    if has_accuracies { writer.write_cell(accuracy_text(accuracies[flow])) }
    writer.end_row()
  }

  writer.take_text()
}

// A sheet knows a place only by its name, so a second Pump is written as "Pump (2)".
fn with_distinct_names(take diagram: Diagram) -> Diagram {
  var taken = Set<Text>(), repeats = List<PlaceId>()
  for id, place in diagram.places {
    key = name_key(place.name)
    if key.is_empty() or not taken.add(key) { repeats.push(id) }
  }

  for id in repeats {
    name = diagram.place(id).name
    var number = 2
    while not taken.add(name_key("{name} ({number})")) { number += 1 }
    diagram.rename(id, "{name} ({number})")
  }

  diagram
}

fn amount_cells(finding: Finding) -> List<Int?> {
  range = finding.figure.shown_range()
  (least, most) = (range?.least.units, range?.most?.units)
  match finding.figure {
    :typed(units) => [units, none, none, none]
    :deduced(units, _) => [none, units, least, most]
    :open(_) | :on_hold => [none, none, least, most]
  }
}
