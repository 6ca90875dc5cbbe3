import ../examples { Example }
import ../rules/diagram { Spot }
import ../rules/sheet { read_sheet }
import ../rules/sketch { dairy }
import ./tidy { tidy_up }

fn drawn(rows: Str, spots: [(F64, F64)]) -> Diagram {
  var diagram = read_sheet(rows)
  for i, (x, y) in spots { diagram.move(i + 1, Spot.near(x, y)) }
  diagram
}

test "a wire runs from the right of one card to the left of the next" {
  wire = wires_of(drawn("A,B", [(0.0, 0.0), (300.0, 100.0)]))[0]
  expect wire.curve.start == Point(62.0, 0.0) and wire.curve.end == Point(238.0, 100.0)
  expect wire.field_at == Point(150.0, 50.0)
}

test "a wire bends round a card that's in its way" {
  wires = wires_of(drawn("A,B\nB,C\nA,C", [(0.0, 0.0), (300.0, 0.0), (600.0, 0.0)]))
  expect wires[2].curve.at(0.5).y.abs() > card_height / 2.0
}

test "flows each way between two cards don't share a wire" {
  wires = wires_of(drawn("A,B\nB,A", [(0.0, 0.0), each((300.0, 0.0), (0.0, 200.0))]))
  expect not Area { middle: wires[0].field_at, width: 160.0, height: 68.0 }.has(wires[1].field_at)
}

test "no wire in an example passes behind a card" {
  diagram = each(Example.all).diagram()
  expect wires_of(diagram).all(wire => is_clear(wire.curve, cards_of(diagram)))
}

test "no field in an example hides another" {
  fields = wires_of(each(Example.all).diagram())
    .map(wire => Area { middle: wire.field_at, width: 70.0, height: 30.0 })
  expect fields.all(field => fields.count(other => other.overlaps(field)) == 1)
}

test "neither field sits where two wires cross" {
  wires = wires_of(drawn("A,B\nC,D", [(0.0, 0.0), (400.0, 300.0), (0.0, 300.0), (400.0, 0.0)]))
  expect wires.all(wire => (wire.field_at.y - 150.0).abs() > field_height / 2.0)
}

test "the dairy's eight arrowheads each have room on the side of its Effluent plant" {
  var diagram = read_sheet(dairy)
  tidy_up(edit diagram)
  plant = diagram.places.keys().first_where(id => diagram.place(id).name == "Effluent plant")
    else panic("it's there")
  card = card_of(diagram, plant)
  wires = wires_of(diagram)
  var tips = List<F64>()
  for flow, route in diagram.flows.keys() {
    if route.to == plant { tips.push(wires[flow].curve.end.y) }
  }

  // An arrowhead is 12 wide.
  tips.sort()
  expect tips.size == 8 and tips.all(tip => (tip - card.middle.y).abs() <= card.height / 2.0 - 6.0)
  for i in 1..tips.size { expect tips[i] - tips[i - 1] > 14.0 }
}

test "no card grows so tall that it covers another in a tidied drawing" {
  var rows = ""
  for well in 0..20 { rows += "Well {well},North\nWell {well},South\n" }
  var diagram = read_sheet(rows)
  tidy_up(edit diagram)
  cards = cards_of(diagram)
  expect cards.all(card => cards.count(other => other.overlaps(card)) == 1)
}
