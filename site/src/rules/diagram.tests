import ./sketch { Meters, Sketch }

const supply = Route { from: 1, to: 2 }
const waste = Route { from: 2, to: 3 }

fn well_tank_and_drain() -> Diagram {
  var diagram = Diagram()
  _ = diagram.add_place(Place { kind: :source, name: "Well" })
  _ = diagram.add_place(Place { kind: :junction, name: "Tank" })
  _ = diagram.add_place(Place { kind: :destination, name: "Drain" })
  diagram.join(supply)
  diagram.join(waste)
  diagram.type_amount(supply, some(12.5))
  diagram
}

test "a flow that makes no sense is refused" {
  var diagram = well_tank_and_drain()
  expect diagram.join(Route { from: 2, to: 1 }) fails Refusal.into_source
  expect diagram.join(Route { from: 3, to: 2 }) fails Refusal.out_of_destination
  expect diagram.join(Route { from: 2, to: 2 }) fails Refusal.to_itself
  expect diagram.join(Route { from: 2, to: 9 }) fails Refusal.no_such_place
  expect diagram.join(supply) fails Refusal.already_joined
  expect diagram == well_tank_and_drain()
}

test "a place only takes a kind that suits its flows" {
  var diagram = well_tank_and_drain()
  expect diagram.set_kind(2, :source) fails Refusal.into_source
  expect diagram.set_kind(2, :destination) fails Refusal.out_of_destination
  diagram.set_kind(3, :junction)
  expect diagram.place(3).kind == :junction
}

test "a place's flows go with it, and don't come back when its id is reused" {
  var diagram = well_tank_and_drain()
  diagram.remove_place(1)
  expect diagram.add_place(Place { kind: :source, name: "Rain" }) == 1
  expect diagram.flows.keys() == [waste]
}

test "a full diagram takes no more" {
  var diagram = Diagram()
  for _ in 0..max_places {
    _ = diagram.add_place(Place { kind: :junction, name: "Tank" })
  }

  expect diagram.add_place(Place { kind: :source, name: "Rain" }) fails Refusal.too_many_places
  for from in 1..=3 {
    for to in 11..=110 { diagram.join(Route { from, to }) }
  }

  expect diagram.join(supply) fails Refusal.too_many_flows
}

test "a saved diagram reads back, unless it breaks a rule" {
  saved = json.encode(well_tank_and_drain())
  expect json.try_decode<Diagram>(saved) == well_tank_and_drain()
  expect json.try_decode<Diagram>(saved.replace(`"to":3`, `"to":4`)) is none
  expect json.try_decode<Diagram>(saved.replace("junction", "source")) is none
  expect json.try_decode<Diagram>(saved.replace("12.5", "-12.5")) is none
  expect json.try_decode<Diagram>(saved.replace("12.5", "12.50001")) is none
  expect json.try_decode<Diagram>(saved.replace(`"from":2,"to":3`, `"from":1,"to":2`)) is none
  expect json.try_decode<Diagram>(`{}`) is none
}

test "any saved diagram reads back, with its flows in order" (sketch: Sketch, meters: Meters) {
  original = sketch.diagram_with(meters)
  opened = json.decode<Diagram>(json.encode(original))
  expect opened == original and opened.flows.keys() == original.flows.keys()
}

test "a diagram that was saved before there were accuracies opens with none" {
  well = `[1,{"kind":"source","name":"Well","spot":{"x":0,"y":0}}]`
  drain = `[2,{"kind":"destination","name":"Drain","spot":{"x":0,"y":0}}]`
  flow = `[{"from":1,"to":2},{"typed":12.5000,"is_hard_to_measure":false}]`
  opened = json.decode<Diagram>(
    `{"title":"","unit":"","places":[` + "{well},{drain}" + `],"flows":[` + flow + "]}"
  )
  expect opened.accuracy == 0
    and opened.flows.values() == [Flow { typed: some(12.5), accuracy: none }]
}

test "a saved accuracy is refused if it couldn't have been typed" {
  var diagram = well_tank_and_drain()
  diagram.accuracy = 7.25
  diagram.set_own_accuracy(waste, some(8.25))
  damaged = json.encode(diagram).replace(each("7.25", "8.25"), each("-1", "100.01", "0.125"))
  expect json.try_decode<Diagram>(damaged) is none
}
