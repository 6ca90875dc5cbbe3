import ./sketch { Sketch }

const supply = Route { from: 1, to: 2 }
const waste = Route { from: 2, to: 3 }

fn well_tank_and_drain() -> Diagram {
  var diagram = Diagram()
  _ = diagram.add_place(Place { kind: :source, name: "Well" })
  _ = diagram.add_place(Place { kind: :junction, name: "Tank" })
  _ = diagram.add_place(Place { kind: :destination, name: "Drain" })
  diagram.join(supply)
  diagram.join(waste)
  diagram.type_amount(supply, some(12.5))
  diagram
}

test "a flow that makes no sense is refused" {
  var diagram = well_tank_and_drain()
  expect diagram.join(Route { from: 2, to: 1 }) fails Refusal.into_source
  expect diagram.join(Route { from: 3, to: 2 }) fails Refusal.out_of_destination
  expect diagram.join(Route { from: 2, to: 2 }) fails Refusal.to_itself
  expect diagram.join(Route { from: 2, to: 9 }) fails Refusal.no_such_place
  expect diagram.join(supply) fails Refusal.already_joined
  expect diagram == well_tank_and_drain()
}

test "a place only takes a kind that suits its flows" {
  var diagram = well_tank_and_drain()
  expect diagram.set_kind(2, :source) fails Refusal.into_source
  expect diagram.set_kind(2, :destination) fails Refusal.out_of_destination
  diagram.set_kind(3, :junction)
  expect diagram.place(3).kind == :junction
}

test "a place's flows go with it, and don't come back when its id is reused" {
  var diagram = well_tank_and_drain()
  diagram.remove_place(1)
  expect diagram.add_place(Place { kind: :source, name: "Rain" }) == 1
  expect diagram.flows.keys() == [waste]
}

test "a full diagram takes no more" {
  var diagram = Diagram()
  for _ in 0..max_places {
    _ = diagram.add_place(Place { kind: :junction, name: "Tank" })
  }

  expect diagram.add_place(Place { kind: :source, name: "Rain" }) fails Refusal.too_many_places
  for from in 1..=3 {
    for to in 11..=110 { diagram.join(Route { from, to }) }
  }

  expect diagram.join(supply) fails Refusal.too_many_flows
}

test "a saved diagram reads back, unless it breaks a rule" {
  saved = json.encode(well_tank_and_drain())
  expect json.try_decode<Diagram>(saved) == well_tank_and_drain()
  expect json.try_decode<Diagram>(saved.replace(`"to":3`, `"to":4`)) is none
  expect json.try_decode<Diagram>(saved.replace("junction", "source")) is none
  expect json.try_decode<Diagram>(saved.replace("12.5", "-12.5")) is none
  expect json.try_decode<Diagram>(saved.replace("12.5", "12.50001")) is none
  expect json.try_decode<Diagram>(saved.replace(`"from":2,"to":3`, `"from":1,"to":2`)) is none
  expect json.try_decode<Diagram>(`{}`) is none
}

test "any saved diagram reads back, with its flows in order" (sketch: Sketch) {
  original = sketch.diagram()
  opened = json.decode<Diagram>(json.encode(original))
  expect opened == original and opened.flows.keys() == original.flows.keys()
}
