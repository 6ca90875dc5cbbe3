import json
import ./amount { Amount }
import ./diagram { Diagram, Flow, MergeRefusal, PlaceId, Route }
import ./sheet { read_sheet }
import ./sketch { Meters, Sketch }

fn id_of(diagram: Diagram, name: Str) -> PlaceId {
  diagram.places.keys().first_where(id => diagram.place(id).name == name)
    else panic("the test names a place")
}

fn merged(take diagram: Diagram, gone: Str, kept: Str) -> Diagram {
  diagram.merge(id_of(diagram, gone), id_of(diagram, kept))
  diagram
}

fn rows(diagram: Diagram) -> List<(Text, Flow)> {
  diagram.flows.map((route, flow) => (diagram.label(route), flow))
}

test "repeats have the row, accuracy and mark of the chosen place's own, and either's amount" {
  (first, own) = each(("", ""), ("7", ""), ("", "7"))
  typed: Amount? = if first == own { none } else { some(7) }
  var diagram = read_sheet(
    "From,To,Amount,Accuracy\nWell,Tanks,{first},1%\nRain,Pond,,\nWell,Tank,{own},\nTank,Hall,{own},2%\nPond,Hall,,\nTanks,Hall,{first},3%"
  )
  diagram.set_hard_to_measure(diagram.flows.key_at(0), true)
  diagram.set_hard_to_measure(diagram.flows.key_at(3), true)
  expect rows(merged(diagram, "Tanks", "Tank")) == [
    ("Rain → Pond", Flow {}),
    ("Well → Tank", Flow { typed }),
    ("Tank → Hall", Flow { typed, accuracy: some(2), is_hard_to_measure: true }),
    ("Pond → Hall", Flow {}),
  ]
}

test "two typed repeats are refused, even if they're equal or one is zero" {
  var diagram = read_sheet("Bore,Pond,1\nWell,Tank,70\nBore,Tank,{each(30, 70, 0)}")
  before = json.encode(diagram)
  expect diagram.merge(1, 3) fails MergeRefusal.both_typed(
    Route { from: 1, to: 4 },
    Route { from: 3, to: 4 },
  )
  expect json.encode(diagram) == before
}

test "flows that run opposite ways aren't repeats" {
  expect rows(merged(read_sheet("Tank,Hall,5\nHall,Tanks,3"), "Tanks", "Tank"))
    == [("Tank → Hall", Flow { typed: some(5) }), ("Hall → Tank", Flow { typed: some(3) })]
}

test "the flows between the two go, typed or not" {
  diagram = read_sheet("Tank,Tanks,5\nTanks,Tank,{each("", "3")}\nWell,Tanks,2")
  expect rows(merged(diagram, "Tanks", "Tank")) == [("Well → Tank", Flow { typed: some(2) })]
}

test "a place can't be merged with itself, or with one that's gone" {
  var diagram = read_sheet("Well,Tank")
  expect diagram.merge(1, 1) fails MergeRefusal.into_itself
  expect diagram.merge(1, 3) fails MergeRefusal.no_such_place
  expect diagram.merge(3, 1) fails MergeRefusal.no_such_place
  expect diagram == read_sheet("Well,Tank")
}

// Makes the merge by hand, as the ticket words it. It's none if a typed amount would be lost.
fn redrawn(take diagram: Diagram, gone: PlaceId, kept: PlaceId) -> Diagram? {
  before = diagram.flows.map((route, flow) => (route, flow))
  is_alike = diagram.place(gone).kind == diagram.place(kept).kind
  diagram.remove_place(gone)
  own_routes = diagram.flows.keys()
  for route in own_routes { diagram.remove_flow(route) }
  if not is_alike { diagram.set_kind(kept, :junction) }

  var readings = List<(Route, Flow)>()
  for (was, flow) in before {
    [from, to] = [was.from, was.to].map(id => if id == gone { kept } else { id }) else panic("two")
    if from == to { continue }
    route = Route { from, to }
    if flow.typed is not none { readings.push((route, flow)) }
    if route != was and own_routes.has(route) { continue }
    diagram.join(route)
    diagram.set_own_accuracy(route, flow.accuracy)
    diagram.set_hard_to_measure(route, flow.is_hard_to_measure)
  }

  for (route, flow) in readings {
    if diagram.flows[route].typed is not none { return none }
    diagram.type_amount(route, flow.typed)
  }

  diagram
}

test "any merge gives what redrawing and retyping would" (
  sketch: Sketch,
  meters: Meters,
  marks: List<Bool>,
) {
  var diagram = sketch.diagram_with(meters)
  for i, route in diagram.flows.keys() { diagram.set_hard_to_measure(route, marks.get(i) == true) }
  for gone in 1..=6 {
    for kept in 1..=6 {
      if gone == kept { continue }
      var after = copy diagram
      if redrawn(diagram, gone, kept) is some(wanted) {
        after.merge(gone, kept)
        expect json.encode(after) == json.encode(wanted)
      } else {
        expect after.merge(gone, kept) fails MergeRefusal.both_typed(_, _)
        expect json.encode(after) == json.encode(diagram)
      }
    }
  }
}
