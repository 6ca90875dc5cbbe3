import json
import ./sheet { read_sheet }
import ./sketch { Meters, Sketch }

fn id_of(diagram: Diagram, name: Str) -> PlaceId {
  diagram.places.keys().first_where(id => diagram.place(id).name == name)
    else panic("the test names a place")
}

fn merged(take diagram: Diagram, gone: Str, kept: Str) -> Diagram {
  diagram.merge(id_of(diagram, gone), id_of(diagram, kept))
  diagram
}

fn rows(diagram: Diagram) -> List<(Text, Flow)> {
  diagram.flows.map((route, flow) => (diagram.label(route), flow))
}

test "blank repeats have the row, accuracy and mark of the chosen place's own" {
  var diagram = read_sheet(
    "From,To,Amount,Accuracy\nWell,Tanks,,1%\nRain,Pond,,\nWell,Tank,,\nTank,Hall,,2%\nPond,Hall,,\nTanks,Hall,,3%"
  )
  diagram.set_hard_to_measure(diagram.flows.key_at(0), true)
  diagram.set_hard_to_measure(diagram.flows.key_at(3), true)
  expect rows(merged(diagram, "Tanks", "Tank")) == [
    ("Rain → Pond", Flow {}),
    ("Well → Tank", Flow {}),
    ("Tank → Hall", Flow { accuracy: some(2), is_hard_to_measure: true }),
    ("Pond → Hall", Flow {}),
  ]
}

test "repeats are refused if either is typed, even if they're equal or one is zero" {
  (first, own) = each(("30", "70"), ("70", "70"), ("0", "70"), ("7", ""), ("", "7"), ("0", ""))
  var diagram = read_sheet("Bore,Pond,1\nWell,Tank,{own}\nBore,Tank,{first}")
  before = json.encode(diagram)
  expect diagram.merge(1, 3) fails MergeRefusal.typed_repeat(
    Route { from: 1, to: 4 },
    Route { from: 3, to: 4 },
  )
  expect json.encode(diagram) == before
}

test "flows that run opposite ways aren't repeats" {
  expect rows(merged(read_sheet("Tank,Hall,5\nHall,Tanks,3"), "Tanks", "Tank"))
    == [("Tank → Hall", Flow { typed: some(5) }), ("Hall → Tank", Flow { typed: some(3) })]
}

test "the flows between the two go, typed or not" {
  diagram = read_sheet("Tank,Tanks,5\nTanks,Tank,{each("", "3")}\nWell,Tanks,2")
  expect rows(merged(diagram, "Tanks", "Tank")) == [("Well → Tank", Flow { typed: some(2) })]
}

test "a place can't be merged with itself, or with one that's gone" {
  var diagram = read_sheet("Well,Tank")
  expect diagram.merge(1, 1) fails MergeRefusal.into_itself
  expect diagram.merge(1, 3) fails MergeRefusal.no_such_place
  expect diagram.merge(3, 1) fails MergeRefusal.no_such_place
  expect diagram == read_sheet("Well,Tank")
}

// Makes the merge by hand, as README.md words it under "Merging two places". It's none if a typed
// flow would be joined to another.
fn redrawn(take diagram: Diagram, gone: PlaceId, kept: PlaceId) -> Diagram? {
  before = diagram.flows.map((route, flow) => (route, flow))
  is_alike = diagram.place(gone).kind == diagram.place(kept).kind
  diagram.remove_place(gone)
  own_routes = diagram.flows.keys()
  for route in own_routes { diagram.remove_flow(route) }
  if not is_alike { diagram.set_kind(kept, :junction) }

  var pipes = Map<Route, List<Flow>>()
  for (was, flow) in before {
    [from, to] = [was.from, was.to].map(id => if id == gone { kept } else { id }) else panic("two")
    if from == to { continue }
    route = Route { from, to }
    pipes.get_or_insert(route, []).push(flow)
    if route != was and own_routes.has(route) { continue }
    diagram.join(route)
    diagram.type_amount(route, flow.typed)
    diagram.set_own_accuracy(route, flow.accuracy)
    diagram.set_hard_to_measure(route, flow.is_hard_to_measure)
  }

  if pipes.any((_, joined) => joined.size > 1 and joined.any(it => it.typed is not none)) {
    return none
  }

  diagram
}

test "any merge gives what redrawing and retyping would" (
  sketch: Sketch,
  meters: Meters,
  marks: List<Bool>,
) {
  var diagram = sketch.diagram_with(meters)
  for i, route in diagram.flows.keys() { diagram.set_hard_to_measure(route, marks.get(i) == true) }
  for gone in 1..=6 {
    for kept in 1..=6 {
      if gone == kept { continue }
      var after = copy diagram
      if redrawn(diagram, gone, kept) is some(wanted) {
        after.merge(gone, kept)
        expect json.encode(after) == json.encode(wanted)
      } else {
        expect after.merge(gone, kept) fails MergeRefusal.typed_repeat(_, _)
        expect json.encode(after) == json.encode(diagram)
      }
    }
  }
}
