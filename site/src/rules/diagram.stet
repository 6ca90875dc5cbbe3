// What the analyst has drawn and typed. Nothing that's deduced is ever stored here.
import json { Json }
import ./accuracy { Accuracy }
import ./amount { Amount }
import ./direction { isolated }

part merging

// These limits keep the page quick, since it solves the whole diagram after each change.
pub const max_places = 150
pub const max_flows = 300

const farthest = 1_000_000

pub table Kind | label: Str {
  source       | "Source"
  junction     | "Junction"
  destination  | "Destination"
}

pub type PlaceId = Int where 1 <= it <= max_places
pub type Coordinate = Int where -farthest <= it <= farthest

pub data Spot { x: Coordinate = 0, y: Coordinate = 0 }
pub data Place { kind: Kind, name: Text, spot: Spot = Spot {} }
pub data Route { from: PlaceId, to: PlaceId }

// A flow with no accuracy of its own has the diagram's.
pub data Flow {
  typed: Amount? = none,
  is_hard_to_measure: Bool = false,
  accuracy: Accuracy? = none,
}

pub table Refusal    | message: Str {
  no_such_place      | "That place is no longer in the diagram."
  to_itself          | "A flow has to join two different places."
  into_source        | "Nothing flows into a source."
  out_of_destination | "Nothing flows out of a destination."
  already_joined     | "Those two are already joined."
  too_many_places    | "A diagram can have up to 150 places."
  too_many_flows     | "A diagram can have up to 300 flows."
}

pub type Diagram {
  pub title: Text = "",
  pub unit: Text = "",
  pub accuracy: Accuracy = 0,
  pub readonly places: Map<PlaceId, Place>,
  pub readonly flows: Map<Route, Flow>,
}
  // Every flow joins two different places, and never enters a source or leaves a destination.
  claim every route, _ in @flows {
    route.from != route.to
      and @places.get(route.from) is some(from)
      and from.kind != :destination
      and @places.get(route.to) is some(to)
      and to.kind != :source
  }
  claim @flows.size <= max_flows
  // Only typing changes an amount. Any other method leaves each flow with the one that it had, and
  // a new flow blank. A merge changes flows' routes, so it has its own claims to that effect.
  claim every method except [type_amount, merge] {
    every route, flow in @flows { flow.typed == (old @flows).get(route)?.typed }
  }

pub Diagram is Json

pub fn Diagram.new() -> Diagram { Diagram { places: Map(), flows: Map() } }

pub fn Spot.near(x: F64, y: F64) -> Spot {
  Spot {
    x: x.round().to_int_clamped(-farthest, farthest),
    y: y.round().to_int_clamped(-farthest, farthest),
  }
}

pub fn Route.touches(self, id: PlaceId) -> Bool {
  claim result == [@from, @to].has(id)

  @from == id or @to == id
}

pub fn Diagram.place(self, id: PlaceId) -> read Place {
  @places.get(id) else panic("no place has this id")
}

pub spec fn Diagram.kind_of(self, id: PlaceId) -> Kind? { @places.get(id)?.kind }

// Every arrow between two names is written here. It's for showing, and not for a file.
pub fn Diagram.label(self, route: Route) -> Text {
  "{isolated(@place(route.from).name)} → {isolated(@place(route.to).name)}"
}

pub fn Diagram.accuracy_of(self, flow: Flow) -> Accuracy { flow.accuracy else @accuracy }

// Whether any flow's accuracy, its own or the diagram's, is above zero.
pub fn Diagram.has_accuracies(self) -> Bool { @flows.any((_, flow) => @accuracy_of(flow) > 0) }

pub fn Diagram.longest_name(self, kind: Kind) -> Int {
  @places.values().filter(place => place.kind == kind).map(place => place.name.char_count()).max()
    else 0
}

pub fn Diagram.unused_name(self, kind: Kind) -> Text {
  var number = 1
  while @places.any((_, place) => place.name == "{kind.label} {number}") { number += 1 }
  "{kind.label} {number}"
}

pub fn Diagram.add_place(edit self, take place: Place) -> PlaceId {
  claim fails == every id in 1..=max_places { (old @places).has(id) }
  claim if fails { identical(self, old self) }
  claim if succeeds {
    not (old @places).has(result) and @places.get(result) == old place
  }

  claim if succeeds {
    every other: PlaceId {
      other == result or @places.get(other) == (old @places).get(other)
    }
  }

  claim identical(@flows, old @flows)

  for id in 1..=max_places {
    if @places.has(id) { continue }
    @places[id] = place
    return id
  }

  fail Refusal.too_many_places
}

pub fn Diagram.rename(edit self, id: PlaceId, name: Str) {
  claim identical(@flows, old @flows)
  claim every other: PlaceId { @kind_of(other) == old @kind_of(other) }

  if edit @places.get(id) is some(place) { place.name = name }
}

pub fn Diagram.move(edit self, id: PlaceId, spot: Spot) {
  claim identical(@flows, old @flows)
  claim every other: PlaceId { @kind_of(other) == old @kind_of(other) }

  if edit @places.get(id) is some(place) { place.spot = spot }
}

pub fn Diagram.nudge(edit self, id: PlaceId, dx: F64, dy: F64) {
  claim identical(@flows, old @flows)
  claim every other: PlaceId { @kind_of(other) == old @kind_of(other) }

  spot = @places.get(id)?.spot else return
  @move(id, Spot.near(F64(spot.x) + dx, F64(spot.y) + dy))
}

pub fn Diagram.set_kind(edit self, id: PlaceId, kind: Kind) {
  claim identical(@flows, old @flows)
  claim if fails { identical(self, old self) }
  claim if succeeds {
    @places.get(id) == (old @places).get(id).map(place => Place { ..place, kind })
  }

  claim every other: PlaceId {
    other == id or @places.get(other) == (old @places).get(other)
  }

  if kind == :source and @flows.any((route, _) => route.to == id) { fail Refusal.into_source }
  if kind == :destination and @flows.any((route, _) => route.from == id) {
    fail Refusal.out_of_destination
  }

  if edit @places.get(id) is some(place) { place.kind = kind }
}

pub fn Diagram.remove_place(edit self, id: PlaceId) {
  claim every route: Route {
    @flows.get(route)
      == if route.from == id or route.to == id { none } else { (old @flows).get(route) }
  }

  claim every other: PlaceId {
    @places.get(other) == if other == id { none } else { (old @places).get(other) }
  }

  @flows.retain((route, _) => not route.touches(id))
  @places.retain((other, _) => other != id)
}

pub fn Diagram.refusal_to_join(self, route: Route) -> Refusal? {
  from = @places.get(route.from) else return some(:no_such_place)
  to = @places.get(route.to) else return some(:no_such_place)
  if route.from == route.to { return some(:to_itself) }
  if from.kind == :destination { return some(:out_of_destination) }
  if to.kind == :source { return some(:into_source) }
  if @flows.has(route) { return some(:already_joined) }
  if @flows.size >= max_flows { return some(:too_many_flows) }
  none
}

pub fn Diagram.can_join(self, from: PlaceId, to: PlaceId) -> Bool {
  @refusal_to_join(Route { from, to }) is none
}

pub fn Diagram.join(edit self, route: Route) {
  claim succeeds
    == (route.from != route.to
      and old @kind_of(route.from) is some(:source | :junction)
      and old @kind_of(route.to) is some(:junction | :destination)
      and not (old @flows).has(route)
      and old @flows.size < max_flows)
  claim if fails { identical(self, old self) }
  claim if succeeds {
    @flows.get(route) == Flow { typed: none, is_hard_to_measure: false, accuracy: none }
  }

  claim if succeeds { @flows.keys() == (old @flows).keys() + [route] }

  claim every other: Route {
    other == route or @flows.get(other) == (old @flows).get(other)
  }

  claim identical(@places, old @places)

  if @refusal_to_join(route) is some(refusal) { fail refusal }
  @flows[route] = Flow {}
}

pub fn Diagram.remove_flow(edit self, route: Route) {
  claim not @flows.has(route)
  claim every other: Route {
    other == route or @flows.get(other) == (old @flows).get(other)
  }

  claim identical(@places, old @places)

  @flows.retain((other, _) => other != route)
}

// This is the only function that's given an amount to write.
pub fn Diagram.type_amount(edit self, route: Route, amount: Amount?) {
  claim every other, flow in old @flows {
    @flows.get(other) == if other == route { Flow { ..flow, typed: amount } } else { flow }
  }

  claim @flows.keys() == (old @flows).keys() and identical(@places, old @places)

  if edit @flows.get(route) is some(flow) { flow.typed = amount }
}

pub fn Diagram.set_own_accuracy(edit self, route: Route, accuracy: Accuracy?) {
  claim every other, flow in old @flows {
    @flows.get(other) == if other == route { Flow { ..flow, accuracy } } else { flow }
  }

  claim @flows.keys() == (old @flows).keys() and identical(@places, old @places)
  claim @accuracy == old @accuracy

  if edit @flows.get(route) is some(flow) { flow.accuracy = accuracy }
}

pub fn Diagram.set_hard_to_measure(edit self, route: Route, is_hard: Bool) {
  claim every other, flow in old @flows {
    @flows.get(other)
      == if other == route { Flow { ..flow, is_hard_to_measure: is_hard } } else { flow }
  }

  claim @flows.keys() == (old @flows).keys() and identical(@places, old @places)

  if edit @flows.get(route) is some(flow) { flow.is_hard_to_measure = is_hard }
}
