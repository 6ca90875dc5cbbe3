// What the analyst has drawn and typed. Nothing that's deduced is ever stored here.
import json { Json }
import ./accuracy { Accuracy }
import ./amount { Amount }
import ./direction { isolated }

// These limits keep the page quick, since it solves the whole diagram after each change.
pub const max_places = 150
pub const max_flows = 300

const farthest = 1_000_000

pub table Kind | label: Str {
  source       | "Source"
  junction     | "Junction"
  destination  | "Destination"
}

pub type PlaceId = Int where 1 <= it <= max_places
pub type Coordinate = Int where -farthest <= it <= farthest

pub data Spot { x: Coordinate = 0, y: Coordinate = 0 }
pub data Place { kind: Kind, name: Text, spot: Spot = Spot {} }
pub data Route { from: PlaceId, to: PlaceId }

// A flow with no accuracy of its own has the diagram's.
pub data Flow {
  typed: Amount? = none,
  is_hard_to_measure: Bool = false,
  accuracy: Accuracy? = none,
}

pub table Refusal    | message: Str {
  no_such_place      | "That place is no longer in the diagram."
  to_itself          | "A flow has to join two different places."
  into_source        | "Nothing flows into a source."
  out_of_destination | "Nothing flows out of a destination."
  already_joined     | "Those two are already joined."
  too_many_places    | "A diagram can have up to 150 places."
  too_many_flows     | "A diagram can have up to 300 flows."
}

// `typed_repeat` has the two flows that would become one: the departing place's, and the other's
// own.
pub type MergeRefusal = no_such_place | into_itself | typed_repeat(Route, Route)

pub type Diagram {
  pub title: Text = "",
  pub unit: Text = "",
  pub accuracy: Accuracy = 0,
  pub readonly places: Map<PlaceId, Place>,
  pub readonly flows: Map<Route, Flow>,
}
  // Every flow joins two different places, and never enters a source or leaves a destination.
  claim every route, _ in @flows {
    route.from != route.to
      and @places.get(route.from) is some(from)
      and from.kind != :destination
      and @places.get(route.to) is some(to)
      and to.kind != :source
  }
  claim @flows.size <= max_flows
  // Only typing changes an amount. Any other method leaves each flow with the one that it had, and
  // a new flow blank. A merge changes flows' routes, so it has its own claims to that effect.
  claim every method except [type_amount, merge] {
    every route, flow in @flows { flow.typed == (old @flows).get(route)?.typed }
  }

pub Diagram is Json

pub fn Diagram.new() -> Diagram { Diagram { places: Map(), flows: Map() } }

pub fn Spot.near(x: F64, y: F64) -> Spot {
  Spot {
    x: x.round().to_int_clamped(-farthest, farthest),
    y: y.round().to_int_clamped(-farthest, farthest),
  }
}

pub fn Route.touches(self, id: PlaceId) -> Bool {
  claim result == [@from, @to].has(id)

  @from == id or @to == id
}

pub fn Route.replacing(self, end: PlaceId, by: PlaceId) -> Route {
  Route { from: if @from == end { by } else { @from }, to: if @to == end { by } else { @to } }
}

pub fn Diagram.place(self, id: PlaceId) -> read Place {
  @places.get(id) else panic("no place has this id")
}

pub spec fn Diagram.kind_of(self, id: PlaceId) -> Kind? { @places.get(id)?.kind }

// Every arrow between two names is written here. It's for showing, and not for a file.
pub fn Diagram.label(self, route: Route) -> Text {
  "{isolated(@place(route.from).name)} → {isolated(@place(route.to).name)}"
}

pub fn Diagram.accuracy_of(self, flow: Flow) -> Accuracy { flow.accuracy else @accuracy }

// Whether any flow's accuracy, its own or the diagram's, is above zero.
pub fn Diagram.has_accuracies(self) -> Bool { @flows.any((_, flow) => @accuracy_of(flow) > 0) }

pub fn Diagram.longest_name(self, kind: Kind) -> Int {
  @places.values().filter(place => place.kind == kind).map(place => place.name.char_count()).max()
    else 0
}

pub fn Diagram.unused_name(self, kind: Kind) -> Text {
  var number = 1
  while @places.any((_, place) => place.name == "{kind.label} {number}") { number += 1 }
  "{kind.label} {number}"
}

pub fn Diagram.add_place(edit self, take place: Place) -> PlaceId {
  claim fails == every id in 1..=max_places { (old @places).has(id) }
  claim if fails { identical(self, old self) }
  claim if succeeds {
    not (old @places).has(result) and @places.get(result) == old place
  }

  claim if succeeds {
    every other: PlaceId {
      other == result or @places.get(other) == (old @places).get(other)
    }
  }

  claim identical(@flows, old @flows)

  for id in 1..=max_places {
    if @places.has(id) { continue }
    @places[id] = place
    return id
  }

  fail Refusal.too_many_places
}

pub fn Diagram.rename(edit self, id: PlaceId, name: Str) {
  claim identical(@flows, old @flows)
  claim every other: PlaceId { @kind_of(other) == old @kind_of(other) }

  if edit @places.get(id) is some(place) { place.name = name }
}

pub fn Diagram.move(edit self, id: PlaceId, spot: Spot) {
  claim identical(@flows, old @flows)
  claim every other: PlaceId { @kind_of(other) == old @kind_of(other) }

  if edit @places.get(id) is some(place) { place.spot = spot }
}

pub fn Diagram.nudge(edit self, id: PlaceId, dx: F64, dy: F64) {
  claim identical(@flows, old @flows)
  claim every other: PlaceId { @kind_of(other) == old @kind_of(other) }

  spot = @places.get(id)?.spot else return
  @move(id, Spot.near(F64(spot.x) + dx, F64(spot.y) + dy))
}

pub fn Diagram.set_kind(edit self, id: PlaceId, kind: Kind) {
  claim identical(@flows, old @flows)
  claim if fails { identical(self, old self) }
  claim if succeeds {
    @places.get(id) == (old @places).get(id).map(place => Place { ..place, kind })
  }

  claim every other: PlaceId {
    other == id or @places.get(other) == (old @places).get(other)
  }

  if kind == :source and @flows.any((route, _) => route.to == id) { fail Refusal.into_source }
  if kind == :destination and @flows.any((route, _) => route.from == id) {
    fail Refusal.out_of_destination
  }

  if edit @places.get(id) is some(place) { place.kind = kind }
}

pub fn Diagram.remove_place(edit self, id: PlaceId) {
  claim every route: Route {
    @flows.get(route)
      == if route.from == id or route.to == id { none } else { (old @flows).get(route) }
  }

  claim every other: PlaceId {
    @places.get(other) == if other == id { none } else { (old @places).get(other) }
  }

  @flows.retain((route, _) => not route.touches(id))
  @places.retain((other, _) => other != id)
}

// Where a flow runs once two places are one.
spec fn rerouted(route: Route, gone: PlaceId, kept: PlaceId) -> Route {
  if route.from == gone {
    Route { from: kept, to: route.to }
  } else if route.to == gone {
    Route { from: route.from, to: kept }
  } else {
    route
  }
}

spec fn is_between(route: Route, a: PlaceId, b: PlaceId) -> Bool {
  route == Route { from: a, to: b } or route == Route { from: b, to: a }
}

// Whether a flow of the place that's `gone` would repeat one of the other's own.
spec fn repeats(flows: Map<Route, Flow>, route: Route, gone: PlaceId, kept: PlaceId) -> Bool {
  route.touches(gone) and flows.has(rerouted(route, gone, kept))
}

spec fn keeps_its_row(flows: Map<Route, Flow>, route: Route, gone: PlaceId, kept: PlaceId) -> Bool {
  not is_between(route, gone, kept) and not repeats(flows, route, gone, kept)
}

// What a merge makes of the two places' flows to a third, or of their flows from it.
spec fn combined(taken_over: Flow?, own: Flow?) -> Flow? {
  if own is none { taken_over } else { own }
}

// The place that's `kept` takes over the flows of the one that's `gone`.
pub fn Diagram.merge(edit self, gone: PlaceId, kept: PlaceId) {
  spec before = old @flows
  spec has_typed_repeats = any route, flow in before {
    repeats(before, route, gone, kept)
      and (flow.typed is not none or before.get(rerouted(route, gone, kept))?.typed is not none)
  }

  claim succeeds
    == ((old @places).has(gone)
      and (old @places).has(kept)
      and gone != kept
      and not has_typed_repeats)
  claim if fails { identical(self, old self) }
  claim @title == old @title and @unit == old @unit and @accuracy == old @accuracy

  // No other place changes, and no flow that touches neither of the two.
  claim every other: PlaceId {
    other == gone or other == kept or @places.get(other) == (old @places).get(other)
  }

  claim every route: Route {
    route.touches(gone) or route.touches(kept) or @flows.get(route) == before.get(route)
  }

  claim if succeeds {
    not @places.has(gone)
      and (old @places).get(kept) is some(place)
      and @places.get(kept)
        == if old @kind_of(gone) == place.kind { place } else { Place { ..place, kind: :junction } }
  }

  claim if succeeds {
    every other: PlaceId {
      other == gone
        or other == kept
        or (@flows.get(Route { from: kept, to: other }) == combined(
          before.get(Route { from: gone, to: other }),
          before.get(Route { from: kept, to: other }),
        )
          and @flows.get(Route { from: other, to: kept }) == combined(
            before.get(Route { from: other, to: gone }),
            before.get(Route { from: other, to: kept }),
          ))
    }
  }

  claim if succeeds {
    @flows.keys() == before.keys()
      .filter(route => keeps_its_row(before, route, gone, kept))
      .map(route => rerouted(route, gone, kept))
  }

  // No reading is altered or lost, unless its flow ran between the two places.
  claim if succeeds {
    every route, flow in before {
      flow.typed is none
        or is_between(route, gone, kept)
        or @flows.get(rerouted(route, gone, kept))?.typed == flow.typed
    }
  }

  // A reading that's left stands for the same one pipe as before, with the same accuracy.
  claim if succeeds {
    every route, flow in before {
      now = rerouted(route, gone, kept)
      flow.typed is none
        or is_between(route, gone, kept)
        or (@flows.get(now) == flow
          and every other, _ in before { other == route or rerouted(other, gone, kept) != now })
    }
  }

  gone_kind = @places.get(gone)?.kind else fail MergeRefusal.no_such_place
  if not @places.has(kept) { fail MergeRefusal.no_such_place }
  if gone == kept { fail MergeRefusal.into_itself }

  var flows = Map<Route, Flow>()
  spec routes = before.keys()
  for done, route in @flows.keys() {
    invariant flows.keys()
      == routes[..done]
        .filter(it => keeps_its_row(before, it, gone, kept))
        .map(it => rerouted(it, gone, kept))
    invariant every now, flow in flows {
      was = if before.has(now) { now } else { rerouted(now, kept, gone) }
      routes[..done].has(was)
        and now.from != now.to
        and not now.touches(gone)
        and flow == combined(before.get(rerouted(now, kept, gone)), before.get(now))
    }

    invariant every was in routes[..done] {
      not keeps_its_row(before, was, gone, kept) or flows.has(rerouted(was, gone, kept))
    }

    flow = @flows[route]
    if route.touches(gone) and route.touches(kept) { continue }
    moved = route.replacing(gone, kept)
    if route.touches(gone) and @flows.get(moved) is some(own) {
      // A reading is of one pipe, and would come to stand for both.
      if flow.typed is not none or own.typed is not none {
        fail MergeRefusal.typed_repeat(route, moved)
      }

      continue
    }

    flows[moved] = flow
  }

  @flows = flows
  @places.retain((id, _) => id != gone)
  if @places[kept].kind != gone_kind { @places[kept].kind = :junction }
}

pub fn Diagram.refusal_to_join(self, route: Route) -> Refusal? {
  from = @places.get(route.from) else return some(:no_such_place)
  to = @places.get(route.to) else return some(:no_such_place)
  if route.from == route.to { return some(:to_itself) }
  if from.kind == :destination { return some(:out_of_destination) }
  if to.kind == :source { return some(:into_source) }
  if @flows.has(route) { return some(:already_joined) }
  if @flows.size >= max_flows { return some(:too_many_flows) }
  none
}

pub fn Diagram.can_join(self, from: PlaceId, to: PlaceId) -> Bool {
  @refusal_to_join(Route { from, to }) is none
}

pub fn Diagram.join(edit self, route: Route) {
  claim succeeds
    == (route.from != route.to
      and old @kind_of(route.from) is some(:source | :junction)
      and old @kind_of(route.to) is some(:junction | :destination)
      and not (old @flows).has(route)
      and old @flows.size < max_flows)
  claim if fails { identical(self, old self) }
  claim if succeeds {
    @flows.get(route) == Flow { typed: none, is_hard_to_measure: false, accuracy: none }
  }

  claim if succeeds { @flows.keys() == (old @flows).keys() + [route] }

  claim every other: Route {
    other == route or @flows.get(other) == (old @flows).get(other)
  }

  claim identical(@places, old @places)

  if @refusal_to_join(route) is some(refusal) { fail refusal }
  @flows[route] = Flow {}
}

pub fn Diagram.remove_flow(edit self, route: Route) {
  claim not @flows.has(route)
  claim every other: Route {
    other == route or @flows.get(other) == (old @flows).get(other)
  }

  claim identical(@places, old @places)

  @flows.retain((other, _) => other != route)
}

// This is the only function that's given an amount to write.
pub fn Diagram.type_amount(edit self, route: Route, amount: Amount?) {
  claim every other, flow in old @flows {
    @flows.get(other) == if other == route { Flow { ..flow, typed: amount } } else { flow }
  }

  claim @flows.keys() == (old @flows).keys() and identical(@places, old @places)

  if edit @flows.get(route) is some(flow) { flow.typed = amount }
}

pub fn Diagram.set_own_accuracy(edit self, route: Route, accuracy: Accuracy?) {
  claim every other, flow in old @flows {
    @flows.get(other) == if other == route { Flow { ..flow, accuracy } } else { flow }
  }

  claim @flows.keys() == (old @flows).keys() and identical(@places, old @places)
  claim @accuracy == old @accuracy

  if edit @flows.get(route) is some(flow) { flow.accuracy = accuracy }
}

pub fn Diagram.set_hard_to_measure(edit self, route: Route, is_hard: Bool) {
  claim every other, flow in old @flows {
    @flows.get(other)
      == if other == route { Flow { ..flow, is_hard_to_measure: is_hard } } else { flow }
  }

  claim @flows.keys() == (old @flows).keys() and identical(@places, old @places)

  if edit @flows.get(route) is some(flow) { flow.is_hard_to_measure = is_hard }
}
