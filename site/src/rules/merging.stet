// Merges two places that are really one.
part of diagram

// `typed_repeat` has the two flows that would become one: the departing place's, and the other's
// own.
pub type MergeRefusal = no_such_place | into_itself | typed_repeat(Route, Route)

// Where a flow runs once two places are one.
spec fn rerouted(route: Route, gone: PlaceId, kept: PlaceId) -> Route {
  if route.from == gone {
    Route { from: kept, to: route.to }
  } else if route.to == gone {
    Route { from: route.from, to: kept }
  } else {
    route
  }
}

spec fn is_between(route: Route, a: PlaceId, b: PlaceId) -> Bool {
  route == Route { from: a, to: b } or route == Route { from: b, to: a }
}

// Whether a flow of the place that's `gone` would repeat one of the other's own.
spec fn repeats(flows: Map<Route, Flow>, route: Route, gone: PlaceId, kept: PlaceId) -> Bool {
  route.touches(gone) and flows.has(rerouted(route, gone, kept))
}

spec fn keeps_its_row(flows: Map<Route, Flow>, route: Route, gone: PlaceId, kept: PlaceId) -> Bool {
  not is_between(route, gone, kept) and not repeats(flows, route, gone, kept)
}

// Which of the two places' flows to a third is left, or of their flows from it.
spec fn survivor(taken_over: Flow?, own: Flow?) -> Flow? {
  if own is none { taken_over } else { own }
}

// The place that's `kept` takes over the flows of the one that's `gone`.
pub fn Diagram.merge(edit self, gone: PlaceId, kept: PlaceId) {
  spec before = old @flows
  spec has_typed_repeats = any route, flow in before {
    repeats(before, route, gone, kept)
      and (flow.typed is not none or before.get(rerouted(route, gone, kept))?.typed is not none)
  }

  claim succeeds
    == ((old @places).has(gone)
      and (old @places).has(kept)
      and gone != kept
      and not has_typed_repeats)
  claim if fails { identical(self, old self) }
  claim @title == old @title and @unit == old @unit and @accuracy == old @accuracy

  // No other place changes, and no flow that touches neither of the two.
  claim every other: PlaceId {
    other == gone or other == kept or @places.get(other) == (old @places).get(other)
  }

  claim every route: Route {
    route.touches(gone) or route.touches(kept) or @flows.get(route) == before.get(route)
  }

  claim if succeeds {
    not @places.has(gone)
      and (old @places).get(kept) is some(place)
      and @places.get(kept)
        == if old @kind_of(gone) == place.kind { place } else { Place { ..place, kind: :junction } }
  }

  claim if succeeds {
    every other: PlaceId {
      other == gone
        or other == kept
        or (@flows.get(Route { from: kept, to: other }) == survivor(
          before.get(Route { from: gone, to: other }),
          before.get(Route { from: kept, to: other }),
        )
          and @flows.get(Route { from: other, to: kept }) == survivor(
            before.get(Route { from: other, to: gone }),
            before.get(Route { from: other, to: kept }),
          ))
    }
  }

  claim if succeeds {
    @flows.keys() == before.keys()
      .filter(route => keeps_its_row(before, route, gone, kept))
      .map(route => rerouted(route, gone, kept))
  }

  // No reading is altered or lost, unless its flow ran between the two places. It stands for the
  // same one pipe as before, with the same accuracy.
  claim if succeeds {
    every route, flow in before {
      now = rerouted(route, gone, kept)
      flow.typed is none
        or is_between(route, gone, kept)
        or (@flows.get(now) == flow
          and every other, _ in before { other == route or rerouted(other, gone, kept) != now })
    }
  }

  gone_kind = @places.get(gone)?.kind else fail MergeRefusal.no_such_place
  if not @places.has(kept) { fail MergeRefusal.no_such_place }
  if gone == kept { fail MergeRefusal.into_itself }

  var flows = Map<Route, Flow>()
  spec routes = before.keys()
  for done, route in @flows.keys() {
    invariant flows.keys()
      == routes[..done]
        .filter(it => keeps_its_row(before, it, gone, kept))
        .map(it => rerouted(it, gone, kept))
    invariant every now, flow in flows {
      was = if before.has(now) { now } else { rerouted(now, kept, gone) }
      routes[..done].has(was)
        and now.from != now.to
        and not now.touches(gone)
        and flow == survivor(before.get(rerouted(now, kept, gone)), before.get(now))
    }

    invariant every was in routes[..done] {
      not keeps_its_row(before, was, gone, kept) or flows.has(rerouted(was, gone, kept))
    }

    flow = @flows[route]
    if route.touches(gone) and route.touches(kept) { continue }
    moved = route.replacing(gone, kept)
    if route.touches(gone) and @flows.get(moved) is some(own) {
      // A reading is of one pipe, and would come to stand for both.
      if flow.typed is not none or own.typed is not none {
        fail MergeRefusal.typed_repeat(route, moved)
      }

      continue
    }

    flows[moved] = flow
  }

  @flows = flows
  @places.retain((id, _) => id != gone)
  if @places[kept].kind != gone_kind { @places[kept].kind = :junction }
}

fn Route.replacing(self, end: PlaceId, by: PlaceId) -> Route {
  Route { from: if @from == end { by } else { @from }, to: if @to == end { by } else { @to } }
}
