// Runs a wire for each flow between the cards of the drawing, wherever they've been put.
import ../rules/diagram { Diagram, PlaceId, Route }
import ./labels { Label, place_labels }
import ./shapes { Area, Curve, Point }

pub const card_width = 124.0
pub const card_height = 56.0

const field_width = 72.0
const field_height = 34.0
const least_run = 30.0
const arrow_room = 18.0

// This fits between the rows of a tidied drawing, even one that was saved before cards could grow.
const tallest_card = 170.0

pub data Wire { curve: Curve, field_at: Point }

// A card grows taller when the arrowheads that enter it need the room.
pub fn card_of(diagram: Diagram, id: PlaceId) -> Area {
  spot = diagram.place(id).spot
  arrows = diagram.flows.count((route, _) => route.to == id)
  Area {
    middle: Point(F64(spot.x), F64(spot.y)),
    width: card_width,
    height: (arrow_room * F64(arrows)).clamp(card_height, tallest_card),
  }
}

pub fn cards_of(diagram: Diagram) -> List<Area> {
  diagram.places.map((id, _) => card_of(diagram, id))
}

// The wires are in the order of the diagram's flows.
pub fn wires_of(diagram: Diagram) -> List<Wire> {
  cards = cards_of(diagram)
  routes = diagram.flows.keys()
  curves = routes.map(route => clearest(candidates(diagram, routes, route), cards))
  fields = curves.map(curve => Label {
    points: curve.label_points(),
    width: field_width,
    height: field_height,
  })

  middles = place_labels(fields, cards)
  List.filled_by(curves.size, flow => Wire { curve: curves[flow], field_at: middles[flow] })
}

// The smallest area that has every card and field in it.
pub fn extent_of(diagram: Diagram) -> Area? {
  fields = wires_of(diagram)
    .map(wire => Area { middle: wire.field_at, width: field_width, height: field_height })
  Area.around(cards_of(diagram) + fields)
}

// The shapes that a wire could take, plainest first.
fn candidates(diagram: Diagram, routes: [Route], route: Route) -> List<Curve> {
  (from, to) = (card_of(diagram, route.from), card_of(diagram, route.to))
  if from.middle.x - to.middle.x > card_width + least_run {
    return [56.0, -56.0, 170.0, -170.0, 290.0, -290.0, 410.0, -410.0].map(
      depth => loop_back(from, to, depth)
    )
  }

  if to.middle.x - from.middle.x <= card_width + least_run { return [upright(from, to)] }

  leaving = routes.filter(it => it.from == route.from).map(it => it.to)
  entering = routes.filter(it => it.to == route.to).map(it => it.from)
  level = Curve.level(
    from.middle.moved(card_width / 2.0, from.height * fan_out(diagram, leaving, route.to)),
    to.middle.moved(-card_width / 2.0, to.height * fan_out(diagram, entering, route.from)),
  )
  [0.0, 70.0, -70.0, 140.0, -140.0].map(sag => level.sagging(sag))
}

// Spreads the wires down a card's side, in the order of the places at their other ends. Returns a
// share of the card's height.
fn fan_out(diagram: Diagram, ends: [PlaceId], end: PlaceId) -> F64 {
  rank = ends.sorted_by(id => diagram.place(id).spot.y).find(end) else panic("the end is listed")
  ((F64(rank) + 0.5) / F64(ends.size) - 0.5) * 0.85
}

// A wire that runs from right to left goes under its two cards, or over them if `depth` is
// negative.
fn loop_back(from: Area, to: Area, depth: F64) -> Curve {
  down = if depth > 0.0 { 1.0 } else { -1.0 }
  start = from.middle.moved(-card_width / 8.0, down * from.height / 2.0)
  end = to.middle.moved(card_width / 8.0, down * to.height / 2.0)
  y = depth + if depth > 0.0 { max(start.y, end.y) } else { min(start.y, end.y) }
  Curve { start, first_pull: Point(start.x, y), second_pull: Point(end.x, y), end }
}

// Wires down and up keep to different sides, so that a pair of them can be told apart.
fn upright(from: Area, to: Area) -> Curve {
  down = if to.middle.y >= from.middle.y { 1.0 } else { -1.0 }
  start = from.middle.moved(down * card_width / 3.0, down * from.height / 2.0)
  end = to.middle.moved(down * card_width / 3.0, -down * to.height / 2.0)
  reach = down * max((end.y - start.y).abs() / 2.0, least_run)
  Curve { start, first_pull: start.moved(0.0, reach), second_pull: end.moved(0.0, -reach), end }
}

// Takes the first curve that passes behind no card, or else the plainest.
fn clearest(curves: [Curve], cards: [Area]) -> Curve {
  curves.first_where(curve => is_clear(curve, cards)) else curves[0]
}

fn is_clear(curve: Curve, cards: [Area]) -> Bool {
  for step in 1..16 {
    near = Area { middle: curve.at(F64(step) / 16.0), width: 20.0, height: 20.0 }
    if cards.any(card => card.overlaps(near) and not ends_at(curve, card)) { return false }
  }

  true
}

fn ends_at(curve: Curve, card: Area) -> Bool {
  [curve.start, curve.end].any(end => card.overlaps(Area { middle: end, width: 1.0, height: 1.0 }))
}
