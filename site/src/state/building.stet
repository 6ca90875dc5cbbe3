// Adds, joins and merges the diagram's places, and says why when it can't.
import widgets/floating
import widgets/toasts
import ../layout/shapes { Point }
import ../layout/tidy { column_pitch, free_spot }
import ../layout/wires { card_of }
import ../rules/diagram { Kind, Place, PlaceId, Route }
import ../wording { dropped_readings_text, merge_refusal_text }
import ./camera
import ./selection
import ./work

// A menu of things to add. A new place would go `at` this point, with a flow `from` that place.
pub data Offer { anchor: floating.Anchor, at: Point, from: PlaceId?, lists_places: Bool = false }

pub var offer: Offer? = none

pub fn add_place(kind: Kind, near: Point, fed_by: PlaceId? = none) {
  place = Place { kind, name: work.diagram.unused_name(kind), spot: free_spot(work.diagram, near) }
  added = work.change(diagram => {
    id = diagram.add_place(place)
    if fed_by is some(from) { diagram.join(Route { from, to: id }) }
    id
  }) catch refusal {
    return toasts.show(refusal.message, kind: :warning)
  }

  camera.hold_still()
  selection.choose(:place(added))
  selection.start_renaming(added)
}

// The new flow's field takes the focus, so that its amount can be typed at once.
pub fn join(route: Route) {
  work.change(diagram => diagram.join(route)) catch refusal {
    return toasts.show(refusal.message, kind: :warning)
  }

  selection.choose(:flow(route))
  Window.focus("flow-{route.from}-{route.to}")
}

pub fn merge(gone: PlaceId, kept: PlaceId) {
  before = work.change(diagram => {
    was = copy diagram
    diagram.merge(gone, kept)
    was
  }) catch refusal {
    return toasts.show(merge_refusal_text(work.diagram, refusal), kind: :warning, duration: 12s)
  }

  if dropped_readings_text(before, gone, kept) is some(text) { toasts.show(text, duration: 12s) }
  selection.choose(:place(kept))
  Window.focus("details")
}

// Offers a new place under the pointer.
pub fn offer_places(event: PointerEvent, from: PlaceId? = none) {
  (x, y) = (event.client_x, event.client_y)
  @offer = Offer { anchor: :point(x, y), at: camera.point_under(x, y), from }
}

// Offers everywhere that a flow could go from a place, for someone who can't drag.
pub fn offer_flows(from: PlaceId) {
  if not work.diagram.places.has(from) { return }
  at = card_of(work.diagram, from).middle.moved(column_pitch, 0.0)
  @offer = Offer { anchor: :element("#handle-{from}"), at, from, lists_places: true }
}

pub fn withdraw_offer() { @offer = none }
