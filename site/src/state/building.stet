// Adds places and flows to the diagram, and says why when it can't.
import widgets/toasts
import ../layout/shapes { Point }
import ../layout/tidy { free_spot }
import ../rules/diagram { Kind, Place, PlaceId, Route }
import ./camera
import ./selection
import ./work

pub fn add_place(kind: Kind, near: Point, fed_by: PlaceId? = none) {
  place = Place { kind, name: work.diagram.unused_name(kind), spot: free_spot(work.diagram, near) }
  added = work.change(diagram => {
    id = diagram.add_place(place)
    if fed_by is some(from) { diagram.join(Route { from, to: id }) }
    id
  }) catch refusal {
    return toasts.show(refusal.message, kind: :warning)
  }

  camera.hold_still()
  selection.start_renaming(added)
}
