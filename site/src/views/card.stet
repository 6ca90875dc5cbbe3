// A place in the drawing.
import ../layout/wires { card_height, card_width }
import ../rules/diagram { Place, PlaceId }
import ../rules/study { Study }

pub view Card(study: Study, id: PlaceId, place: Place) {
  <div
    class="place {place.kind.name}"
    class.contradicted={study.is_contradicted(id)}
    style.left="{place.spot.x}px"
    style.top="{place.spot.y}px"
    style.width="{card_width}px"
    style.height="{card_height}px"
  >
    <button class="plain face"><span>{place.name}</span></button>
  </div>
}
