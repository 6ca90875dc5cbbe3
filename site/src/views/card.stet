// A place in the drawing.
import browser
import ../layout/wires { card_at, card_height, card_width }
import ../rules/diagram { Place, PlaceId }
import ../rules/study { Study }
import ../state/camera
import ../state/selection

pub view Card(study: Study, id: PlaceId, place: Place) {
  <div
    class="place {place.kind.name}"
    class.chosen={selection.chosen == some(:place(id))}
    class.contradicted={study.is_contradicted(id)}
    style.left="{place.spot.x}px"
    style.top="{place.spot.y}px"
    style.width="{card_width}px"
    style.height="{card_height}px"
    on.focusin={camera.bring_into_view(card_at(place.spot).middle)}
  >
    <Face id={id} place={place}/>
    if selection.renaming == id { <NameField id={id} name={place.name}/> }
  </div>
}

view Face(id: PlaceId, place: Place) {
  <button
    id="place-{id}"
    class="plain face"
    aria-label="{place.name}, a {place.kind.name}"
    on.click={selection.choose(:place(id))}
    on.dblclick={selection.start_renaming(id)}
  >
    <span>{place.name}</span>
  </button>
}

view NameField(id: PlaceId, name: Str) {
  fn finish() {
    selection.stop_renaming()
    Window.focus("place-{id}")
  }

  <input
    class="name"
    aria-label="New name"
    maxlength="40"
    autofocus
    value={name}
    on.mount={element.select()}
    on.change={selection.rename(id, value)}
    on.blur={if selection.renaming == id { selection.stop_renaming() }}
    on.keydown.enter.prevent={
      selection.rename(id, value)
      finish()
    }
    on.keydown.escape={finish()}
  />
}
