// A place in the drawing.
import browser
import icons { Icon }
import ../layout/shapes { Area }
import ../rules/diagram { Place, PlaceId }
import ../rules/study { Study }
import ../state/building
import ../state/camera
import ../state/dragging
import ../state/selection
import ../state/work
import ../wording { total_text }
import ./entry_field { EntryField }

pub view Card(study: Study, id: PlaceId, place: Place, area: Area) {
  <div
    class="place {place.kind.name}"
    class.chosen={selection.chosen == some(:place(id))}
    class.refusing={dragging.refusing.has(id)}
    class.witness={selection.witnesses.has(id)}
    class.contradicted={study.is_contradicted(id)}
    class.in-gap={study.gap_at(id) is not none}
    style.left="{area.middle.x}px"
    style.top="{area.middle.y}px"
    style.width="{area.width}px"
    style.height="{area.height}px"
    on.focusin={if not dragging.is_pressed { camera.bring_into_view(area.middle) }}
  >
    <Face id={id} place={place}/>
    if study.gap_at(id) is not none { <span class="gap-tag">{total_text(study, id)}</span> }
    if place.kind != :destination { <Handle id={id} name={place.name}/> }
    if selection.renaming == id { <NameField id={id} name={place.name}/> }
  </div>
}

table arrow_step(key: Str) -> (F64, F64)? {
  "ArrowLeft"  => (-20.0, 0.0)
  "ArrowRight" => (20.0, 0.0)
  "ArrowUp"    => (0.0, -20.0)
  "ArrowDown"  => (0.0, 20.0)
  else         => none
}

view Face(id: PlaceId, place: Place) {
  <button
    id="place-{id}"
    class="plain face"
    aria-label="{place.name}, a {place.kind.name}"
    on.focus={selection.choose(:place(id), by: :focus)}
    on.click={selection.choose(:place(id), by: :card_click(event.click_count))}
    on.pointerdown={dragging.begin(:move, id, event)}
    on.pointermove={dragging.follow(event)}
    on.pointerup={dragging.finish(event)}
    on.pointercancel={dragging.cancel()}
    on.keydown={
      if arrow_step(event.key) is some((dx, dy)) {
        event.prevent_default()
        work.change(diagram => diagram.nudge(id, dx, dy))
      }
    }
    on.dblclick={selection.start_renaming(id)}
  >
    <span>{place.name}</span>
  </button>
}

// A click that has no count comes from the keyboard.
view Handle(id: PlaceId, name: Str) {
  <button
    id="handle-{id}"
    class="plain handle"
    aria-label="Add a flow from {name}"
    aria-haspopup="menu"
    on.click={if dragging.was_click or event.click_count == 0 { building.offer_flows(id) }}
    on.pointerdown={dragging.begin(:join, id, event)}
    on.pointermove={dragging.follow(event)}
    on.pointerup={dragging.finish(event)}
    on.pointercancel={dragging.cancel()}
  >
    <Icon name={icons.arrow_right}/>
  </button>
}

view NameField(id: PlaceId, name: Str) {
  fn finish() {
    selection.stop_renaming()
    Window.focus("place-{id}")
  }

  <EntryField
    field={:name(id)}
    text={name}
    class="name"
    aria-label="New name"
    maxlength="40"
    autofocus
    on.mount={
      await next_draw()  // The field doesn't have its text until then.
      element.select()
    }
    on.leave={if selection.renaming == id { selection.stop_renaming() }}
    on.keydown.enter.prevent={finish()}
    on.keydown.escape={finish()}
  />
}
