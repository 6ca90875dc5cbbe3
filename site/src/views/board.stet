// The drawing, on a board that can be panned and zoomed.
import icons { Icon }
import page
import extra/gestures
import ../layout/shapes { path_along }
import ../layout/tidy { tidy_up }
import ../layout/wires { card_of, wires_of }
import ../rules/diagram { Kind }
import ../rules/study { Study }
import ../state/building
import ../state/camera
import ../state/dragging
import ../state/selection
import ../state/work
import ./card { Card }
import ./icon_button { IconButton }
import ./offer_menu { OfferMenu }
import ./wire { WireField, WireLine }

pub view Board(study: Study) {
  live wires = wires_of(dragging.preview)
  live largest = study.findings.filter_map(finding => finding.figure.units()).max() else 0

  task keep_in_view {
    await page.watch_rect("#board", _ => camera.fit_unless_chosen())
  }

  <div id="board" class="board" on.wheel.prevent={camera.follow(gestures.wheel(event))}>
    <Desk/>
    <div
      class="world"
      style.transform="translate({camera.placement.x}px, {camera.placement.y}px) scale({camera.placement.scale})"
    >
      <svg class="wires" aria-hidden="true">
        for flow, finding in study.findings {
          <WireLine finding={finding} wire={@wires[flow]} largest={@largest}/>
        }
        if dragging.loose_wire is some(curve) { <path class="loose" d={path_along([curve])}/> }
      </svg>
      for id, place in dragging.preview.places key id {
        <Card study={study} id={id} place={place} area={card_of(dragging.preview, id)}/>
      }
      for flow, finding in study.findings { <WireField finding={finding} wire={@wires[flow]}/> }
    </div>
    if study.diagram.places.is_empty() {
      <p class="note welcome">
        <strong>"Start with a source"</strong>
        "Add one above, such as a water main or a gas supply."
      </p>
    } else {
      <p class="note hint">
        "Drag a card's round arrow to draw a flow. Click an amount to type it, or to see why."
      </p>
    }
    <AddButtons/>
    <ZoomButtons/>
  </div>
  if building.offer is some(offer) { <OfferMenu diagram={study.diagram} offer={offer}/> }
}

view Desk() {
  var pointers = gestures.Pointers()

  <div
    class="desk"
    style.background-position="{camera.placement.x}px {camera.placement.y}px"
    on.pointerdown={@pointers.press(event)}
    on.pointermove={if @pointers.move(event) is some(motion) { camera.follow(motion) }}
    on.pointerup={if @pointers.lift(event) { selection.clear() }}
    on.pointercancel={@pointers.cancel(event)}
    on.dblclick={building.offer_places(event)}
  ></div>
}

// New places appear in the order that things flow, from left to right.
table share_across(kind: Kind) -> F64 {
  :source      => 0.18
  :junction    => 0.5
  :destination => 0.82
}

fn tidy_drawing() {
  work.change(diagram => tidy_up(edit diagram))
  camera.fit()
}

view AddButtons() {
  <div class="tools adding">
    for kind in Kind.all {
      <button
        class="ghost"
        aria-label="Add a {kind.name}"
        on.click={building.add_place(kind, camera.point_across(share_across(kind)))}
      >
        <span class="shape {kind.name}"></span>
        "+ {kind.label}"
      </button>
    }
  </div>
}

view ZoomButtons() {
  <div class="tools zoom">
    <button class="ghost" on.click={tidy_drawing()}>
      <Icon name={icons.wand_sparkles}/>"Tidy"
    </button>
    <IconButton label="Zoom out" icon={icons.zoom_out} on.click={camera.zoom(0.8)}/>
    <IconButton label="Zoom in" icon={icons.zoom_in} on.click={camera.zoom(1.25)}/>
    <IconButton label="Show all" icon={icons.scan} on.click={camera.fit()}/>
  </div>
}
