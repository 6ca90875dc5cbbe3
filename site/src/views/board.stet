// The drawing, on a board that can be panned and zoomed.
import icons { Icon }
import page
import extra/gestures
import ../layout/wires { wires_of }
import ../rules/study { Study }
import ../state/camera
import ./card { Card }
import ./wire { WireField, WireLine }

pub view Board(study: Study) {
  live wires = wires_of(study.diagram)
  live largest = study.findings.filter_map(finding => finding.figure.units()).max() else 0

  task keep_in_view {
    await page.watch_rect("#board", _ => camera.fit_unless_chosen())
  }

  <div id="board" class="board" on.wheel.prevent={camera.follow(gestures.wheel(event))}>
    <Desk/>
    <div
      class="world"
      style.transform="translate({camera.placement.x}px, {camera.placement.y}px) scale({camera.placement.scale})"
    >
      <svg class="wires" aria-hidden="true">
        for flow, finding in study.findings {
          <WireLine finding={finding} wire={@wires[flow]} largest={@largest}/>
        }
      </svg>
      for id, place in study.diagram.places key id { <Card study={study} id={id} place={place}/> }
      for flow, finding in study.findings { <WireField finding={finding} wire={@wires[flow]}/> }
    </div>
    <ZoomButtons/>
  </div>
}

view Desk() {
  var pointers = gestures.Pointers()

  <div
    class="desk"
    style.background-position="{camera.placement.x}px {camera.placement.y}px"
    on.pointerdown={@pointers.press(event)}
    on.pointermove={if @pointers.move(event) is some(motion) { camera.follow(motion) }}
    on.pointerup={@pointers.lift(event)}
    on.pointercancel={@pointers.cancel(event)}
  ></div>
}

view ZoomButtons() {
  <div class="tools zoom">
    <button
      class="ghost icon"
      aria-label="Zoom out"
      data-tip="Zoom out"
      on.click={camera.zoom(0.8)}
    >
      <Icon name={icons.zoom_out}/>
    </button>
    <button class="ghost icon" aria-label="Zoom in" data-tip="Zoom in" on.click={camera.zoom(1.25)}>
      <Icon name={icons.zoom_in}/>
    </button>
    <button class="ghost icon" aria-label="Show all" data-tip="Show all" on.click={camera.fit()}>
      <Icon name={icons.scan}/>
    </button>
  </div>
}
