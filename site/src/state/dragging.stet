// A drag that moves a card, or draws a flow out of it. The diagram only changes when it's let go,
// so a drag that's interrupted leaves nothing behind.
import ../layout/shapes { Curve, Point }
import ../layout/wires { card_of, card_width }
import ../rules/diagram { Diagram, PlaceId, Route, Spot }
import ./building
import ./camera
import ./work

// A press that strays by fewer pixels than its slack is still a click.
pub table Purpose | slack: F64 {
  move            | 5.0
  join            | 16.0
}

data Drag { purpose: Purpose, id: PlaceId, pointer: Int, start: Point, now: Point? = none }

var drag: Drag? = none

// The browser sends a click after a drag too, and this tells the two apart.
pub var was_click = true

pub live is_pressed = @drag is not none

// The diagram as it would be if the card were let go now.
pub live preview = moved(work.diagram, @drag)

pub live loose_wire: Curve? = if @drag is some(Drag { purpose: :join, id, now: some(now), .. })
    and work.diagram.places.has(id) {
  Curve.level(card_of(work.diagram, id).middle.moved(card_width / 2.0, 0.0), now)
} else {
  none
}

// The places that the loose wire can't be joined to.
pub live refusing: List<PlaceId> = if @drag is some(Drag { purpose: :join, id, now: some(_), .. }) {
  work.diagram.places.keys().filter(to => to != id and not work.diagram.can_join(id, to))
} else {
  []
}

fn moved(take diagram: Diagram, held: Drag?) -> Diagram {
  some(Drag { purpose: :move, id, start, now: some(now), .. }) = held else return diagram
  diagram.nudge(id, now.x - start.x, now.y - start.y)
  diagram
}

pub fn begin(purpose: Purpose, id: PlaceId, event: PointerEvent) {
  if event.button != 0 { return }
  @was_click = true
  @drag = Drag {
    purpose,
    id,
    pointer: event.id,
    start: camera.point_under(event.client_x, event.client_y),
  }
}

pub fn follow(event: PointerEvent) {
  if edit @drag is some(held) and held.pointer == event.id {
    now = camera.point_under(event.client_x, event.client_y)
    strayed = (now.x - held.start.x).hypot(now.y - held.start.y) * camera.placement.scale
    if held.now is not none or strayed > held.purpose.slack {
      (held.now, @was_click) = (some(now), false)
    }
  }
}

pub fn cancel() { @drag = none }

pub fn finish(event: PointerEvent) {
  if @drag?.pointer != event.id { return }
  held = replace(edit @drag, none) else return
  if held.now is not none { camera.hold_still() }
  match held.purpose {
    :move => work.change(diagram => diagram = moved(diagram, held))
    :join => drop_wire(held, event)
  }
}

fn drop_wire(held: Drag, event: PointerEvent) {
  end = held.now else return
  target = work.diagram.places.keys().last_where(id => card_of(work.diagram, id).has(end))
  match target {
    some(to) => if to != held.id { building.join(Route { from: held.id, to }) }
    none => building.offer_places(event, from: held.id)
  }
}
