// The place or the flow that's chosen, and the changes that act on it.
import ../reasons { reasons_for }
import ../rules/diagram { PlaceId, Route }
import ../rules/network { Node }
import ./work

pub type Choice = place(PlaceId) | flow(Route)

var latest: Choice? = none

// The place whose name is being typed on its card.
pub var renaming: PlaceId? = none

// Undo, or another tab, may have taken away what was chosen.
pub live chosen: Choice? = match @latest {
  some(:place(id)) if work.diagram.places.has(id) => @latest
  some(:flow(route)) if work.diagram.flows.has(route) => @latest
  else => none
}

// The junctions whose balance explains the chosen flow.
pub live witnesses: List<Node> = if @chosen is some(:flow(route))
    and work.diagram.flows.keys().find(route) is some(flow) {
  reasons_for(work.study, flow).flat_map(reason => reason.group)
} else {
  []
}

pub fn choose(choice: Choice) { @latest = choice }

pub fn clear() {
  @latest = none
  @renaming = none
}

pub fn delete() {
  match @chosen {
    some(:place(id)) => work.change(diagram => diagram.remove_place(id))
    some(:flow(route)) => work.change(diagram => diagram.remove_flow(route))
    none => {}
  }

  clear()
}

pub fn start_renaming(id: PlaceId) {
  choose(:place(id))
  @renaming = id
}

pub fn stop_renaming() { @renaming = none }
