// The place or the flow that's chosen, and the changes that act on it.
import ../rules/diagram { PlaceId, Route }
import ./work

pub type Choice = place(PlaceId) | flow(Route)

var latest: Choice? = none

// The place whose name is being typed on its card.
pub var renaming: PlaceId? = none

// Undo, or another tab, may have taken away what was chosen.
pub live chosen: Choice? = match @latest {
  some(:place(id)) if work.diagram.places.has(id) => @latest
  some(:flow(route)) if work.diagram.flows.has(route) => @latest
  else => none
}

pub fn choose(choice: Choice) { @latest = choice }

pub fn clear() {
  @latest = none
  @renaming = none
}

pub fn delete() {
  match @chosen {
    some(:place(id)) => work.change(diagram => diagram.remove_place(id))
    some(:flow(route)) => work.change(diagram => diagram.remove_flow(route))
    none => {}
  }

  clear()
}

pub fn start_renaming(id: PlaceId) {
  choose(:place(id))
  @renaming = id
}

pub fn stop_renaming() { @renaming = none }

// A place keeps its name if the new one is blank.
pub fn rename(id: PlaceId, name: Str) {
  if not name.is_blank() { work.change(diagram => diagram.rename(id, name.trim())) }
}
