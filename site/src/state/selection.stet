// The place or the flow that's chosen, and the changes that act on it.
import widgets/toasts
import ../reasons { reasons_for }
import ../rules/diagram { PlaceId, Route }
import ../rules/network { Node }
import ../wording { deleted_flow_text, deleted_place_text }
import ./delete_keys { Step }
import ./work

pub type Choice = place(PlaceId) | flow(Route)

var latest: Choice? = none

// The place whose name is being typed on its card.
pub var renaming: PlaceId? = none

// Undo, or another tab, may have taken away what was chosen.
pub live chosen: Choice? = match @latest {
  some(:place(id)) if work.diagram.places.has(id) => @latest
  some(:flow(route)) if work.diagram.flows.has(route) => @latest
  else => none
}

// The junctions whose balance explains the chosen flow.
pub live witnesses: List<Node> = if @chosen is some(:flow(route))
    and work.diagram.flows.keys().find(route) is some(flow) {
  reasons_for(work.study, flow).flat_map(reason => reason.group)
} else {
  []
}

pub fn choose(choice: Choice, by: Step = :choice) {
  @latest = choice
  delete_keys.note(by)
}

pub fn clear() {
  @latest = none
  @renaming = none
}

pub fn delete() {
  choice = @chosen else return
  notice = work.change(diagram => {
    was = copy diagram
    match choice {
      :place(id) => {
        diagram.remove_place(id)
        deleted_place_text(was, id)
      }
      :flow(route) => {
        diagram.remove_flow(route)
        deleted_flow_text(was, route)
      }
    }
  })

  if notice is some(text) { toasts.show(text, duration: 12s) }
  clear()
}

pub fn start_renaming(id: PlaceId) { @renaming = id }

pub fn stop_renaming() { @renaming = none }
