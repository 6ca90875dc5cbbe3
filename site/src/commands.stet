// The commands that have keyboard shortcuts.
import widgets/shortcuts { Command }
import ./state/camera
import ./state/delete_keys
import ./state/dragging
import ./state/selection
import ./state/stage
import ./state/work

pub type Action = undo | redo | delete | rename | details | let_go | show_all | help

pub const commands: List<Command<Action>> = [
  Command { id: :undo, label: "Undo", keys: "mod+z" },
  Command { id: :redo, label: "Redo", keys: "mod+shift+z" },
  Command { id: :rename, label: "Rename the chosen place", keys: "f2" },
  Command { id: :details, label: "Go to the details of what's chosen", keys: "mod+enter" },
  Command { id: :delete, label: "Delete what's chosen in the drawing", keys: "delete" },
  Command { id: :delete, label: "Delete it, on a Mac", keys: "backspace" },
  Command { id: :let_go, label: "Cancel a drag, an entry or a choice", keys: "escape" },
  Command { id: :show_all, label: "Show the whole drawing", keys: "f" },
  Command { id: :help, label: "Show this help", keys: "?" },
]

// The page's listener leaves Ctrl+Z and Ctrl+Shift+Z to a field, so a field looks its keys up here.
pub fn action_for(key: KeyEvent) -> Action? {
  keys = try shortcuts.keys_of(key)
  commands.first_where(command => command.keys == keys)?.id
}

pub fn run(wanted: Action) {
  dragging.cancel()
  match wanted {
    :undo | :redo => {
      if wanted == :undo { work.undo() } else { work.redo() }
      if selection.chosen is none { selection.stop_renaming() }
      camera.fit_unless_chosen()
    }
    :delete => if delete_keys.can_delete { selection.delete() }
    :rename => if stage.shown == :drawing and selection.chosen is some(:place(id)) {
      selection.start_renaming(id)
    }
    // Tab can't do this, since it chooses each card and flow that it passes.
    :details => Window.focus("details")
    :let_go => selection.clear()
    :show_all => camera.fit()
    :help => stage.set_help_open(true)
  }
}
