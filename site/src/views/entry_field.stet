// The field for any part of the diagram that's typed. Only Escape and Ctrl+Z drop what has been
// typed in it.
import browser
import widgets/toasts
import ../commands { action_for, run }
import ../rules/field { Field, enter_text }
import ../state/work

// The browser's own undo replays old keystrokes into whatever a field holds by now. It can start
// from a menu or from any other field, but it always asks the field that it's about to change.
fn refuse_browsers_undo(handle: EventHandle) {
  input = browser.event_of(handle)?.as<InputEvent>() else return
  if input.input_type is "historyUndo" | "historyRedo" { input.prevent_default() }
}

pub view EntryField(field: Field, text: Str, ...input) {
  var draft: Text? = none

  fn finish() {
    typed = @draft.take() else return
    work.change(diagram => enter_text(edit diagram, field, typed)) catch mistake {
      toasts.show("“{typed}” wasn't entered. {mistake.message}", kind: :error, duration: 8s)
    }
  }

  fn press(key: KeyEvent) {
    some(wanted) = action_for(key) else return
    if wanted is not :undo | :redo { return }
    key.prevent_default()
    if @draft is none { run(wanted) } else if wanted == :undo { @draft = none }
  }

  // The browser sends no change for a field that's removed, or whose page is left.
  task finish_on_leaving {
    on_exit(() => finish())
    loop {
      await Window.wait_for(["pagehide", "visibilitychange"])
      finish()
    }
  }

  <input
    value={@draft else text}
    on.beforeinput={refuse_browsers_undo(event.handle)}
    on.input={@draft = value}
    on.change={finish()}
    on.blur={finish()}
    on.keydown={press(event)}
    on.keydown.escape={@draft = none}
    ...
  />
}
