// The field for any part of the diagram that's typed. It turns the browser's events into calls on
// its typing, which state/typing.stet keeps.
import browser
import ../commands { action_for, run }
import ../rules/field { Field }
import ../state/work

// The browser's own undo replays old keystrokes into whatever a field holds by now. It can start
// from a menu or from any other field, but it always asks the field that it's about to change.
fn refuse_browsers_undo(handle: EventHandle) {
  input = browser.event_of(handle)?.as<InputEvent>() else return
  if input.input_type is "historyUndo" | "historyRedo" { input.prevent_default() }
}

// A look at another tab or window also blurs a field, but the cursor is there when she comes back.
fn keeps_the_cursor(blur: EventHandle) -> Bool {
  browser.event_of(blur)?.target?.as<Element>() == document.active_element
}

pub view EntryField(field: Field, text: Str, on.leave, ...input) {
  live typing = work.typing_in(field)

  fn press(key: KeyEvent) {
    if key.key == "Enter" { return @typing.enter() }
    some(wanted) = action_for(key) else return
    if wanted is not :undo | :redo { return }
    key.prevent_default()
    if @typing.text is none { run(wanted) } else if wanted == :undo { @typing.drop() }
  }

  <input
    value={@typing.text else text}
    on.beforeinput={refuse_browsers_undo(event.handle)}
    on.input={@typing.set(value)}
    on.blur={
      if keeps_the_cursor(event.handle) { return @typing.save_early() }
      @typing.enter()
      on.leave()
    }
    on.keydown={press(event)}
    on.keydown.escape={@typing.drop()}
    ...
  />
}
