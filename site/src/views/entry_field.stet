// The field for any part of the diagram that's typed. Only Escape and Ctrl+Z drop what has been
// typed in it.
import browser
import widgets/toasts
import ../commands { action_for, run }
import ../rules/diagram { Diagram }
import ../rules/field { Field, enter_text }
import ../state/selection
import ../state/work

// Typing that isn't yet entered. It's saved early if she looks away, in case she never comes back.
data Draft { text: Text, is_saved: Bool = false }

// The browser's own undo replays old keystrokes into whatever a field holds by now. It can start
// from a menu or from any other field, but it always asks the field that it's about to change.
fn refuse_browsers_undo(handle: EventHandle) {
  input = browser.event_of(handle)?.as<InputEvent>() else return
  if input.input_type is "historyUndo" | "historyRedo" { input.prevent_default() }
}

// A look at another tab or window also blurs a field, but the cursor is there when she comes back.
fn keeps_the_cursor(blur: EventHandle) -> Bool {
  browser.event_of(blur)?.target?.as<Element>() == document.active_element
}

pub view EntryField(field: Field, text: Str, on.leave, ...input) {
  var draft: Draft? = none

  // Another tab may since have typed over the saved draft, or opened a different diagram.
  live is_overtaken =
    @draft is some(held) and held.is_saved and would_change(work.as_saved, held.text)

  fn drop_draft() {
    if @draft.take() is not none { work.take_back_early_save() }
  }

  fn finish() {
    if @is_overtaken { return drop_draft() }
    typed = copy @draft?.text else return
    drop_draft()

    // A Tab that ends an entry is part of the typing, though it may land on a card.
    selection.note_typing()
    work.change(diagram => enter_text(edit diagram, field, typed)) catch mistake {
      toasts.show("“{typed}” wasn't entered. {mistake.message}", kind: :error, duration: 8s)
    }
  }

  // Text that can't be read yet, such as "1,", is no mistake until it's entered.
  fn save_draft() {
    some(Draft { text: typed, is_saved: false }) = copy @draft else return
    work.save_early(diagram => enter_text(edit diagram, field, typed)) catch _ {}
    @draft = Draft { text: typed, is_saved: true }
  }

  fn would_change(diagram: Diagram, typed: Str) -> Bool {
    var entered = copy diagram
    enter_text(edit entered, field, typed) catch _ { return false }
    entered != diagram
  }

  fn press(key: KeyEvent) {
    if key.key == "Enter" { return finish() }
    some(wanted) = action_for(key) else return
    if wanted is not :undo | :redo { return }
    key.prevent_default()
    if @draft is none { run(wanted) } else if wanted == :undo { drop_draft() }
  }

  // The browser sends no blur for a field that's removed, or whose page is left.
  task follow_page {
    on_exit(() => finish())
    loop {
      await Window.wait_for(["pagehide", "visibilitychange"])
      save_draft()
    }
  }

  task give_way {
    run while @is_overtaken

    drop_draft()
  }

  <input
    value={@draft?.text else text}
    on.beforeinput={refuse_browsers_undo(event.handle)}
    on.input={@draft = Draft { text: value }}
    on.blur={
      if keeps_the_cursor(event.handle) { return save_draft() }
      finish()
      on.leave()
    }
    on.keydown={press(event)}
    on.keydown.escape={drop_draft()}
    ...
  />
}
