// The field for any part of the diagram that's typed. Only Escape drops what has been typed in it.
import widgets/toasts
import ../rules/field { Field, enter_text }
import ../state/work

pub view EntryField(field: Field, text: Str, ...input) {
  var draft: Text? = none

  fn finish() {
    typed = @draft.take() else return
    work.change(diagram => enter_text(edit diagram, field, typed)) catch mistake {
      toasts.show("“{typed}” wasn't entered. {mistake.message}", kind: :error, duration: 8s)
    }
  }

  // The browser sends no change for a field that's removed, or whose page is left.
  task finish_on_leaving {
    on_exit(() => finish())
    loop {
      await Window.wait_for(["pagehide", "visibilitychange"])
      finish()
    }
  }

  <input
    value={@draft else text}
    on.input={@draft = value}
    on.change={finish()}
    on.blur={finish()}
    on.keydown.escape={@draft = none}
    ...
  />
}
