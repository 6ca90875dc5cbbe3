// When Backspace and Delete delete what's chosen. They do so only in the drawing, never from the
// side panel, and not from when she types until she next chooses something. The rest of the page
// just reports what she does.
import ./stage

pub type Step =
  | typing  // In any field or box. Ending an entry counts, and so the Tab that ends one is typing.
  | tab_key
  | other_key
  | focus  // On a card or a flow. It also comes back by itself, after a renaming or a look away.
  | card_click(count: Int)  // A count of 0 is Enter or a space, which may trail a new name.
  | choice  // A click on a flow, or drawing or merging something.

// What the keys are for. While `tabbing` they're still for mending text, but it's Tab that's moving
// the focus, so she's choosing whatever it lands on.
type Mode = deleting | mending | tabbing

table mode_after(mode: Mode, step: Step) -> Mode {
  _        | :typing                     => :mending
  _        | :choice or :card_click(1..) => :deleting
  :mending | :tab_key                    => :tabbing
  :tabbing | :other_key                  => :mending
  :tabbing | :focus or :card_click(_)    => :deleting
  _        | _                           => mode
}

var mode = Mode.deleting

pub live can_delete = stage.shown == :drawing and @mode == :deleting

pub fn note(step: Step) { @mode = mode_after(@mode, step) }

pub fn note_key(key: KeyEvent) {
  is_tab = key.key == "Tab" and not (key.ctrl or key.alt or key.meta)
  note(if is_tab { :tab_key } else { :other_key })
}

// The side panel keeps these keys from the page's commands, whether or not she has typed. The focus
// goes there with Ctrl+Enter, and falls there when an entry removes its own field.
pub fn stop_at_side_panel(key: KeyEvent) {
  if key.key is "Backspace" | "Delete" { key.stop_propagation() }
}
