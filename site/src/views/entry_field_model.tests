// Long runs of keys in the page's fields, compared with a plain model of what each key should do.
import random
import test_tabs { BrowserTab, css }
import ../helpers {
  Elsewhere, diagram_accuracy, look_at, open_rows, pick, saved_diagram, search_box, tank,
}
import ../rules/diagram { Diagram, Route }
import ../rules/field { Field, enter_text }

with test_tabs

const fields: List<(Text, Field)> = [
  ("Amount of Tank → Hall", :amount(Route { from: 2, to: 3 })),
  ("Amount of Tank → Yard", :amount(Route { from: 2, to: 4 })),
  ("Accuracy of Well → Tank", :own_accuracy(Route { from: 1, to: 2 })),
  (diagram_accuracy, :accuracy),
  ("Title", :title),
]

// Ctrl+Y is the browser's own Redo.
const undo_keys: List<Text> = ["ctrl+z", "ctrl+z", "ctrl+shift+z", "ctrl+y"]
const keys: List<Text> = ["1", "5", "0", "0", ".", ",", "backspace", "enter", "escape"] + undo_keys

// The cursor is in the field that's `at` this place in `fields`.
data Model {
  diagram: Diagram,
  past: List<Diagram> = [],
  future: List<Diagram> = [],
  at: Size = 0,
  typing: Text? = none,
  typing_at_last_look: Text? = none,
}

fn Model.with_entry(self, text: Str) -> Diagram {
  var entered = copy @diagram
  enter_text(edit entered, fields[@at].1, text) catch _ {}
  entered
}

fn Model.enter(edit self) {
  entered = @with_entry(@typing.take() else return)
  if entered == @diagram { return }
  @past.push(replace(edit @diagram, entered))
  @future.clear()
}

// `shown` is what the field held before the key was pressed.
fn Model.press(edit self, key: Str, shown: Str) {
  match key {
    "enter" => @enter()
    "escape" => @typing = none
    "ctrl+z" => if @typing.take() is none and @past.pop() is some(earlier) {
      @future.push(replace(edit @diagram, earlier))
    }
    "ctrl+shift+z" => if @typing is none and @future.pop() is some(later) {
      @past.push(replace(edit @diagram, later))
    }
    "ctrl+y" => {}
    "backspace" => if not shown.is_empty() { @typing = shown.first_bytes(shown.size - 1) }
    else => @typing = "{shown}{key}"
  }
}

// Each field shows what's being typed in it, or else just what the diagram has.
fn expect_fields(tab: BrowserTab, model: Model) {
  for at, (label, field) in fields {
    if at == model.at and model.typing is some(text) {
      expect tab.value(label) == text
    } else {
      var entered = copy model.diagram
      enter_text(edit entered, field, tab.value(label))
      expect entered == model.diagram
    }
  }
}

test "whatever keys are pressed, the diagram has just what was typed and entered, less what's undone" {
  set_time_limit(5m)
  var rng = random.new(each(1, 2, 3))
  tab = open_rows(tank)
  tab.click("Table")
  var model = Model { diagram: saved_diagram(tab) }
  tab.focus(fields[0].0)
  for _ in 0..120 {
    label = fields[model.at].0
    match rng.below(14) {
      0 | 1 => {
        at = rng.below(fields.size)
        if at != model.at { model.enter() }
        model.at = at
        tab.focus(fields[at].0)
      }
      2 => {
        model.enter()
        is_pasting = rng.below(2) == 0
        if is_pasting { pick(tab, "File", "Open a file") }
        box = if is_pasting { "Or paste rows" } else { search_box }
        tab.focus(box)
        for _ in 0..3 { tab.press(undo_keys[rng.below(undo_keys.size)]) }
        expect tab.is_focused(box)
        if is_pasting { tab.click("Cancel") }
        tab.focus(label)
      }
      3 | 4 => {
        look_at(tab, Elsewhere.all[rng.below(2)])
        model.typing_at_last_look = model.typing
      }
      else => {
        key = keys[rng.below(keys.size)]
        model.press(key, tab.value(label))
        tab.press("end")
        tab.press(key)
      }
    }

    expect_fields(tab, model)

    // A page that's out of sight may be closed with no warning, so a look saves the typing too.
    if model.typing is none { model.typing_at_last_look = none }
    expect saved_diagram(tab)
      == if model.typing_at_last_look is some(text) {
        model.with_entry(text)
      } else {
        model.diagram
      }
  }
}
