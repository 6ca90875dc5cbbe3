// The diagram that's open, which is saved in the browser. Each change is one step for Undo.
import storage
import tab
import extra/undo { History }
import widgets/toasts
import ../examples { Example }
import ../rules/diagram { Diagram }
import ../rules/field { Field, enter_text }
import ../rules/study { Study }
import ./delete_keys

part typing

var history = History<Diagram>.new(max_steps: 200)

// Undo mustn't erase what another tab has done.
live saved = storage.slot(
  "diagram",
  Example.brewery.diagram(),
  area: :unsent,
  on.outside_change: forget_the_past(),
)

pub live diagram = @without_typing else @saved.value
pub live study = Study(@diagram)
pub live is_save_unreadable = @saved.is_unreadable
pub live can_undo = @history.can_undo()
pub live can_redo = @history.can_redo()

// A tab that was frozen hasn't heard what others have saved.
task catch_up {
  run while tab.visible

  @saved.read_again()
}

fn forget_the_past() {
  @history.clear()
  forget_early_save()
}

// Every change starts from the last save, whether that was another tab's or an early one.
fn begin_change() -> Diagram {
  @saved.read_again()
  keep_early_save()
  @diagram
}

// A change that fails leaves no trace.
pub fn change<R: Owned, E>(make_change: fn(edit Diagram) -> R fails E) -> R fails E {
  var next = begin_change()
  outcome = make_change(edit next)
  if next != @diagram {
    @history.record(@diagram)
    @saved.set(next)
  }

  outcome
}

pub fn undo() {
  var next = begin_change()
  if @history.undo(edit next) { @saved.set(next) }
}

pub fn redo() {
  var next = begin_change()
  if @history.redo(edit next) { @saved.set(next) }
}
