// The diagram that's open, which is saved in the browser. Each change is one step for Undo.
import storage
import tab
import extra/undo { History }
import ../examples { Example }
import ../rules/diagram { Diagram }
import ../rules/study { Study }

var history = History<Diagram>.new(max_steps: 200)

// The diagram that's showing, while the saved one also has typing that isn't yet entered.
var before_early_save: Diagram? = none

// Undo mustn't erase what another tab has done.
live saved = storage.slot(
  "diagram",
  Example.brewery.diagram(),
  area: :unsent,
  on.outside_change: forget_the_past(),
)

pub live as_saved = @saved.value
pub live diagram = @before_early_save else @as_saved
pub live study = Study(@diagram)
pub live is_save_unreadable = @saved.is_unreadable
pub live can_undo = @history.can_undo()
pub live can_redo = @history.can_redo()

// A tab that was frozen hasn't heard what others have saved.
task catch_up {
  run while tab.visible

  @saved.read_again()
}

fn forget_the_past() {
  @history.clear()
  @before_early_save = none
}

// Typing that has been saved early counts as entered, once another change is made on top of it.
fn newest() -> Diagram {
  @saved.read_again()
  if @before_early_save.take() is some(before) { @history.record(before) }
  @diagram
}

// A change that fails leaves no trace.
pub fn change<R: Owned, E>(make_change: fn(edit Diagram) -> R fails E) -> R fails E {
  var next = newest()
  outcome = make_change(edit next)
  if next != @diagram {
    @history.record(@diagram)
    @saved.set(next)
  }

  outcome
}

// Saves a change without showing it, in place of the last such one. To show it could remove the
// very field that's being typed in, as under Measure next.
pub fn save_early<E>(make_change: fn(edit Diagram) fails E) fails E {
  take_back_early_save()
  var next = copy @diagram
  make_change(edit next)
  if next != @diagram {
    @before_early_save = copy @diagram
    @saved.set(next)
  }
}

pub fn take_back_early_save() {
  @saved.read_again()
  if @before_early_save.take() is some(before) { @saved.set(before) }
}

pub fn undo() {
  var next = newest()
  if @history.undo(edit next) { @saved.set(next) }
}

pub fn redo() {
  var next = newest()
  if @history.redo(edit next) { @saved.set(next) }
}
