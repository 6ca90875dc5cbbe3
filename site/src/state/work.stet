// The diagram that's open, which is saved in the browser. Each change is one step for Undo.
import storage
import tab
import extra/undo { History }
import ../examples { Example }
import ../rules/diagram { Diagram }
import ../rules/study { Study }

var history = History<Diagram>.new(max_steps: 200)

// Undo mustn't erase what another tab has done.
live saved = storage.slot(
  "diagram",
  Example.brewery.diagram(),
  area: :unsent,
  on.outside_change: @history.clear(),
)

pub live diagram = @saved.value
pub live study = Study(@diagram)
pub live is_save_unreadable = @saved.is_unreadable
pub live can_undo = @history.can_undo()
pub live can_redo = @history.can_redo()

// A tab that was frozen hasn't heard what others have saved.
task catch_up {
  run while tab.visible

  @saved.read_again()
}

fn newest() -> Diagram {
  @saved.read_again()
  @diagram
}

// A change that fails leaves no trace.
pub fn change<R: Owned, E>(make_change: fn(edit Diagram) -> R fails E) -> R fails E {
  var next = newest()
  outcome = make_change(edit next)
  if next != @diagram {
    @history.record(@diagram)
    @saved.set(next)
  }

  outcome
}

pub fn undo() {
  var next = newest()
  if @history.undo(edit next) { @saved.set(next) }
}

pub fn redo() {
  var next = newest()
  if @history.redo(edit next) { @saved.set(next) }
}
