// Typing that isn't yet entered.
//
// The page shows the diagram without it, since an entry can remove the very field that's being
// typed in, as under Measure next. But she may look elsewhere and never come back, so a look saves
// the typing early. What's saved is thus the diagram that's showing, plus any typing as it stood at
// the last look, if it could be read.
part of work

// While the saved diagram has typing in it, this is the one to show.
var without_typing: Diagram? = none

// A draft is `saved` from a look that could read it until the next keystroke.
type Draft = unsaved(Text) | saved(Text)

// Each field has one of these.
pub helper typing_in(field: Field) {
  var draft: Draft? = none

  pub live text: Text? = if @draft is some(:unsaved(typed) | :saved(typed)) { typed } else { none }

  // Another tab may since have typed over a saved draft, or opened a different diagram.
  live is_overtaken = @draft is some(:saved(typed)) and would_change(@saved.value, field, typed)

  pub fn set(typed: Str) { @draft = some(:unsaved(typed)) }

  pub fn drop() {
    if @draft.take() is not none { take_back_early_save() }
  }

  pub fn enter() {
    if @is_overtaken { return drop() }
    typed = copy @text else return
    drop()
    delete_keys.note(:typing)
    change(diagram => enter_text(edit diagram, field, typed)) catch mistake {
      toasts.show("“{typed}” wasn't entered. {mistake.message}", kind: :error, duration: 8s)
    }
  }

  // Text that can't be read yet, such as "1,", is no mistake until it's entered.
  pub fn save_early() {
    some(:unsaved(typed)) = copy @draft else return
    take_back_early_save()
    next = with_text(@diagram, field, typed) else return
    if next != @diagram {
      @without_typing = copy @diagram
      @saved.set(next)
    }

    @draft = some(:saved(typed))
  }

  // The browser sends no blur for a field that's removed, or whose page is left.
  task follow_page {
    on_exit(() => enter())
    loop {
      await Window.wait_for(["pagehide", "visibilitychange"])
      save_early()
    }
  }

  task give_way {
    run while @is_overtaken

    drop()
  }
}

// It's none if the text can't be read.
fn with_text(take diagram: Diagram, field: Field, text: Str) -> Diagram? {
  enter_text(edit diagram, field, text) catch _ { return none }
  diagram
}

fn would_change(diagram: Diagram, field: Field, text: Str) -> Bool {
  with_text(diagram, field, text) is some(entered) and entered != diagram
}

// An early save ends in one of three ways. It's taken back when its draft is entered, dropped or
// saved afresh.
fn take_back_early_save() {
  @saved.read_again()
  if @without_typing.take() is some(before) { @saved.set(before) }
}

// It counts as entered, and so as a step for Undo, when another change is made on top of it.
fn keep_early_save() {
  if @without_typing.take() is some(before) { @history.record(before) }
}

// And it's forgotten when another tab saves, since that tab's diagram is then the one to show.
fn forget_early_save() { @without_typing = none }
