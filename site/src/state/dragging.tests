import test_tabs { BrowserTab, css, role }
import ../helpers { amount, card, enter, open_rows }

with test_tabs

const two_lines = "Well,Tank,30\nTank,Drain\nRain,Pond,5"

// Presses on something, and drags it to an empty part of the board without letting go.
fn pull_away(tab: BrowserTab, target: Str) {
  tab.hover(target)
  tab.pointer_down()
  tab.point_at(css("#board"), 700.0, 600.0)
}

test "a dragged card stays where it's dropped, and one Undo puts it back" {
  tab = open_rows(two_lines)
  before = tab.bounding_box(card("Tank"))
  pull_away(tab, card("Tank"))
  tab.point_at(css("#board"), 500.0, 600.0)
  tab.pointer_up()
  after = tab.bounding_box(card("Tank"))
  expect (after.x + after.width / 2.0 - 500.0).abs() < 2.0
  tab.click("Undo")
  expect tab.bounding_box(card("Tank")) == before and tab.is_disabled("Undo")
}

test "pressing a card that's half off the board doesn't shift the view" {
  tab = open_rows(two_lines)
  tab.scroll_by(css("#board"), tab.bounding_box(card("Well")).x + 100.0, 0.0)
  before = tab.bounding_box(card("Well"))
  tab.point_at(card("Well"), 115.0, 15.0)
  tab.pointer_down()
  expect tab.bounding_box(card("Well")) == before
}

test "a touch that's interrupted moves nothing" {
  tab = open_rows(two_lines)
  before = tab.bounding_box(card("Tank"))
  tab.finger_down(card("Tank"), 20.0, 20.0)
  tab.finger_move(css("#board"), 700.0, 600.0)
  expect tab.bounding_box(card("Tank")) != before
  tab.cancel_touch()
  expect tab.bounding_box(card("Tank")) == before and tab.is_disabled("Undo")
}

test "dragging a handle onto a card joins the two, ready for the amount" {
  tab = open_rows(two_lines)
  tab.drag("Add a flow from Rain", card("Tank"))
  tab.press("7")
  tab.press("enter")
  expect amount(tab, "Rain → Tank") == "7" and amount(tab, "Tank → Drain") == "= 37"
}

test "a flow that can't be drawn is refused with the reason" {
  tab = open_rows(two_lines)
  tab.drag("Add a flow from Tank", card("Rain"))
  expect tab.is_visible("Nothing flows into a source.")
  tab.drag("Add a flow from Tank", card("Drain"))
  expect tab.is_visible("Those two are already joined.") and tab.is_disabled("Undo")
}

test "a flow that's dropped on the desk can end at a new place" {
  tab = open_rows(two_lines)
  pull_away(tab, "Add a flow from Tank")
  expect tab.texts(css(".refusing .face")) == ["Well", "Drain", "Rain"]
  tab.pointer_up()
  tab.click("New junction")
  enter(tab, "New name", "Filter")
  expect amount(tab, "Tank → Filter") == "= 0"
  expect tab.is_visible("The drawing isn't finished")
  expect tab.is_visible("Filter has no way out yet, so nothing can pass through it.")
}

test "a handle that's clicked, tapped or pressed lists where its flow could go" {
  tab = open_rows(two_lines)
  handle = "Add a flow from Rain"
  match each("mouse", "finger", "keyboard") {
    "mouse" => tab.click(handle)
    "finger" => tab.tap(handle)
    else => tab.press_in(handle, "enter")
  }

  expect tab.texts(role(:menuitem)) == ["New junction", "New destination", "To Tank", "To Drain"]
  tab.click("To Drain")
  expect tab.is_focused("Amount of Rain → Drain")
}

test "the arrow keys move a card, and Tidy puts it back in line" {
  tab = open_rows(two_lines)
  before = tab.bounding_box(card("Tank"))
  tab.press_in(card("Tank"), "down")
  expect tab.bounding_box(card("Tank")).y > before.y
  tab.click("Tidy")
  expect tab.bounding_box(card("Tank")) == before
}

test "a double click on the desk adds a place there" {
  tab = open_rows("")
  tab.point_at(css(".desk"), 300.0, 500.0)
  tab.double_click(css(".desk"))
  tab.click("New source")
  expect tab.bounding_box(css(".place")).x == 300.0 - card_width / 2.0
}
