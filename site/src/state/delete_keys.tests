// When Backspace and Delete delete what's chosen. What the page then says is in selection.tests.
import test_tabs { css }
import ../helpers {
  amount, card, diagram_accuracy, enter, look_at, open_rows, pick, places_and_flows, press_keys,
  save_elsewhere, saved_text, search_box, tank,
}

with test_tabs

const line = "Well,Tank,30\nTank,Drain"

// ## Where the keys delete

test "the keys delete, undo and redo" {
  tab = open_rows(line)
  tab.click(card("Tank"))
  tab.press("delete")
  expect tab.texts(css(".face")) == ["Well", "Drain"]
  tab.press("ctrl+z")
  expect amount(tab, "Well → Tank") == "30"
  tab.press("ctrl+shift+z")
  expect tab.is_visible("No flows yet")
}

test "Delete in an amount's field leaves the flow alone" {
  tab = open_rows(line)
  tab.press_in("Amount of Tank → Drain", "delete")
  expect amount(tab, "Tank → Drain") == "= 30"
}

test "the keys delete nothing in the chart or the table" {
  tab = open_rows(tank)
  tab.click(card("Tank"))
  for shown in ["Chart", "Table"] {
    tab.click(shown)
    press_keys(tab, "delete backspace")
    expect places_and_flows(tab) == (5, 4)
  }
}

test "the keys delete nothing from the side panel, though nothing has been typed" {
  tab = open_rows(tank)
  tab.click(card("Tank"))
  press_keys(tab, "ctrl+enter delete backspace")
  expect tab.is_focused(css("#details")) and places_and_flows(tab) == (5, 4)
  tab.click(card("Tank"))
  tab.press("backspace")
  expect places_and_flows(tab) == (4, 0)
}

// ## After typing

test "Backspace after a mistyped reading doesn't delete the chosen place" {
  tab = open_rows("Well,Tank,30\nTank,Air\nTank,Drain")
  tab.click(card("Tank"))
  enter(tab, "Reading of Tank → Air", "12")
  tab.press("backspace")
  expect tab.texts(css(".face")) == ["Well", "Tank", "Air", "Drain"]
}

test "the keys that mend an entry delete nothing, even if its field has gone" {
  set_time_limit(2m)
  (chosen, field, text) = each(
    ("Amount of Well → Tank", "Reading of Tank → Air", "12"),
    ("Amount of Well → Tank", "Figure of Pond → Drain", "5"),
    ("Amount of Tank → Air", "Figure of Tank → Air", "12"),
    ("Amount of Tank → Air", "Amount of Tank → Air", "12"),
  )
  tab = open_rows("Well,Tank,30\nTank,Air\nTank,Drain\nRain,Pond,5\nPond,Drain,6")
  tab.click(chosen)
  enter(tab, field, text)
  for key in ["backspace", "delete"] {
    tab.press(key)
    expect tab.count(css(".wire-field")) == 5
  }
}

test "Backspace deletes nothing after a reading has left a searched table" {
  tab = open_rows(tank)
  tab.click(card("Tank"))
  tab.click("Table")
  tab.type(search_box, "Unknown")
  enter(tab, "Amount of Tank → Yard", "15")
  tab.press("backspace")
  expect places_and_flows(tab) == (5, 4)
  tab.click("Drawing")
  expect amount(tab, "Tank → Leak") == "= 25"
}

test "Backspace after a mistyped name deletes nothing" {
  set_time_limit(2m)
  tab = open_rows(tank)
  tab.double_click(card("Tank"))
  tab.type("New name", "Main tanj")
  if each(true, false) { tab.press("enter") } else { look_at(tab, :tab) }
  tab.press("backspace")
  expect places_and_flows(tab) == (5, 4)
}

// Each is a way to go on from typing without choosing anything.
const endings: List<Text> = [
  "enter", "enter enter", "enter space", "enter f2 escape", "escape", "ctrl+z", "tab", "shift+tab",
  "click", "look", "enter look", "escape look",
]

test "after typing in any field, however that ends, the keys delete nothing" {
  set_time_limit(5m)
  (chosen, field) = each(
    (card("Tank"), "Title"),
    (card("Tank"), "New name"),
    (card("Leak"), "New name"),
    (card("Tank"), "Name"),
    (card("Tank"), diagram_accuracy),
    (card("Tank"), "Reading of Tank → Yard"),
    ("Amount of Well → Tank", "Amount of Well → Tank"),
    ("Amount of Tank → Yard", "Own accuracy of Tank → Yard"),
  )
  tab = open_rows(tank)
  before = saved_text(tab)
  for ending in endings {
    tab.click(chosen)
    if field == "New name" { tab.press("f2") }
    tab.type(field, "7")
    for step in ending.words() {
      match step {
        "click" => tab.click(css("h1"))
        "look" => look_at(tab, :tab)
        else => tab.press(step)
      }
    }

    press_keys(tab, "backspace delete")
    expect (ending, places_and_flows(tab)) == (ending, (5, 4))
    tab.click(css("h1"))
    save_elsewhere(tab, before)
  }
}

test "nor do they back in the drawing, after typing in the search box or the paste box" {
  tab = open_rows(tank)
  tab.click(card("Tank"))
  if each(true, false) {
    tab.click("Table")
    tab.type(search_box, "Yard")
  } else {
    pick(tab, "File", "Open a file")
    tab.type("Or paste rows", "Rain")
    tab.click("Cancel")
  }

  tab.click("Drawing")
  press_keys(tab, "backspace delete")
  expect places_and_flows(tab) == (5, 4)
}

test "once something has been chosen again, in any way, either key deletes it" {
  set_time_limit(3m)
  key = each("backspace", "delete")
  tab = open_rows(tank)
  before = saved_text(tab)
  for (way, left) in [
    ("card", (4, 0)), ("keyboard", (4, 0)), ("wire", (5, 3)), ("amount", (5, 3)),
    ("ribbon", (5, 3)), ("new place", (5, 4)), ("new flow", (5, 4)),
  ] {
    tab.double_click(card("Tank"))
    enter(tab, "New name", "Vat")
    match way {
      "card" => tab.click(card("Vat"))
      "keyboard" => press_keys(tab, "tab shift+tab")
      "wire" => tab.fire_event(css(".wire:first-child"), "click")
      "amount" => tab.click("Amount of Vat → Hall")
      "ribbon" => {
        tab.click("Chart")
        tab.click("Vat → Hall: 60")
        tab.click("Drawing")
      }
      "new place" => {
        tab.click("Add a source")
        tab.press("enter")
      }
      else => tab.drag("Add a flow from Well", card("Hall"))
    }

    tab.press_in("Drawing", key)
    expect (way, places_and_flows(tab)) == (way, left)
    save_elsewhere(tab, before)
  }
}
