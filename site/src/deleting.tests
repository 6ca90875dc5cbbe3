// When Backspace and Delete delete what's chosen, and what the page then says.
import test_tabs { BrowserTab, css }
import ./helpers {
  amount, card, diagram_accuracy, enter, look_at, open_rows, pick, press_keys, save_elsewhere,
  saved_diagram, saved_text, search_box, tank,
}

with test_tabs

fn places_and_flows(tab: BrowserTab) -> (Int, Int) {
  diagram = saved_diagram(tab)
  (diagram.places.size, diagram.flows.size)
}

test "Backspace deletes nothing after a reading has left a searched table" {
  tab = open_rows(tank)
  tab.click(card("Tank"))
  tab.click("Table")
  tab.type(search_box, "Unknown")
  enter(tab, "Amount of Tank → Yard", "15")
  tab.press("backspace")
  expect places_and_flows(tab) == (5, 4)
  tab.click("Drawing")
  expect amount(tab, "Tank → Leak") == "= 25"
}

test "the keys delete nothing in the chart or the table" {
  tab = open_rows(tank)
  tab.click(card("Tank"))
  for shown in ["Chart", "Table"] {
    tab.click(shown)
    press_keys(tab, "delete backspace")
    expect places_and_flows(tab) == (5, 4)
  }
}

test "the keys delete nothing from the side panel, though nothing has been typed" {
  tab = open_rows(tank)
  tab.click(card("Tank"))
  press_keys(tab, "ctrl+enter delete backspace")
  expect tab.is_focused(css("#details")) and places_and_flows(tab) == (5, 4)
  tab.click(card("Tank"))
  tab.press("backspace")
  expect places_and_flows(tab) == (4, 0)
}

test "Backspace after a mistyped name deletes nothing" {
  set_time_limit(2m)
  tab = open_rows(tank)
  tab.double_click(card("Tank"))
  tab.type("New name", "Main tanj")
  if each(true, false) { tab.press("enter") } else { look_at(tab, :tab) }
  tab.press("backspace")
  expect places_and_flows(tab) == (5, 4)
}

test "deleting a place says which readings went with it, and one Undo brings it all back" {
  tab = open_rows(tank)
  before = saved_diagram(tab)
  tab.click(card("Tank"))
  tab.press("delete")
  expect places_and_flows(tab) == (4, 0)
  expect tab.is_visible(
    "Deleted Tank and its 4 flows, with the readings of Well → Tank (100) and Tank → Hall (60). Undo brings it all back."
  )
  tab.click("Undo")
  expect saved_diagram(tab) == before
}

test "the Delete button says what went too, but only if a reading did" {
  tab = open_rows("Well,Tank,100\nTank,Hall,0\nTank,Yard\nTank,Leak")
  enter(tab, "Unit", "kg")
  for target in [card("Leak"), "Amount of Tank → Yard", "Amount of Tank → Hall", card("Well")] {
    tab.focus(target)
    tab.click("Delete")
  }

  expect places_and_flows(tab) == (3, 0)
  expect tab.texts(css(".toast")).sorted() == [
    "Deleted Tank → Hall, with its reading of 0 kg. Undo brings it back. ×",
    "Deleted Well and its flow, with the reading of Well → Tank (100 kg). Undo brings it all back. ×",
  ]
}

test "a deletion names four readings, but of five it names three and counts the rest" {
  tab = open_rows("Well,Tank,10\nTank,A,1\nTank,B,2\nTank,C,3\nTank,D")
  start = "Deleted Tank and its 5 flows, with the readings of Well → Tank (10), Tank → A (1), Tank → B (2)"
  tab.press_in(card("Tank"), "delete")
  expect tab.is_visible("{start} and Tank → C (3). Undo brings it all back.")
  tab.click("Undo")
  enter(tab, "Amount of Tank → D", "4")
  tab.focus(card("Tank"))
  tab.click("Delete")
  expect tab.is_visible("{start} and 2 more. Undo brings it all back.")
}

test "deleting the busiest place of the largest diagram names a few readings, and counts the rest" {
  set_time_limit(2m)
  var rows = "In,Out\nT0,T1\nT1,T2\nT2,T3"
  for i in 0..148 { rows += "\nIn,T{i},{i}\nT{i},Out" }
  tab = open_rows(rows)
  tab.press_in(card("In"), "delete")
  expect places_and_flows(tab) == (149, 151)
  expect tab.is_visible(
    "Deleted In and its 149 flows, with the readings of In → T0 (0), In → T1 (1), In → T2 (2) and 145 more. Undo brings it all back."
  )
}

// Each is a way to go on from typing without choosing anything.
const endings: List<Text> = [
  "enter", "enter enter", "enter space", "enter f2 escape", "escape", "ctrl+z", "tab", "shift+tab",
  "click", "look", "enter look", "escape look",
]

test "after typing in any field, however that ends, the keys delete nothing" {
  set_time_limit(5m)
  (chosen, field) = each(
    (card("Tank"), "Title"),
    (card("Tank"), "New name"),
    (card("Leak"), "New name"),
    (card("Tank"), "Name"),
    (card("Tank"), diagram_accuracy),
    (card("Tank"), "Reading of Tank → Yard"),
    ("Amount of Well → Tank", "Amount of Well → Tank"),
    ("Amount of Tank → Yard", "Own accuracy of Tank → Yard"),
  )
  tab = open_rows(tank)
  before = saved_text(tab)
  for ending in endings {
    tab.click(chosen)
    if field == "New name" { tab.press("f2") }
    tab.type(field, "7")
    for step in ending.words() {
      match step {
        "click" => tab.click(css("h1"))
        "look" => look_at(tab, :tab)
        else => tab.press(step)
      }
    }

    press_keys(tab, "backspace delete")
    expect (ending, places_and_flows(tab)) == (ending, (5, 4))
    tab.click(css("h1"))
    save_elsewhere(tab, before)
  }
}

test "nor do they back in the drawing, after typing in the search box or the paste box" {
  tab = open_rows(tank)
  tab.click(card("Tank"))
  if each(true, false) {
    tab.click("Table")
    tab.type(search_box, "Yard")
  } else {
    pick(tab, "File", "Open a file")
    tab.type("Or paste rows", "Rain")
    tab.click("Cancel")
  }

  tab.click("Drawing")
  press_keys(tab, "backspace delete")
  expect places_and_flows(tab) == (5, 4)
}

test "once something has been chosen again, in any way, either key deletes it" {
  set_time_limit(3m)
  key = each("backspace", "delete")
  tab = open_rows(tank)
  before = saved_text(tab)
  for (way, left) in [
    ("card", (4, 0)), ("keyboard", (4, 0)), ("wire", (5, 3)), ("amount", (5, 3)),
    ("ribbon", (5, 3)), ("new place", (5, 4)), ("new flow", (5, 4)),
  ] {
    tab.double_click(card("Tank"))
    enter(tab, "New name", "Vat")
    match way {
      "card" => tab.click(card("Vat"))
      "keyboard" => press_keys(tab, "tab shift+tab")
      "wire" => tab.fire_event(css(".wire:first-child"), "click")
      "amount" => tab.click("Amount of Vat → Hall")
      "ribbon" => {
        tab.click("Chart")
        tab.click("Vat → Hall: 60")
        tab.click("Drawing")
      }
      "new place" => {
        tab.click("Add a source")
        tab.press("enter")
      }
      else => tab.drag("Add a flow from Well", card("Hall"))
    }

    tab.press_in("Drawing", key)
    expect (way, places_and_flows(tab)) == (way, left)
    save_elsewhere(tab, before)
  }
}
