// When Backspace and Delete delete what's chosen, and what the page then says.
import test_tabs { BrowserTab, css }
import ./helpers {
  amount, card, enter, look_at, open_rows, press_keys, saved_diagram, search_box, tank,
}

with test_tabs

fn places_and_flows(tab: BrowserTab) -> (Int, Int) {
  diagram = saved_diagram(tab)
  (diagram.places.size, diagram.flows.size)
}

test "Backspace deletes nothing after a reading has left a searched table" {
  tab = open_rows(tank)
  tab.click(card("Tank"))
  tab.click("Table")
  tab.type(search_box, "Unknown")
  enter(tab, "Amount of Tank → Yard", "15")
  tab.press("backspace")
  expect places_and_flows(tab) == (5, 4)
  tab.click("Drawing")
  expect amount(tab, "Tank → Leak") == "= 25"
}

test "the keys delete nothing in the chart or the table" {
  tab = open_rows(tank)
  tab.click(card("Tank"))
  for shown in ["Chart", "Table"] {
    tab.click(shown)
    press_keys(tab, "delete backspace")
    expect places_and_flows(tab) == (5, 4)
  }
}

test "Backspace after a mistyped name deletes nothing" {
  set_time_limit(2m)
  tab = open_rows(tank)
  tab.double_click(card("Tank"))
  tab.type("New name", "Main tanj")
  if each(true, false) { tab.press("enter") } else { look_at(tab, :tab) }
  tab.press("backspace")
  expect places_and_flows(tab) == (5, 4)
}

test "deleting a place says which readings went with it, and one Undo brings it all back" {
  tab = open_rows(tank)
  before = saved_diagram(tab)
  tab.click(card("Tank"))
  tab.press("delete")
  expect places_and_flows(tab) == (4, 0)
  expect tab.is_visible(
    "Deleted Tank and its 4 flows, with the readings of Well → Tank (100) and Tank → Hall (60). Undo brings it all back."
  )
  tab.click("Undo")
  expect saved_diagram(tab) == before
}
