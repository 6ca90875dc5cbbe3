import test_tabs { css }
import ../helpers { amount, card, enter, open_rows }

with test_tabs

test "a new place is ready to be named, and covers no other" {
  tab = open_rows("")
  expect tab.is_visible("Start with a source")
  tab.click("Add a source")
  tab.press("W")
  tab.press("enter")
  tab.click("Add a source")
  tab.click("Add a source")
  expect tab.is_focused("New name")
  tab.press("escape")
  expect tab.texts(css(".source .face")) == ["W", "Source 1", "Source 2"]
  [first, second, third] = tab.bounding_boxes(css(".place")) else panic("there are three")
  expect not first.overlaps(second) and not second.overlaps(third) and not first.overlaps(third)
}

test "a place is renamed on its card, unless the name is blank or is given up" {
  tab = open_rows("Well,Tank,30\nTank,Drain")
  tab.double_click(card("Tank"))
  enter(tab, "New name", "  ")
  tab.double_click(card("Tank"))
  tab.type("New name", "Mistake")
  tab.press("escape")
  tab.double_click(card("Tank"))
  tab.type("New name", "Cistern")
  tab.click(card("Well"))
  expect amount(tab, "Cistern → Drain") == "= 30" and tab.count("New name") == 0
}
