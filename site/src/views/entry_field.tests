// Ctrl+Z and Ctrl+Shift+Z, while the cursor is in a field.
import test_tabs { css }
import ../commands { action_for }
import ../helpers {
  amount, card, enter, open_rows, paste_rows, pick, press_keys, saved_diagram, search_box,
  select_all_in, tank,
}

with test_tabs

// On a Hebrew keyboard, the Z key types another letter.
expect action_for(KeyEvent { key: "ז", code: "KeyZ", ctrl: true }) == :undo

test "with no typing to drop, Ctrl+Z takes back the last change, and Ctrl+Shift+Z brings it back" {
  tab = open_rows(tank)
  enter(tab, "Amount of Tank → Yard", "25")
  select_all_in(tab, "Amount of Tank → Hall")
  press_keys(tab, "backspace escape ctrl+z enter")
  expect amount(tab, "Tank → Hall") == "60" and amount(tab, "Tank → Yard") == "?"
  tab.press("ctrl+shift+z")
  expect amount(tab, "Tank → Yard") == "25" and amount(tab, "Tank → Leak") == "= 15"
}

test "Ctrl+Z takes back a flow or a place that has just been drawn, and leaves the last reading" {
  tab = open_rows(tank)
  enter(tab, "Amount of Tank → Yard", "25")
  before = saved_diagram(tab)
  tab.drag("Add a flow from Well", card("Hall"))
  expect tab.is_focused("Amount of Well → Hall")
  tab.press("ctrl+z")
  expect saved_diagram(tab) == before and amount(tab, "Tank → Yard") == "25"

  tab.click("Add a source")
  expect tab.is_focused("New name")
  tab.press("ctrl+z")
  expect saved_diagram(tab) == before and amount(tab, "Tank → Yard") == "25"
  tab.press("ctrl+shift+z")
  expect tab.is_visible(card("Source 1")) and tab.count("New name") == 0
}

test "Ctrl+Z takes back a whole entry, or drops typing that isn't yet entered" {
  tab = open_rows("")
  paste_rows(tab, "Well,Tank,100\nTank,Hall,5\nTank,Yard")
  select_all_in(tab, "Amount of Tank → Hall")
  press_keys(tab, "backspace 7 . 5 0 enter ctrl+z enter")
  expect amount(tab, "Tank → Hall") == "5" and amount(tab, "Tank → Yard") == "= 95"
  press_keys(tab, "ctrl+a 8 ctrl+z enter")
  expect amount(tab, "Tank → Hall") == "5" and amount(tab, "Tank → Yard") == "= 95"
}

test "Ctrl+Z in the search box leaves the amounts alone" {
  tab = open_rows(tank)
  tab.click("Table")
  select_all_in(tab, "Amount of Tank → Hall")
  press_keys(tab, "backspace escape")
  tab.click(search_box)
  press_keys(tab, "ctrl+z enter")
  expect amount(tab, "Tank → Hall") == "60" and tab.is_focused(search_box)
}

test "Ctrl+Z in the search box or the paste box takes back just what was typed there" {
  tab = open_rows(tank)
  tab.click("Table")
  enter(tab, "Amount of Tank → Yard", "25")
  box = each(search_box, "Or paste rows")
  if box != search_box { pick(tab, "File", "Open a file") }
  tab.click(box)
  press_keys(tab, "a ctrl+z ctrl+z ctrl+z")
  expect tab.value(box) == "" and tab.is_focused(box)
  tab.press("escape")
  expect amount(tab, "Tank → Yard") == "25"
}

test "Ctrl+Z in a pasted diagram brings back the old one, and carries no amount between them" {
  tab = open_rows(tank)
  tab.click(each("Drawing", "Table"))
  select_all_in(tab, "Amount of Tank → Hall")
  press_keys(tab, "backspace enter")
  paste_rows(tab, "Gas,Boiler,500\nBoiler,Heat\nBoiler,Flue")
  tab.click("Drawing")
  tab.click("Amount of Boiler → Flue")
  tab.press("ctrl+z")
  tab.point_at(css(".desk"), 700.0, 90.0)
  tab.click(css(".desk"))
  expect amount(tab, "Well → Tank") == "100" and amount(tab, "Tank → Hall") == "?"
  tab.click("Redo")
  expect ["Gas → Boiler", "Boiler → Heat", "Boiler → Flue"].map(flow => amount(tab, flow))
    == ["500", "?", "?"]
}
