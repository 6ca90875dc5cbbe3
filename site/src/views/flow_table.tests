import test_tabs { BrowserTab, css, open_tab }
import ../helpers { amount, enter, open_rows, open_rows_at }

with test_tabs

fn open_table() -> BrowserTab {
  tab = open_rows("Well,Tank,0.3\nTank,Hall\nTank,Yard")
  tab.click("Table")
  tab
}

test "typing an amount fills the blank that it settles, and clearing it empties that again" {
  tab = open_table()
  expect tab.texts(css("tbody tr:has(input)"))
    == ["Well Tank Typed", "Tank Hall Unknown 0 to 0.3", "Tank Yard Unknown 0 to 0.3"]
  enter(tab, "Amount of Tank → Hall", "0.1")
  expect amount(tab, "Tank → Hall") == "0.1" and amount(tab, "Tank → Yard") == "= 0.2"
  enter(tab, "Amount of Tank → Hall", "")
  expect amount(tab, "Tank → Hall") == "?" and amount(tab, "Tank → Yard") == "?"
}

test "an entry that can't be read is explained, and the earlier amount stays" {
  tab = open_table()
  enter(tab, "Amount of Well → Tank", "1,5")
  expect tab.has_text(css(".toast"), "“1,5” wasn't entered. Use a point for decimals.")
  expect amount(tab, "Well → Tank") == "0.3" and tab.is_disabled("Undo")
}

test "Escape drops a half-typed entry, and leaves the focus in its field" {
  tab = open_table()
  tab.type("Amount of Well → Tank", "77")
  tab.press("escape")
  expect amount(tab, "Well → Tank") == "0.3" and tab.is_disabled("Undo")
  for key in ["home", "1", "2", "enter"] { tab.press(key) }
  expect amount(tab, "Well → Tank") == "120.3"
}

test "an entry can be undone and redone, and outlasts a reload" {
  tab = open_table()
  enter(tab, "Amount of Well → Tank", "1200")
  tab.click("Undo")
  expect amount(tab, "Well → Tank") == "0.3"
  tab.click("Redo")
  tab.reload()
  tab.click("Table")
  expect amount(tab, "Well → Tank") == "1,200"
}

test "Undo can't erase what another tab has typed" {
  tab = open_table()
  enter(tab, "Amount of Well → Tank", "9")
  other = open_tab("/")
  other.click("Table")
  enter(other, "Amount of Tank → Hall", "2")
  expect amount(tab, "Tank → Yard") == "= 7" and tab.is_disabled("Undo")
}

test "the page goes on working when the browser can't save" {
  tab = open_table()
  tab.set_storage_full(true)
  enter(tab, "Amount of Tank → Hall", "0.1")
  expect amount(tab, "Tank → Yard") == "= 0.2"
}

test "amounts sort as numbers, whether typed or deduced" {
  tab = open_rows("Well,Tank,100\nTank,Hall,9\nTank,Yard")
  tab.click("Table")
  tab.click(css("th button", text: "Amount"))
  expect tab.texts(css("tbody tr:has(input)"))
    == ["Tank Hall Typed", "Tank Yard Deduced", "Well Tank Typed"]
}

test "a deduced flow shows its range in the table and its details, unless that's one value" {
  tab = open_rows_at("2", "Well,Tank,100\nTank,Hall,99\nHall,Drain\nRain,Pond,0\nPond,Drain")
  tab.click("Amount of Hall → Drain")
  expect tab.texts(css(".verdict"))
    == ["The readings make it 99. Within their margins, it could be 98 to 100.98."]
  tab.click("Table")
  expect tab.texts(css("tbody tr:has(input.deduced)"))
    == ["Hall Drain Deduced 98 to 100.98", "Pond Drain Deduced"]
}
