// Steps that the page tests share.
import json
import test_tabs { BrowserTab, css, open_tab }
import ./layout/tidy { tidy_up }
import ./rules/sheet { read_sheet }

// Opens the page on a saved diagram, which is written as rows of from, to and amount.
pub fn open_rows(rows: Str) -> BrowserTab {
  var diagram = read_sheet(rows) catch _ { panic("the test's rows are valid") }
  tidy_up(edit diagram)
  tab = open_tab("/")
  tab.store(:unsent, "diagram", json.encode(diagram))
  tab.reload()
  tab
}

pub fn open_rows_at(accuracy: Str, rows: Str) -> BrowserTab {
  tab = open_rows(rows)
  enter(tab, diagram_accuracy, accuracy)
  tab
}

pub fn enter(tab: BrowserTab, field: Str, text: Str) {
  tab.type(field, text)
  tab.press("enter")
}

pub const diagram_accuracy = "Meters are accurate to"

pub fn pick(tab: BrowserTab, menu: Str, item: Str) {
  tab.click(menu)
  tab.click(css("[role=menuitem]", showing: item))
}

// What a flow's field shows, whether it was typed or not.
pub fn amount(tab: BrowserTab, flow: Str) -> Text {
  field = "Amount of {flow}"
  tab.value(field) + (tab.attribute(field, "placeholder") else "")
}

pub fn card(name: Str) -> Text { css(".place .face", text: name) }

pub fn downloaded_table(tab: BrowserTab) -> List<Text> {
  tab.click("Table")
  tab.click("Download CSV")
  sheet = tab.downloads().last()?.body.utf8_lossy() else panic("it was downloaded")
  sheet.replace("\u{feff}", "").lines().map(line => "{line}")
}
