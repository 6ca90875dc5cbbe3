// Steps that the page tests share.
import json
import test_tabs { BrowserTab, css, open_tab }
import ./layout/tidy { tidy_up }
import ./rules/diagram { Diagram }
import ./rules/sheet { read_sheet }

pub const tank = "Well,Tank,100\nTank,Hall,60\nTank,Yard\nTank,Leak"

// With meters that are accurate to 2%, it has a gap, a contradiction and a blank beside each.
pub const mixed_site =
  "Well,Tank,100\nTank,Hall\nHall,Drain,99\nRain,Pond,10\nPond,Ditch,5\nDitch,Sewer"

const slot = "diagram"

// Unlike two Diagrams, two of these differ if their flows are in a different order.
pub fn saved_text(tab: BrowserTab) -> Text {
  tab.stored(:unsent, slot) else panic("it has been saved")
}

pub fn saved_diagram(tab: BrowserTab) -> Diagram { json.decode<Diagram>(saved_text(tab)) }

pub fn places_and_flows(tab: BrowserTab) -> (Int, Int) {
  diagram = saved_diagram(tab)
  (diagram.places.size, diagram.flows.size)
}

// Saves as another tab would. A tab that's frozen, or kept for the Back button, doesn't hear of it.
pub fn save_elsewhere(tab: BrowserTab, text: Str, is_heard: Bool = true) {
  tab.store(:unsent, slot, text, is_heard)
}

// Opens the page on a saved diagram, which is written as rows of from, to and amount.
pub fn open_rows(rows: Str) -> BrowserTab {
  var diagram = read_sheet(rows) catch _ { panic("the test's rows are valid") }
  tidy_up(edit diagram)
  tab = open_tab("/")
  save_elsewhere(tab, json.encode(diagram))
  tab.reload()
  tab
}

pub fn open_rows_at(accuracy: Str, rows: Str) -> BrowserTab {
  tab = open_rows(rows)
  enter(tab, diagram_accuracy, accuracy)
  tab
}

pub fn enter(tab: BrowserTab, field: Str, text: Str) {
  tab.type(field, text)
  tab.press("enter")
}

pub fn press_keys(tab: BrowserTab, keys: Str) {
  for key in keys.words() { tab.press(key) }
}

pub fn select_all_in(tab: BrowserTab, field: Str) {
  tab.click(field)
  tab.press("ctrl+a")
}

pub type Elsewhere = window | tab

// A browser tells the focused element of a look elsewhere, though it keeps the focus. `hide` alone
// doesn't.
pub fn look_at(tab: BrowserTab, elsewhere: Elsewhere) {
  for event in ["change", "blur"] { tab.fire_event(css(":focus"), event) }
  if elsewhere == :tab {
    tab.hide()
    tab.show()
  }

  if tab.count(css(":focus")) > 0 { tab.fire_event(css(":focus"), "focus") }
}

pub const search_box = css(".sheet input[type=search]")
pub const diagram_accuracy = "Meters are accurate to"

pub fn pick(tab: BrowserTab, menu: Str, item: Str) {
  tab.click(menu)
  tab.click(css("[role=menuitem]", showing: item))
}

pub fn paste_rows(tab: BrowserTab, rows: Str) {
  pick(tab, "File", "Open a file")
  tab.paste("Or paste rows", rows)
  tab.click("Draw these rows")
}

// What a flow's field shows, whether it was typed or not.
pub fn amount(tab: BrowserTab, flow: Str) -> Text {
  field = "Amount of {flow}"
  tab.value(field) + (tab.attribute(field, "placeholder") else "")
}

pub fn card(name: Str) -> Text { css(".place .face", text: name) }

pub fn downloaded_table(tab: BrowserTab) -> List<Text> {
  tab.click("Table")
  tab.click("Download CSV")
  sheet = tab.downloads().last()?.body.utf8_lossy() else panic("it was downloaded")
  sheet.replace("\u{feff}", "").lines().map(line => "{line}")
}
