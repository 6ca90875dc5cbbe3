// Text that's in a field, and hasn't yet been entered.
import json
import test_tabs { BrowserTab, css }
import ./helpers { amount, card, open_rows, pick, save_elsewhere, saved_diagram }
import ./rules/diagram { Route }

with test_tabs

const site = "Well,Tank,30\nTank,Air\nTank,Drain"

fn tap_the_desk(tab: BrowserTab) {
  tab.finger_down(css(".desk"), 30.0, 620.0)
  tab.finger_up()
}

test "a name is kept when a finger taps the desk" {
  tab = open_rows("")
  tab.tap("Add a source")
  tab.type("New name", "Mains")
  tap_the_desk(tab)
  expect tab.texts(css(".face")) == ["Mains"]
}

test "an amount is kept when the page is reloaded before Enter" {
  tab = open_rows(site)
  tab.type("Amount of Tank → Air", "7")
  tab.reload()
  expect amount(tab, "Tank → Air") == "7"
}

table Box    | label: Str {
  title      | "Title"
  unit       | "Unit"
  card_name  | "New name"
  panel_name | "Name"
  wire       | "Amount of Well → Tank"
  ledger     | "Figure of Well → Tank"
  reading    | "Reading of Tank → Air"
}

type Ending = enter | tap_elsewhere | turn_the_screen | reload | switch_apps | escape

test "however an entry ends, just what was typed is saved, unless it's by Escape" {
  set_time_limit(5m)
  ending = each(Ending.all)
  tab = open_rows(site)
  before = saved_diagram(tab)
  for box in Box.all {
    var after = copy before
    match box {
      :title => after.title = "1,234.5"
      :unit => after.unit = "1,234.5"
      :card_name | :panel_name => after.rename(2, "1,234.5")
      :wire | :ledger => after.type_amount(Route { from: 1, to: 2 }, some(1234.5))
      :reading => after.type_amount(Route { from: 2, to: 3 }, some(1234.5))
    }

    save_elsewhere(tab, json.encode(before))
    tab.press_in(card("Tank"), "f2")
    tab.type(box.label, "1,234.5")
    match ending {
      :enter => tab.press("enter")
      :tap_elsewhere => tap_the_desk(tab)
      :turn_the_screen => {
        tab.resize(700, 1280)
        tab.click("Drawing")
      }
      :reload => tab.reload()
      :switch_apps => tab.hide()
      :escape => {
        tab.press("escape")
        tab.click("Drawing")
      }
    }

    expect (box, saved_diagram(tab)) == (box, if ending == :escape { before } else { after })
    tab.show()
    tab.resize(1280, 800)
  }
}

test "rows that were typed stay until they're drawn or canceled" {
  tab = open_rows(site)
  for ending in ["escape", "reload", "Cancel", "Draw these rows"] {
    pick(tab, "File", "Open a file")
    tab.type("Or paste rows", "Rain,{ending},5")
    match ending {
      "escape" => tab.press("escape")
      "reload" => tab.reload()
      else => tab.click(ending)
    }

    pick(tab, "File", "Open a file")
    is_kept = ending is "escape" | "reload"
    expect tab.value("Or paste rows") == if is_kept { "Rain,{ending},5" } else { "" }
    tab.click("Cancel")
  }
}
