// What becomes of typing that isn't yet entered. The keys that undo it are tested in
// views/entry_field.tests.
import json
import test_tabs { BrowserTab, css, open_tab }
import ../helpers {
  Elsewhere, amount, card, diagram_accuracy, enter, look_at, open_rows, paste_rows, press_keys,
  save_elsewhere, saved_diagram, saved_text, search_box, select_all_in, tank,
}
import ../rules/diagram { Route }

with test_tabs

// ## The ways that an entry ends

const site = "Well,Tank,30\nTank,Air\nTank,Drain"

fn tap_the_desk(tab: BrowserTab) {
  tab.finger_down(css(".desk"), 30.0, 620.0)
  tab.finger_up()
}

test "a name is kept when a finger taps the desk" {
  tab = open_rows("")
  tab.tap("Add a source")
  tab.type("New name", "Mains")
  tap_the_desk(tab)
  expect tab.texts(css(".face")) == ["Mains"]
}

test "an amount is kept when the page is reloaded before Enter" {
  tab = open_rows(site)
  tab.type("Amount of Tank → Air", "7")
  tab.reload()
  expect amount(tab, "Tank → Air") == "7"
}

test "an amount that ends in a point is saved by a reload" {
  tab = open_rows(tank)
  tab.type("Amount of Tank → Yard", "2.")
  tab.reload()
  expect amount(tab, "Tank → Yard") == "2"
}

table Box    | label: Str {
  title      | "Title"
  unit       | "Unit"
  card_name  | "New name"
  panel_name | "Name"
  wire       | "Amount of Well → Tank"
  ledger     | "Figure of Well → Tank"
  reading    | "Reading of Tank → Air"
}

// Starts again from `before`, and types in the box. Returns the diagram with that entered.
fn type_in(tab: BrowserTab, box: Box, before: Diagram) -> Diagram {
  save_elsewhere(tab, json.encode(before))
  tab.press_in(card("Tank"), "f2")
  tab.type(box.label, "1,234.5")

  var after = copy before
  match box {
    :title => after.title = "1,234.5"
    :unit => after.unit = "1,234.5"
    :card_name | :panel_name => after.rename(2, "1,234.5")
    :wire | :ledger => after.type_amount(Route { from: 1, to: 2 }, some(1234.5))
    :reading => after.type_amount(Route { from: 2, to: 3 }, some(1234.5))
  }

  after
}

type Ending = enter | tap_elsewhere | turn_the_screen | reload | escape

test "however an entry ends, just what was typed is saved, unless it's by Escape" {
  set_time_limit(5m)
  ending = each(Ending.all)
  tab = open_rows(site)
  before = saved_diagram(tab)
  for box in Box.all {
    after = type_in(tab, box, before)
    match ending {
      :enter => tab.press("enter")
      :tap_elsewhere => tap_the_desk(tab)
      :turn_the_screen => {
        tab.resize(700, 1280)
        tab.click("Drawing")
      }
      :reload => tab.reload()
      :escape => {
        tab.press("escape")
        tab.click("Drawing")
      }
    }

    expect (box, saved_diagram(tab)) == (box, if ending == :escape { before } else { after })
    tab.resize(1280, 800)
  }
}

// ## A look at another tab or window, which doesn't end it

test "in any field, a switch to another app saves just what was typed, and enters nothing" {
  set_time_limit(2m)
  tab = open_rows(site)
  before = saved_diagram(tab)
  for box in Box.all {
    after = type_in(tab, box, before)
    tab.hide()
    expect (box, saved_diagram(tab)) == (box, after)
    tab.show()
    expect tab.is_focused(box.label) and tab.is_disabled("Undo")
  }
}

test "an amount can be typed on after a look elsewhere" {
  set_time_limit(2m)
  tab = open_rows(tank)
  elsewhere = each(Elsewhere.all)
  for (flow, before, after, typed, leak) in [
    ("Tank → Yard", "2 .", "5", "2.5", "= 37.5"),
    ("Tank → Yard", "0 . 0", "5", "0.05", "= 39.95"),
    ("Well → Tank", "1 ,", "2 0 0", "1,200", "= 1,139.95"),
  ] {
    select_all_in(tab, "Amount of {flow}")
    press_keys(tab, before)
    look_at(tab, elsewhere)
    press_keys(tab, "{after} enter")
    expect amount(tab, flow) == typed and amount(tab, "Tank → Leak") == leak
  }

  expect tab.count(css(".toast")) == 0
}

test "an accuracy can be typed on after a look elsewhere" {
  tab = open_rows(tank)
  select_all_in(tab, diagram_accuracy)
  press_keys(tab, "1 .")
  look_at(tab, each(Elsewhere.all))
  press_keys(tab, "5 enter")
  expect tab.value(diagram_accuracy) == "1.5%" and tab.count(css(".toast")) == 0
}

// An entry would take the last two fields off the page.
test "in any field, a look elsewhere after each key makes no difference to the entry" {
  set_time_limit(5m)
  tab = open_rows(tank)
  before = saved_diagram(tab)
  for (field, text) in [
    ("Title", "A b"),
    ("Unit", "t a"),
    ("New name", "A b"),
    ("Name", "A b"),
    (diagram_accuracy, "1.05"),
    ("Own accuracy of Tank → Yard", "0.5%"),
    ("Amount of Well → Tank", "1,020.05"),
    ("Figure of Tank → Hall", "0.05"),
    ("Reading of Tank → Yard", "2.05"),
    ("Amount of Tank → Leak", "2.05"),
  ] {
    match field {
      "New name" => tab.double_click(card("Tank"))
      "Name" | "Figure of Tank → Hall" => tab.click(card("Tank"))
      "Own accuracy of Tank → Yard" => tab.click("Amount of Tank → Yard")
      "Amount of Tank → Leak" => {
        tab.click("Table")
        tab.type(search_box, "Unknown")
      }
      else => {}
    }

    tab.press_in(field, "ctrl+a")
    for at in 0..text.size {
      tab.press(if text[at] == ' ' { "space" } else { text[at..at + 1] })
      look_at(tab, Elsewhere.all[at % 2])
      expect tab.is_focused(field) and tab.value(field) == text[..at + 1]
    }

    tab.press("enter")
    after = saved_diagram(tab)
    tab.click("Undo")
    expect after != before and saved_diagram(tab) == before and tab.is_disabled("Undo")
  }

  expect tab.count(css(".toast")) == 0
}

test "typing that a look has saved can still be entered, dropped or refused" {
  tab = open_rows(tank)
  for (keys, kept) in [("escape", "60"), ("ctrl+z", "60"), ("x enter", "60"), ("enter", "2")] {
    tab.type("Amount of Tank → Hall", "2.")
    look_at(tab, :tab)
    press_keys(tab, keys)
    expect amount(tab, "Tank → Hall") == kept and tab.is_disabled("Undo") == (kept == "60")
    tab.reload()
    expect amount(tab, "Tank → Hall") == kept
  }
}

test "a look at typing that can't be read takes back what an earlier look saved" {
  tab = open_rows(tank)
  field = "Amount of Tank → Hall"
  select_all_in(tab, field)
  tab.press("1")
  look_at(tab, :tab)
  press_keys(tab, ", 2")
  look_at(tab, :tab)
  expect tab.value(field) == "1,2"
  tab.reload()
  expect amount(tab, "Tank → Hall") == "60"
}

test "typing that a look has saved is one step for the Undo button" {
  tab = open_rows("")
  paste_rows(tab, tank)
  tab.type("Amount of Tank → Yard", "2.")
  look_at(tab, :tab)
  tab.click("Undo")
  expect amount(tab, "Tank → Hall") == "60" and amount(tab, "Tank → Yard") == "?"
  tab.click("Redo")
  expect amount(tab, "Tank → Yard") == "2" and amount(tab, "Tank → Leak") == "= 38"
}

test "typing that a look has saved counts as entered once a command is run on top of it" {
  tab = open_rows(tank)
  tab.type("Reading of Tank → Yard", "2.")
  look_at(tab, :tab)
  tab.fire_event("Tidy", "click")
  expect amount(tab, "Tank → Leak") == "= 38"
  tab.click("Undo")
  expect amount(tab, "Tank → Yard") == "?" and tab.is_disabled("Undo")
}

// ## Another tab that saves meanwhile

test "typing can go on after another tab has changed something else" {
  tab = open_rows(tank)
  tab.type("Amount of Tank → Yard", "2.")
  tab.hide()
  other = open_tab("/")
  enter(other, "Amount of Tank → Hall", "50")
  tab.show()
  press_keys(tab, "5 enter")
  expect amount(tab, "Tank → Yard") == "2.5" and amount(other, "Tank → Leak") == "= 47.5"
}

test "typing that was left doesn't replace another tab's, or get into another diagram" {
  set_time_limit(2m)
  tab = open_rows(tank)

  // The other tab's change takes the second of these off the page.
  tab.type(each("Amount of Tank → Yard", "Reading of Tank → Yard"), "2.")
  tab.hide()
  other = open_tab("/")
  if each(true, false) {
    enter(other, "Amount of Tank → Yard", "30")
  } else {
    paste_rows(other, "Gas,Boiler,500\nBoiler,Heat\nBoiler,Flue")
  }

  theirs = saved_diagram(other)
  tab.show()
  tab.press("enter")
  expect saved_diagram(tab) == theirs
}

test "nor does it if its tab hasn't heard of the other's save" {
  tab = open_rows(tank)
  before = saved_text(tab)
  tab.type("Amount of Tank → Yard", "2.")
  tab.hide()
  save_elsewhere(tab, before, is_heard: false)
  if each(true, false) {
    tab.show()
    tab.press("enter")
  }

  tab.reload()
  expect saved_text(tab) == before
}
