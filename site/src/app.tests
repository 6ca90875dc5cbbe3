import test_tabs { css, open_tab }
import ./helpers {
  amount, card, enter, open_rows, open_rows_at, paste_rows, press_keys, save_elsewhere,
}

with test_tabs

test "README.md's example runs as shown" {
  tab = open_tab("/")
  paste_rows(tab, "Mains,Tank,100\nTank,Kitchen,60\nTank,Garden\nTank,Leak\nKitchen,Drain")
  expect ["Kitchen → Drain", "Tank → Garden", "Tank → Leak"].map(flow => amount(tab, flow))
    == ["= 60", "?", "?"]
  expect tab.texts(css(".plan li div"))
    == ["Tank → Garden Could be 0 to 40. Also settles Tank → Leak."]

  enter(tab, "Reading of Tank → Garden", "25")
  expect amount(tab, "Tank → Leak") == "= 15" and tab.is_visible("Every flow is known")

  tab.click("Amount of Kitchen → Drain")
  press_keys(tab, "7 0 enter")
  expect tab.texts(css(".disagreement :is(h3, p)")) == [
    "Kitchen doesn't balance",
    "The figures have 60 going in and 70 coming out, so 10 comes from nowhere.",
  ]
  expect amount(tab, "Tank → Kitchen") == "60" and amount(tab, "Kitchen → Drain") == "70"

  tab.click("Undo")
  tab.click("Chart")
  expect tab.texts(css(".ribbon-label")) == ["100", "60", "25", "= 15", "= 60"]
  expect tab.count(css(".hatched")) == 2 and tab.count(css(".deduced .hatched")) == 2
}

test "a site can be drawn from nothing, and becomes a chart" {
  tab = open_rows("")
  tab.click("Add a source")
  enter(tab, "New name", "Mains")
  for (from, kind, name) in [
    ("Mains", "junction", "House"), ("House", "destination", "Sewer"),
    ("House", "destination", "Garden"),
  ] {
    tab.press_in("Add a flow from {from}", "enter")
    tab.click("New {kind}")
    enter(tab, "New name", name)
  }

  enter(tab, "Amount of Mains → House", "410")
  enter(tab, "Amount of House → Sewer", "275.5")
  tab.click("Chart")
  expect tab.texts(css(".ribbon-label")) == ["410", "275.5", "= 134.5"]
}

test "Escape calls off a drag" {
  tab = open_rows("Well,Tank,30\nTank,Drain")
  tab.hover(each(card("Tank"), "Add a flow from Well"))
  tab.pointer_down()
  tab.point_at(card("Drain"), 30.0, 30.0)
  tab.press("escape")
  tab.pointer_up()
  expect tab.is_disabled("Undo") and tab.count(css("[role=menu]")) == 0
}

test "the help opens and closes" {
  tab = open_tab("/")
  tab.click("Help")
  expect tab.is_visible("Rename the chosen place")
  for topic in [
    "accuracy",
    "margin",
    "metering gap",
    "pale ribbon",
    "Accuracy column",
    "Merge into",
    "delete one of them, or clear their amounts",
  ] {
    expect tab.has_text(css("dialog[aria-label='How it works']"), topic)
  }

  tab.click("Got it")
  expect not tab.is_visible("Rename the chosen place")
}

test "the help opens at its start, though it's taller than the window" {
  tab = open_tab("/")
  tab.resize(each(1280, 360), 640)
  tab.click("Help")
  expect tab.bounding_box(css("dialog h2", text: "How it works")).y > 0.0
}

test "a damaged save is reported" {
  tab = open_tab("/")
  save_elsewhere(tab, "nonsense")
  tab.reload()
  expect tab.has_text(css(".toast"), "couldn't be read") and tab.value("Title") == "Brewery water"
}

test "every view fits a phone" {
  tab = open_tab("/")
  tab.resize(360, 740)
  for name in ["Chart", "Table", "Drawing"] {
    tab.click(name)
    expect not tab.overflows_horizontally(css("html"))
  }
}

fn largest_rows() -> Text {
  var rows = "Header,Out\nIn,Out,0\nIn,Header,0\nT0,T1,0\nT1,T2,0\nT2,T0,0"
  for tank in 0..147 { rows += "\nIn,T{tank},99999999999.9999\nT{tank},Header" }
  rows
}

test "the largest diagram, with the largest amounts, adds up exactly" {
  set_time_limit(2m)
  tab = open_rows(largest_rows())
  expect tab.texts(css(".summary li")) == ["152 typed", "148 deduced"]
  expect amount(tab, "Header → Out") == "= 14,699,999,999,999.9853"
}

test "the largest diagram, with the largest amounts and margins, has exact ranges" {
  set_time_limit(2m)
  tab = open_rows_at("100", largest_rows())
  expect tab.texts(css(".summary li")) == ["152 typed", "148 deduced"]
  tab.focus("Amount of Header → Out")
  expect tab.texts(css(".verdict")) == [
    "The readings make it 14,699,999,999,999.9853. Within their margins, it could be 0 to 29,399,999,999,999.9706.",
  ]
}

test "random use never breaks the page" {
  set_time_limit(3m)
  open_tab("/").run_random_steps(100)
}
