import json
import test_tabs { BrowserTab, css }
import ../helpers {
  amount, card, downloaded_table, enter, open_rows, save_elsewhere, saved_diagram, saved_text,
}

with test_tabs

const item = css("[role=menuitem]")
const title = css(".inspector h3")
const misspelled = "Well,Tank,100\nTanks,Hall,60\nTanks,Yard"

fn merge(tab: BrowserTab, gone: Str, kept: Str) {
  tab.click(card(gone))
  tab.click("Merge into")
  tab.click(css("[role=menuitem]", text: kept))
}

fn refusal(first: Str, own: Str) -> Text {
  "Nothing was merged. {first} and {own} would become one flow, but a typed amount stands for just one pipe. Delete one of them, or clear their amounts."
}

fn table_rows(tab: BrowserTab) -> List<Text> { downloaded_table(tab)[1..].map(row => copy row) }

test "a stray source and a stray destination become one junction, until Undo" {
  tab = open_rows(misspelled)
  before = saved_text(tab)
  expect tab.is_visible("Tank, a destination") and tab.is_visible("Tanks, a source")
  tab.click(card("Tanks"))
  tab.click("Merge into")
  expect tab.texts(item) == ["Hall", "Tank", "Well", "Yard"]
  tab.click(css("[role=menuitem]", text: "Tank"))
  expect tab.texts(css(".face")) == ["Well", "Tank", "Hall", "Yard"]
  expect tab.texts(title) == ["Tank"] and tab.value("Kind") == "junction"
  expect saved_diagram(tab).place(2).spot == json.decode<Diagram>(before).place(2).spot
  expect tab.count(css(".toast")) == 0
  table: List<Text> = [
    "From,To,Typed,Deduced,At least,At most,Status",
    "Well,Tank,100,,,,Typed",
    "Tank,Hall,60,,,,Typed",
    "Tank,Yard,,40,,,Deduced",
  ]
  expect downloaded_table(tab) == table

  tab.click("Undo")
  expect saved_text(tab) == before and tab.is_disabled("Undo")
  expect table_rows(tab)[2] == "Tanks,Yard,,,0,,Unknown"
  tab.click("Redo")
  tab.reload()
  expect downloaded_table(tab) == table
}

test "a merge goes ahead though it makes a contradiction" {
  tab = open_rows(misspelled.replace("60", "120"))
  merge(tab, "Tanks", "Tank")
  expect tab.texts(css(".disagreement :is(h3, p)")) == [
    "Tank doesn't balance",
    "The figures have 100 going in and at least 120 coming out, so at least 20 comes from nowhere.",
  ]
  expect table_rows(tab)
    == ["Well,Tank,100,,,,Disputed", "Tank,Hall,120,,,,Disputed", "Tank,Yard,,,,,On hold"]
}

test "two sources become one source" {
  tab = open_rows("Well,Tank,70\nBore,Pond,30\nTank,Drain\nPond,Drain")
  merge(tab, "Bore", "Well")
  expect tab.value("Kind") == "source"
  expect tab.value("Amount of Well → Tank") == "70" and tab.value("Amount of Well → Pond") == "30"
  tab.click("Chart")
  expect tab.texts(css(".bar text")).join("|") == "Well|100|Tank|70|Pond|30|Drain|= 100"
}

test "flows keep their own accuracies and their marks" {
  tab = open_rows(
    "From,To,Amount,Accuracy\nWell,Tank,120,2%\nTanks,Hall,45,1%\nTanks,Yard,,10%\nTanks,Leak,,"
  )
  mark = "Hard to measure, so suggest others first"
  tab.click("Amount of Tanks → Yard")
  tab.click(mark)
  merge(tab, "Tanks", "Tank")
  expect tab.texts(css(".plan strong")) == ["Tank → Leak"]
  tab.click("Amount of Tank → Yard")
  expect tab.is_checked(mark)
  expect table_rows(tab)[2..]
    == ["Tank,Yard,,,0,77.85,Unknown,10%", "Tank,Leak,,,0,77.85,Unknown,0%"]
  flows = ["Well → Tank", "Tank → Hall", "Tank → Yard", "Tank → Leak"]
  expect flows.map(flow => tab.value("Accuracy of {flow}")) == ["2%", "1%", "10%", ""]
}

test "repeats become one in the chosen place's row, and the flow between the two goes" {
  tab = open_rows("Hoses,Drain\nWell,Hoses,10\nMains,Washer,20\nWasher,Drain\nWasher,Hoses")
  merge(tab, "Hoses", "Washer")
  expect amount(tab, "Washer → Drain") == "= 30" and tab.count(css(".toast")) == 0
  expect table_rows(tab)
    == ["Well,Washer,10,,,,Typed", "Mains,Washer,20,,,,Typed", "Washer,Drain,,30,,,Deduced"]
}

test "a merge that would lose one of two typed amounts says so, and goes ahead once both are cleared" {
  tab = open_rows("Well,Tank,70\nBore,Tank,30\nTank,Drain")
  before = saved_text(tab)
  merge(tab, "Bore", "Well")
  expect tab.is_visible(refusal("Bore → Tank", "Well → Tank"))
  expect saved_text(tab) == before and tab.is_disabled("Undo") and tab.texts(title) == ["Bore"]

  enter(tab, "Amount of Well → Tank", "")
  enter(tab, "Amount of Bore → Tank", "")
  merge(tab, "Bore", "Well")
  enter(tab, "Amount of Well → Tank", "100")
  expect table_rows(tab) == ["Well,Tank,100,,,,Typed", "Tank,Drain,,100,,,Deduced"]
}

test "the page says which typed amounts went with the flows between the two" {
  tab = open_rows("Well,Tank,9\nTank,Tanks,1200\nTanks,Tank,0.5\nTanks,Drain")
  merge(tab, "Tanks", "Tank")
  expect tab.is_visible(
    "The merge removed Tank → Tanks (typed 1,200) and Tanks → Tank (typed 0.5), between the two places. Undo takes it back."
  )
  expect table_rows(tab) == ["Well,Tank,9,,,,Typed", "Tank,Drain,,9,,,Deduced"]
}

test "an amount that went with a merge is given in the diagram's unit" {
  tab = open_rows("Well,Tank,9\nTank,Tanks,9\nTanks,Drain")
  enter(tab, "Unit", "kg")
  merge(tab, "Tanks", "Tank")
  expect tab.is_visible(
    "The merge removed Tank → Tanks (typed 9 kg), between the two places. Undo takes it back."
  )
  expect amount(tab, "Tank → Drain") == "= 9"
}

test "a merge that would join a typed flow to a blank one is refused, until the amount is cleared" {
  tab = open_rows("Well,Tank,70\nBore,Tank\nTank,Hall,100")
  before = saved_text(tab)
  for (gone, kept) in [("Bore", "Well"), ("Well", "Bore")] {
    merge(tab, gone, kept)
    expect saved_text(tab) == before and tab.is_disabled("Undo")
    expect tab.is_visible(refusal("{gone} → Tank", "{kept} → Tank"))
    expect amount(tab, "Bore → Tank") == "= 30"
  }

  enter(tab, "Amount of Well → Tank", "")
  merge(tab, "Bore", "Well")
  expect amount(tab, "Well → Tank") == "= 100"
}

test "once the blank one is deleted, the typed one is merged with its own accuracy" {
  tab = open_rows(
    "From,To,Amount,Accuracy\nWell,Tank,,\nBore,Tank,70,10%\nTank,Hall,50,\nTank,Drain,,"
  )
  merge(tab, "Bore", "Well")
  tab.click("Amount of Tank → Drain")
  expect tab.texts(css(".verdict")) == ["It could be 13 or more."]
  expect tab.is_visible(refusal("Bore → Tank", "Well → Tank"))

  tab.click("Amount of Well → Tank")
  tab.click("Delete")
  merge(tab, "Bore", "Well")
  expect table_rows(tab)
    == ["Well,Tank,70,,,,Typed,10%", "Tank,Hall,50,,,,Typed,0%", "Tank,Drain,,20,13,27,Deduced,0%"]
  expect tab.value("Accuracy of Well → Tank") == "10%"
}

test "the keyboard can look through the places, back out, merge and undo" {
  tab = open_rows(misspelled)
  before = saved_text(tab)
  tab.press_in(card("Tanks"), "ctrl+enter")

  // The menu comes after two buttons and two fields.
  for _ in 0..5 { tab.press("tab") }
  for key in ["enter", "down", "down", "delete", "escape"] { tab.press(key) }
  expect tab.is_focused("Merge into") and saved_text(tab) == before

  for key in ["enter", "t", "enter"] { tab.press(key) }
  expect amount(tab, "Tank → Yard") == "= 40"
  expect tab.texts(title) == ["Tank"] and tab.is_focused(title)
  tab.press("ctrl+z")
  expect saved_text(tab) == before
}

test "the places are in alphabetical order, whatever their capitals and accents" {
  tab = open_rows("Well,Zinc bath\nWell,boiler\nWell,Étuve\nWell,Cooler\nWell,Filter")
  tab.click(card("Well"))
  tab.click("Merge into")
  expect tab.texts(item) == ["boiler", "Cooler", "Étuve", "Filter", "Zinc bath"]
}

test "a place can be merged into its namesake, and then has nothing left to merge into" {
  tab = open_rows("Tank,Tanks")
  tab.click(card("Tanks"))
  tab.type("Name", "Tank")
  tab.click("Merge into")
  expect tab.texts(css(".face")) == ["Tank", "Tank"] and tab.texts(item) == ["Tank"]
  tab.click(item)
  expect tab.texts(css(".face")) == ["Tank"] and tab.texts(title) == ["Tank"]
  expect not tab.is_visible("Merge into")
}

test "a merge is judged by what another tab has saved, even if this one hasn't heard" {
  tab = open_rows("Well,Tank,70\nBore,Tank")
  var newer = saved_diagram(tab)
  is_deleted = each(true, false)
  if is_deleted {
    newer.remove_place(1)
  } else {
    newer.type_amount(newer.flows.keys()[1], some(30))
  }

  tab.click(card("Bore"))
  tab.click("Merge into")
  save_elsewhere(tab, json.encode(newer), is_heard: false)
  tab.click(css("[role=menuitem]", text: "Well"))
  reason = if is_deleted {
    "That place is no longer in the diagram."
  } else {
    refusal("Bore → Tank", "Well → Tank")
  }

  expect tab.has_text(css(".toast"), reason) and saved_text(tab) == json.encode(newer)
}

test "the largest diagram lists every other place, and merges the two that have the most flows" {
  set_time_limit(2m)
  var rows = "Bore,Well\nT0,T1\nT1,T2\nT2,T3"
  for tank in 0..148 {
    rows += if tank % 2 == 0 {
      "\nBore,T{tank}\nWell,T{tank}"
    } else {
      "\nBore,T{tank},99999999999.9999\nT{tank},Well"
    }
  }

  tab = open_rows(rows)
  tab.focus(card("Bore"))
  tab.click("Merge into")
  expect tab.count(item) == 149
  tab.click(css("[role=menuitem]", text: "Well"))
  expect tab.count(css(".toast")) == 0
  flows = saved_diagram(tab).flows
  expect flows.size == 225 and flows.count((_, flow) => flow.typed == 99999999999.9999) == 74
}
