import test_tabs { BrowserTab, css, open_blank_tab, open_tab, role }
import ../helpers {
  amount, diagram_accuracy, downloaded_table, enter, open_rows, paste_rows, pick, saved_text,
}

with test_tabs

fn open_file(tab: BrowserTab, name: Str, bytes: [u8]) {
  tab.add_file(name, "", bytes)
  tab.drop_files(css(".drop-zone"), [name])
}

test "each example is what its menu item says" {
  tab = open_tab("/")
  pick(tab, "Examples", "Hospital energy")
  expect tab.texts(css(".disagreement :is(h3, p)")) == [
    "CHP engine, Boilers and Heat main don't balance together",
    "The figures have 8,300 going in and 8,660 coming out, so 360 comes from nowhere.",
  ]

  pick(tab, "Examples", "Foundry metal")
  expect tab.is_visible("Every flow is known")
  expect amount(tab, "Bought scrap → Furnace") == "= 28.3"
    and amount(tab, "Furnace → Casting") == "= 132"
}

test "a new diagram starts in the drawing, and Undo brings back the old one" {
  tab = open_tab("/")
  tab.click("See the chart")
  pick(tab, "File", "New diagram")
  expect tab.is_visible("Start with a source") and tab.value("Title") == ""
  tab.click("Chart")
  expect tab.is_visible("The chart appears once the drawing has a flow.")
  tab.click("Undo")
  expect tab.value("Title") == "Brewery water" and tab.count(css(".ribbon")) == 13
}

test "a diagram that Undo brings back is in view" {
  tab = open_tab("/")
  before = tab.bounding_boxes(css(".place"))
  pick(tab, "File", "New diagram")
  tab.click("Undo")
  expect tab.bounding_boxes(css(".place")) == before
}

test "pasted rows are drawn, once their mistakes are mended" {
  tab = open_tab("/")
  pick(tab, "File", "Open")
  tab.type("Or paste rows", "Mains, Tank, 120\nTank, Garden, -4")
  tab.click("Draw these rows")
  expect tab.has_text(role(:alert), "Row 2 can't be used. An amount can't be negative.")
  tab.type("Or paste rows", "Mains, Tank, 120\nTank, Garden")
  tab.click("Draw these rows")
  expect amount(tab, "Tank → Garden") == "= 120"
}

test "the Open dialog gives the rule for points and commas, which holds in any language" {
  set_time_limit(2m)
  tab = open_blank_tab()
  tab.set_language("de")
  tab.resize(each(1280, 360), 640)
  tab.visit("/")
  pick(tab, "File", "Open")
  rule = "A point marks decimals and a comma marks thousands, whatever your browser's language. So 1.200 is 1.2, and 1,200 is twelve hundred."
  expect tab.value("Or paste rows") == "" and tab.is_visible(rule)
  box = tab.bounding_box(css(".number-rule"))
  expect 0.0 <= box.y <= 640.0 - box.height

  tab.paste("Or paste rows", "Well\tTank\t1.200\nRain\tPond\t1,200")
  tab.click("Draw these rows")
  expect amount(tab, "Well → Tank") == "1.2" and amount(tab, "Rain → Pond") == "1,200"
}

test "a CSV file's amounts reach the page as written, or the diagram stays as it was" {
  tab = open_rows("Well,Tank,30")
  pick(tab, "File", "Open")
  open_file(tab, "cut.csv", "From,To,Amount,Note\r\nWell,Tank,1,200\r\n")
  expect tab.has_text(role(:alert), "Row 2 can't be used. “1,200” could be one amount or two")
  open_file(
    tab,
    "site.csv",
    "\u{feff}From;To;Year;Amount\r\nWell;Tank;2026;1200.5\r\nTank;Drain;2026;",
  )
  expect amount(tab, "Well → Tank") == "1,200.5" and amount(tab, "Tank → Drain") == "= 1,200.5"
  tab.click("Undo")
  expect amount(tab, "Well → Tank") == "30" and tab.is_disabled("Undo")
}

test "a sheet with a column of years opens only once its amounts have their heading" {
  tab = open_rows("Well,Tank,30")
  rows = "Well,Tank,2026,\nTank,Hall,2026,"
  pick(tab, "File", "Open")
  open_file(tab, "tonnes.csv", "From,To,Year,Tonnes\n{rows}")
  expect tab.has_text(role(:alert), "Row 1") and tab.has_text(role(:alert), "the heading Amount")
  expect amount(tab, "Well → Tank") == "30"
  open_file(tab, "amount.csv", "From,To,Year,Amount\n{rows}")
  expect tab.value("Amount of Well → Tank") == "" and tab.value("Amount of Tank → Hall") == ""
}

test "a downloaded table opens with a reading that was typed beside a deduced amount" {
  tab = open_tab("/")
  rows = """
    From,To,Typed,Deduced,At least,At most,Status
    Well,Tank,120,,,,Typed
    Tank,Hall,118,120,,,Deduced
    """
  pick(tab, "File", "Open")
  open_file(tab, "Flows.csv", rows)
  expect tab.texts(css(".disagreement :is(h3, p)")) == [
    "Tank doesn't balance",
    "The figures have 120 going in and 118 coming out, so 2 goes missing.",
  ]
  expect amount(tab, "Well → Tank") == "120" and amount(tab, "Tank → Hall") == "118"
}

test "a saved file opens as it was, and a damaged one is refused" {
  tab = open_rows("Well,Tank,0.0001\nTank,Drain")
  enter(tab, "Title", "Farm")
  pick(tab, "File", "Save")
  [saved] = tab.downloads() else panic("one file was saved")
  expect saved.name == "Farm.json"

  pick(tab, "File", "New diagram")
  pick(tab, "File", "Open")
  open_file(tab, "cut.json", saved.body[..40])
  expect tab.is_visible("That isn't a diagram that this page saved.")
  open_file(tab, saved.name, saved.body)
  expect tab.value("Title") == "Farm" and amount(tab, "Tank → Drain") == "= 0.0001"
}

test "the chart and the table can be downloaded" {
  tab = open_rows("R&D <1>,Tank,30\nTank,Drain")
  tab.click("Chart")
  tab.click("Download SVG")
  tab.click("Table")
  tab.click("Download CSV")
  [svg, sheet] = tab.downloads().map(file => file.body.utf8_lossy()) else panic("two were saved")
  expect svg.starts_with(`<svg xmlns="http://www.w3.org/2000/svg"`)
  expect svg.contains("R&amp;D &lt;1&gt;") and svg.contains(">= 30<")
  expect sheet.contains("Tank,Drain,,30,,,Deduced")
}

test "a diagram that an example replaced can be had back after a reload" {
  tab = open_rows("Well,Tank,30\nTank,Drain")
  enter(tab, "Title", "Farm")
  pick(tab, "Examples", "Foundry metal")
  tab.reload()
  pick(tab, "File", "Reopen Farm")
  expect amount(tab, "Well → Tank") == "30"
}

type Replacement = example | new_diagram | pasted_rows | saved_file

fn replace_diagram(tab: BrowserTab, how: Replacement) {
  match how {
    :example => pick(tab, "Examples", "Foundry metal")
    :new_diagram => pick(tab, "File", "New diagram")
    :pasted_rows => paste_rows(tab, "Rain,Pond,5")
    :saved_file => {
      pick(tab, "File", "Open a file")
      open_file(tab, "pond.json", json.encode(read_sheet("Rain,Pond,5")))
    }
  }
}

test "however diagrams are replaced, each can be reopened just as it was, in any tab" {
  set_time_limit(2m)
  tab = open_rows("Well,Tank,30\nTank,Drain")
  var saves = Map<Text, Text>()
  for how in Replacement.all {
    enter(tab, "Title", how.name)
    saves[how.name] = saved_text(tab)
    replace_diagram(tab, how)
  }

  tab.close()
  later = open_tab("/")
  for title, save in saves {
    pick(later, "File", "Reopen {title}")
    expect saved_text(later) == save
  }
}

test "the last twenty diagrams are kept, each once, but no example or empty one" {
  tab = open_rows("Well,Tank,30")
  var earlier = List<shelf.Shelved>()
  for number in 1..=20 {
    var diagram = read_sheet("Rain,Pond")
    diagram.title = "Site {number}"
    earlier.push(shelf.Shelved { diagram, at: Clock.now() })
  }

  tab.store(:unsent, "shelf", json.encode(earlier))
  pick(tab, "File", "Reopen Site 7")
  pick(tab, "Examples", "Foundry metal")
  pick(tab, "File", "New diagram")
  pick(tab, "File", "Reopen Site 19")
  kept = json.decode<List<shelf.Shelved>>(tab.stored(:unsent, "shelf") else panic("it was saved"))
  expect kept.map(it => it.diagram.title.replace("Site ", "")).join(",")
    == "7,,1,2,3,4,5,6,8,9,10,11,12,13,14,15,16,17,18,19"
}

test "a reopened diagram has every digit of its amounts" {
  set_time_limit(2m)
  shown = each("0.1234", "99,999,999,999.9999")
  tab = open_tab("/")
  paste_rows(tab, "Well,Tank,{shown.replace(",", "")}\nTank,Drain")
  pick(tab, "Examples", "Foundry metal")
  tab.reload()
  pick(tab, "File", "Reopen an untitled diagram")
  expect tab.value("Amount of Well → Tank") == shown and amount(tab, "Tank → Drain") == "= {shown}"
}

// The ways in which a diagram is put away and brought back.
type Trip = reload | later_change | undo | redo | shelf | saved_file | downloaded_table

fn take_trip(tab: BrowserTab, trip: Trip) {
  match trip {
    :reload => tab.reload()
    :later_change => enter(tab, "Title", "Farm")
    :undo => {
      pick(tab, "File", "New diagram")
      for button in ["Undo", "Redo", "Undo"] { tab.click(button) }
    }
    :redo => {
      tab.click("Undo")
      tab.click("Redo")
    }
    :shelf => {
      pick(tab, "File", "New diagram")
      paste_rows(tab, "Rain,Pond")
      enter(tab, "Title", "Shelved later")
      pick(tab, "File", "New diagram")
      tab.reload()
      pick(tab, "File", "Reopen an untitled diagram")
    }
    :saved_file => {
      pick(tab, "File", "Save")
      open_download(tab)
    }
    :downloaded_table => {
      tab.click("Table")
      tab.click("Download CSV")
      open_download(tab)
    }
  }
}

fn open_download(tab: BrowserTab) {
  [file] = tab.downloads() else panic("one file was saved")
  pick(tab, "File", "New diagram")
  pick(tab, "File", "Open a file")
  open_file(tab, file.name, file.body)
}

test "typed amounts come back exactly, however their diagram is kept, downloaded or reopened" {
  set_time_limit(3m)

  // Rounding, cutting or capping changes one of these, as does mixing up zero and a blank.
  typed = ["0.0001", "0.1234", "12,345,678,912.3456", "99,999,999,999.9999", "0", ""]
  var rows = ""
  for i, text in typed { rows += "Well,Hall {i},{text.replace(",", "")}\n" }
  tab = open_tab("/")
  paste_rows(tab, rows)
  take_trip(tab, each(Trip.all))
  for i, text in typed { expect tab.value("Amount of Well → Hall {i}") == text }
}

const metered_rows = "From,To,Amount,Accuracy\nWell,Tank,120,2%\nTank,Hall,45,\nTank,Yard,,10%"

test "a sheet gives its flows their own accuracies, and leaves the diagram's at zero" {
  tab = open_tab("/")
  enter(tab, diagram_accuracy, "5")
  paste_rows(tab, metered_rows)
  expect tab.value(diagram_accuracy) == "0%" and amount(tab, "Tank → Yard") == "= 75"
  tab.click("Table")
  expect tab.texts(css("tbody tr:has(input.deduced)")) == ["Tank Yard Deduced 72.6 to 77.4"]
}

test "accuracies come back, however their diagram is kept, downloaded or reopened" {
  set_time_limit(3m)
  trip = each(Trip.all)
  tab = open_tab("/")
  paste_rows(tab, metered_rows)
  enter(tab, diagram_accuracy, "1")
  take_trip(tab, trip)
  expect tab.value(diagram_accuracy) == if trip == :downloaded_table { "0%" } else { "1%" }
  expect downloaded_table(tab) == [
    "From,To,Typed,Deduced,At least,At most,Status,Accuracy",
    "Well,Tank,120,,,,Typed,2%",
    "Tank,Hall,45,,,,Typed,1%",
    "Tank,Yard,,75,72.15,77.85,Deduced,10%",
  ]
}
