import test_tabs { css }
import ../helpers { amount, card, enter, mixed_site, open_rows, open_rows_at }
import ../rules/sheet { read_sheet }

with test_tabs

const site = "Well,Tank,30\nTank,Leak,4\nTank,Hall\nHall,Air\nHall,Drain"

test "a chosen flow shows its reason, and lights up the junctions in that" {
  tab = open_rows(site)
  enter(tab, "Unit", "kg")
  tab.click("Amount of Hall → Air")
  expect tab.texts(css(".inspector :is(h3, p, h4)")) == [
    "Hall → Air",
    "It could be 0 to 26 kg.",
    "To balance Tank and Hall, it takes out at most 30 − 4 = 26.",
    "In 30 typed",
    "Out 4 typed",
  ]
  expect tab.texts(css(".witness .face")) == ["Tank", "Hall"]
  tab.click("Close")
  expect tab.count(css(".inspector, .witness")) == 0
}

test "a flow that's hard to measure gives way to another" {
  tab = open_rows(site)
  expect tab.texts(css(".plan strong")) == ["Hall → Air"]
  tab.click("Amount of Hall → Air")
  tab.click("Hard to measure, so suggest others first")
  expect tab.texts(css(".plan strong")) == ["Hall → Drain"]
  expect tab.name_of(css(".wire-field:has(.step) input")) == "Amount of Hall → Drain"
}

test "deleting a flow or a place changes what's deduced, and can be undone" {
  tab = open_rows(site)
  tab.click("Amount of Tank → Leak")
  tab.click("Delete")
  expect amount(tab, "Tank → Hall") == "= 30"
  tab.click(card("Air"))
  tab.click("Delete")
  expect amount(tab, "Hall → Drain") == "= 30"
  tab.click("Undo")
  tab.click("Undo")
  expect amount(tab, "Tank → Leak") == "4" and amount(tab, "Hall → Drain") == "?"
}

test "a place's kind changes only if its flows allow it" {
  tab = open_rows(site)
  tab.click(card("Leak"))
  expect tab.is_visible("It receives 4.")
  tab.type("Kind", "Source")
  expect tab.value("Kind") == "destination"
  expect tab.is_visible("Nothing flows into a source. Delete those flows first.")
  tab.type("Kind", "Junction")
  expect tab.is_visible("Leak doesn't balance")
}

test "a half-typed name goes to the place that it was typed for" {
  tab = open_rows(site)
  tab.click(card("Tank"))
  tab.type("Name", "Cistern")
  tab.click(card("Hall"))
  expect tab.value("Name") == "Hall" and amount(tab, "Cistern → Hall") == "= 26"
}

test "a junction isn't said to pass on a disputed figure" {
  tab = open_rows("Well,Tank,5\nTank,Hall,400\nHall,Drain")
  tab.click(card("Hall"))
  expect tab.texts(css(".inspector p")) == ["Its total isn't known yet."]
}

test "a junction in a gap isn't said to pass on either of its totals" {
  tab = open_rows_at("2", "Well,Tank,102\nTank,Drain,98")
  tab.click(card("Tank"))
  expect tab.texts(css(".inspector p")) == [
    "Tank has a metering gap. The figures have 102 going in and 98 coming out, so 4 goes missing. Their margins add up to 4.",
  ]
}

test "on a site with a gap and a contradiction, each place's details say how it stands" {
  tab = open_rows_at("2", mixed_site)
  for (target, sentence) in [
    (card("Well"), "It supplies 100."),
    (card("Pond"), "It's part of a contradiction."),
    (card("Ditch"), "Its total isn't known yet."),
    ("Amount of Ditch → Sewer", "It's left blank until the contradiction beside it is mended."),
  ] {
    tab.focus(target)
    expect tab.texts(css(".inspector p")) == [sentence]
  }

  expect tab.texts(css(".plan p")) == [
    "1 more reading should settle all that isn't on hold, though with a metering gap it may take more or fewer.",
  ]
}

test "the keyboard can mark a flow as hard to measure, though it isn't the last" {
  tab = open_rows(site)
  tab.focus("Amount of Hall → Air")
  tab.press("ctrl+enter")

  // The checkbox comes after two buttons and four figures.
  for _ in 0..7 { tab.press("tab") }
  tab.press("space")
  expect tab.texts(css(".plan strong")) == ["Hall → Drain"]
}

test "the keyboard gets to every control in the details of every place and flow" {
  set_time_limit(2m)
  tab = open_rows(site)
  diagram = read_sheet(site)
  cards = diagram.places.map((_, place) => (card(place.name), copy place.name))
  wires =
    diagram.flows.map((route, _) => ("Amount of {diagram.label(route)}", diagram.label(route)))
  for (target, title) in cards + wires {
    tab.press_in(target, "ctrl+enter")
    for _ in 0..tab.count(css(".inspector :is(button, input, select)")) {
      tab.press("tab")
      expect tab.texts(css(".inspector:focus-within h3")) == [title]
    }
  }
}
