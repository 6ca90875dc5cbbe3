// What a deletion takes, and what the page then says.
import test_tabs { css }
import ../helpers { card, enter, open_rows, places_and_flows, saved_diagram, tank }

with test_tabs

test "deleting a place says which readings went with it, and one Undo brings it all back" {
  tab = open_rows(tank)
  before = saved_diagram(tab)
  tab.click(card("Tank"))
  tab.press("delete")
  expect places_and_flows(tab) == (4, 0)
  expect tab.is_visible(
    "Deleted Tank and its 4 flows, with the readings of Well → Tank (100) and Tank → Hall (60). Undo brings it all back."
  )
  tab.click("Undo")
  expect saved_diagram(tab) == before
}

test "the Delete button says what went too, but only if a reading did" {
  tab = open_rows("Well,Tank,100\nTank,Hall,0\nTank,Yard\nTank,Leak")
  enter(tab, "Unit", "kg")
  for target in [card("Leak"), "Amount of Tank → Yard", "Amount of Tank → Hall", card("Well")] {
    tab.focus(target)
    tab.click("Delete")
  }

  expect places_and_flows(tab) == (3, 0)
  expect tab.texts(css(".toast")).sorted() == [
    "Deleted Tank → Hall, with its reading of 0 kg. Undo brings it back. ×",
    "Deleted Well and its flow, with the reading of Well → Tank (100 kg). Undo brings it all back. ×",
  ]
}

test "a deletion names four readings, but of five it names three and counts the rest" {
  tab = open_rows("Well,Tank,10\nTank,A,1\nTank,B,2\nTank,C,3\nTank,D")
  start = "Deleted Tank and its 5 flows, with the readings of Well → Tank (10), Tank → A (1), Tank → B (2)"
  tab.press_in(card("Tank"), "delete")
  expect tab.is_visible("{start} and Tank → C (3). Undo brings it all back.")
  tab.click("Undo")
  enter(tab, "Amount of Tank → D", "4")
  tab.focus(card("Tank"))
  tab.click("Delete")
  expect tab.is_visible("{start} and 2 more. Undo brings it all back.")
}

test "deleting the busiest place of the largest diagram names a few readings, and counts the rest" {
  set_time_limit(2m)
  var rows = "In,Out\nT0,T1\nT1,T2\nT2,T3"
  for i in 0..148 { rows += "\nIn,T{i},{i}\nT{i},Out" }
  tab = open_rows(rows)
  tab.press_in(card("In"), "delete")
  expect places_and_flows(tab) == (149, 151)
  expect tab.is_visible(
    "Deleted In and its 149 flows, with the readings of In → T0 (0), In → T1 (1), In → T2 (2) and 145 more. Undo brings it all back."
  )
}
