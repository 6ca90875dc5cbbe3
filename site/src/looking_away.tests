// A look at another tab or window, in the middle of an entry.
import test_tabs { css }
import ./helpers {
  Elsewhere, amount, diagram_accuracy, look_at, open_rows, press_keys, select_all_in, tank,
}

with test_tabs

test "an amount can be typed on after a look elsewhere" {
  tab = open_rows(tank)
  elsewhere = each(Elsewhere.all)
  for (flow, before, after, typed, leak) in [
    ("Tank → Yard", "2 .", "5", "2.5", "= 37.5"),
    ("Tank → Yard", "0 . 0", "5", "0.05", "= 39.95"),
    ("Well → Tank", "1 ,", "2 0 0", "1,200", "= 1,139.95"),
  ] {
    select_all_in(tab, "Amount of {flow}")
    press_keys(tab, before)
    look_at(tab, elsewhere)
    press_keys(tab, "{after} enter")
    expect amount(tab, flow) == typed and amount(tab, "Tank → Leak") == leak
  }

  expect tab.count(css(".toast")) == 0
}

test "an accuracy can be typed on after a look elsewhere" {
  tab = open_rows(tank)
  select_all_in(tab, diagram_accuracy)
  press_keys(tab, "1 .")
  look_at(tab, each(Elsewhere.all))
  press_keys(tab, "5 enter")
  expect tab.value(diagram_accuracy) == "1.5%" and tab.count(css(".toast")) == 0
}

test "an amount that ends in a point is saved by a reload" {
  tab = open_rows(tank)
  tab.type("Amount of Tank → Yard", "2.")
  tab.reload()
  expect amount(tab, "Tank → Yard") == "2"
}
