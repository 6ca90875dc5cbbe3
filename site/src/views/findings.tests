import test_tabs { css, open_tab }
import ../helpers { card, enter, open_rows }

with test_tabs

test "taking the suggested readings settles the example" {
  tab = open_tab("/")
  expect tab.texts(css(".summary :is(h2, li)"))
    == ["9 of 13 flows known", "6 typed", "3 deduced", "4 unknown"]
  expect tab.texts(css(".plan li div")) == [
    "Cooling tower → Treatment Could be 0 to 340. Also settles Cooling tower → Evaporation.",
    "Treatment → Sewer Could be 0 to 840. With those above, settles Treatment → Irrigation.",
  ]

  enter(tab, "Reading of Cooling tower → Treatment", "70")
  expect tab.is_visible("1 more reading would settle the rest.")
    and tab.is_visible("Could be 0 to 570.")
  enter(tab, "Reading of Treatment → Sewer", "450")
  expect tab.texts(css(".summary :is(h2, li)")) == ["Every flow is known", "8 typed", "5 deduced"]
  expect tab.count(css(".plan")) == 0
}

test "a contradiction names its junctions and totals, and can be mended where it's listed" {
  tab = open_rows("Well,Tank,100\nRain,Tank\nTank,Hall\nHall,Drain,60\nHall,Air,15")
  expect tab.texts(css(".summary :is(h2, li)")) == ["1 contradiction", "2 on hold", "3 disputed"]
  expect tab.texts(css(".disagreement :is(h3, p, h4, label)")) == [
    "Tank and Hall don't balance together",
    "The figures have at least 100 going in and 75 coming out, so at least 25 goes missing.",
    "In 100 typed",
    "Well → Tank",
    "Rain → Tank",
    "Out 75 typed",
    "Hall → Drain",
    "Hall → Air",
  ]

  enter(tab, "Figure of Hall → Air", "50")
  expect tab.is_visible("Every flow is known")
}

test "each contradiction is listed, while an unrelated part still gets its plan" {
  tab = open_rows("Well,Tank,10\nTank,Hall,100\nHall,Drain,10\nRain,Drain")
  expect tab.texts(css(".disagreement :is(h3, p)")) == [
    "Tank doesn't balance",
    "The figures have 10 going in and 100 coming out, so 90 comes from nowhere.",
    "Hall doesn't balance",
    "The figures have 100 going in and 10 coming out, so 90 goes missing.",
  ]
  expect tab.texts(css(".plan li div")) == ["Rain → Drain Could be 0 or more."]
}

test "Backspace after a mistyped reading doesn't delete the chosen place" {
  tab = open_rows("Well,Tank,30\nTank,Air\nTank,Drain")
  tab.click(card("Tank"))
  enter(tab, "Reading of Tank → Air", "12")
  tab.press("backspace")
  expect tab.texts(css(".face")) == ["Well", "Tank", "Air", "Drain"]
}

test "the keys that mend an entry delete nothing, even if its field has gone" {
  set_time_limit(2m)
  (chosen, field, text) = each(
    ("Amount of Well → Tank", "Reading of Tank → Air", "12"),
    ("Amount of Well → Tank", "Figure of Pond → Drain", "5"),
    ("Amount of Tank → Air", "Figure of Tank → Air", "12"),
    ("Amount of Tank → Air", "Amount of Tank → Air", "12"),
  )
  tab = open_rows("Well,Tank,30\nTank,Air\nTank,Drain\nRain,Pond,5\nPond,Drain,6")
  tab.click(chosen)
  enter(tab, field, text)
  for key in ["backspace", "delete"] {
    tab.press(key)
    expect tab.count(css(".wire-field")) == 5
  }
}
