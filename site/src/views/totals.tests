import test_tabs { css }
import ../helpers { enter, open_rows }

with test_tabs

test "a side's shares appear once all of it is known, and go if the figures disagree" {
  tab = open_rows("Rain,Tank,10\nWell,Tank,30\nTank,Air\nTank,Drain")
  lines = css(".totals :is(h3, li)")
  supplies: List<Text> = ["40 comes in", "Well 30 75.0%", "Rain 10 25.0%"]
  expect tab.texts(lines) == supplies
  enter(tab, "Amount of Tank → Air", "5")
  expect tab.texts(lines) == supplies + ["40 goes out", "Drain = 35 87.5%", "Air 5 12.5%"]
  enter(tab, "Amount of Tank → Drain", "1")
  expect tab.texts(lines).is_empty()
}

test "a place's share is marked if it was deduced, but the heading isn't" {
  tab = open_rows("Well,Tank\nTank,Hall,10\nTank,Yard,20")
  lines = css(".totals :is(h3, li)")
  uses: List<Text> = ["30 goes out", "Yard 20 66.7%", "Hall 10 33.3%"]
  expect tab.texts(lines) == ["30 comes in", "Well = 30 100.0%"] + uses
  enter(tab, "Amount of Well → Tank", "30")
  expect tab.texts(lines) == ["30 comes in", "Well 30 100.0%"] + uses
}
