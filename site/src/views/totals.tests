import test_tabs { css }
import ../helpers { enter, open_rows }

with test_tabs

test "a side's shares appear once all of it is known, and go if the figures disagree" {
  tab = open_rows("Rain,Tank,10\nWell,Tank,30\nTank,Air\nTank,Drain")
  lines = css(".totals :is(h3, li)")
  supplies: List<Text> = ["40 comes in", "Well 30 75.0%", "Rain 10 25.0%"]
  expect tab.texts(lines) == supplies
  enter(tab, "Amount of Tank → Air", "5")
  expect tab.texts(lines) == supplies + ["40 goes out", "Drain 35 87.5%", "Air 5 12.5%"]
  enter(tab, "Amount of Tank → Drain", "1")
  expect tab.texts(lines).is_empty()
}
