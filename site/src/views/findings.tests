import test_tabs { BrowserTab, css, open_tab }
import ../helpers { amount, diagram_accuracy, enter, open_rows, open_rows_at }
import ../rules/sketch { dairy }

with test_tabs

test "taking the suggested readings settles the example" {
  tab = open_tab("/")
  expect tab.texts(css(".summary :is(h2, li)"))
    == ["9 of 13 flows known", "6 typed", "3 deduced", "4 unknown"]
  expect tab.texts(css(".plan li div")) == [
    "Cooling tower → Treatment Could be 0 to 340. Also settles Cooling tower → Evaporation.",
    "Treatment → Sewer Could be 0 to 840. With those above, settles Treatment → Irrigation.",
  ]

  enter(tab, "Reading of Cooling tower → Treatment", "70")
  expect tab.is_visible("1 more reading would settle the rest.")
    and tab.is_visible("Could be 0 to 570.")
  enter(tab, "Reading of Treatment → Sewer", "450")
  expect tab.texts(css(".summary :is(h2, li)")) == ["Every flow is known", "8 typed", "5 deduced"]
  expect tab.count(css(".plan")) == 0
}

test "a contradiction names its junctions and totals, and can be mended where it's listed" {
  tab = open_rows("Well,Tank,100\nRain,Tank\nTank,Hall\nHall,Drain,60\nHall,Air,15")
  expect tab.texts(css(".summary :is(h2, li)")) == ["1 contradiction", "2 on hold", "3 disputed"]
  expect tab.texts(css(".disagreement :is(h3, p, h4, label)")) == [
    "Tank and Hall don't balance together",
    "The figures have at least 100 going in and 75 coming out, so at least 25 goes missing.",
    "In 100 typed",
    "Well → Tank",
    "Rain → Tank",
    "Out 75 typed",
    "Hall → Drain",
    "Hall → Air",
  ]

  enter(tab, "Figure of Hall → Air", "50")
  expect tab.is_visible("Every flow is known")
}

test "each contradiction is listed, while an unrelated part still gets its plan" {
  tab = open_rows("Well,Tank,10\nTank,Hall,100\nHall,Drain,10\nRain,Drain")
  expect tab.texts(css(".disagreement :is(h3, p)")) == [
    "Tank doesn't balance",
    "The figures have 10 going in and 100 coming out, so 90 comes from nowhere.",
    "Hall doesn't balance",
    "The figures have 100 going in and 10 coming out, so 90 goes missing.",
  ]
  expect tab.texts(css(".plan li div")) == ["Rain → Drain Could be 0 or more."]
}

fn mismatches(tab: BrowserTab) -> List<Text> {
  tab.texts(css(":is(.disagreement, .gap) :is(h3, p)"))
}

fn summary(tab: BrowserTab) -> List<Text> { tab.texts(css(".summary :is(h2, li)")) }

test "a mismatch is a gap right up to its margins, and a contradiction beyond them" {
  set_time_limit(2m)
  tab = open_rows_at("2", "Well,Tank,102\nTank,Drain,98")
  gap: List<Text> = [
    "Tank has a metering gap",
    "The figures have 102 going in and 98 coming out, so 4 goes missing. Their margins add up to 4.",
  ]
  expect mismatches(tab) == gap and summary(tab) == ["Every flow is known", "2 typed"]
  expect tab.texts(css(".in-gap :is(.face, .gap-tag)")) == ["Tank", "gap 4"]
  expect tab.count(css(".contradicted")) == 0

  enter(tab, "Amount of Tank → Drain", "97.9999")
  expect mismatches(tab) == [
    "Tank doesn't balance",
    "The figures have 102 going in and 97.9999 coming out, so 4.0001 goes missing. Their margins add up to 3.9999.",
  ]
  expect tab.count(css(".contradicted")) == 1 and tab.count(css(".in-gap")) == 0

  enter(tab, "Amount of Tank → Drain", "98")
  tab.click("Amount of Well → Tank")
  enter(tab, "Own accuracy of Well → Tank", "0")
  expect mismatches(tab) == [
    "Tank doesn't balance",
    "The figures have 102 going in and 98 coming out, so 4 goes missing. Their margins add up to 1.96.",
  ]
  enter(tab, "Own accuracy of Well → Tank", "")
  expect mismatches(tab) == gap
}

test "two junctions that could each balance, but not both, are one contradiction" {
  tab = open_rows_at("2", "Well,Tank,100\nTank,Hall,97\nHall,Drain,94")
  expect mismatches(tab) == [
    "Tank and Hall don't balance together",
    "The figures have 100 going in and 94 coming out, so 6 goes missing. Their margins add up to 3.88.",
  ]
  expect summary(tab) == ["1 contradiction", "1 typed", "2 disputed"]
  expect tab.name_of(css(".wire-field .typed")) == "Amount of Tank → Hall"

  enter(tab, "Amount of Hall → Drain", "100")
  expect mismatches(tab) == [
    "Tank has a metering gap",
    "The figures have 100 going in and 97 coming out, so 3 goes missing. Their margins add up to 3.94.",
    "Hall has a metering gap",
    "The figures have 97 going in and 100 coming out, so 3 comes from nowhere. Their margins add up to 3.94.",
  ]
}

test "a gap holds nothing, and lets the site's totals differ" {
  tab = open_rows_at("2", "Well,Tank,100\nTank,Hall,99\nHall,Drain")
  expect amount(tab, "Hall → Drain") == "= 99"
  expect tab.texts(css(".totals h3")) == ["100 comes in", "99 goes out"]
  tab.click("Show the figures")
  expect tab.texts(css(".gap :is(h4, label)"))
    == ["In 100 typed", "Well → Tank", "Out 99 typed", "Tank → Hall"]

  enter(tab, "Figure of Tank → Hall", "90")
  expect summary(tab) == ["1 contradiction", "1 on hold", "2 disputed"]
  expect mismatches(tab)[0] == "Tank doesn't balance"
}

test "a blank that the readings would put outside its range is suggested for measuring" {
  tab = open_rows_at("2", "Well,Tank,100\nTank,Hall,97\nHall,Drain")
  expect amount(tab, "Hall → Drain") == "?"
    and summary(tab) == ["2 of 3 flows known", "2 typed", "1 unknown"]
  expect tab.texts(css(".plan :is(p, li div)")) == [
    "1 more reading should settle the rest, though with a metering gap it may take more or fewer.",
    "Hall → Drain Could be 98 to 98.94.",
  ]
}

test "a blank at a gap isn't deduced from it" {
  tab = open_rows_at("2", "Well,Tank,100\nTank,Hall,101\nTank,Leak")
  expect mismatches(tab) == [
    "Tank has a metering gap",
    "The figures have 100 going in and at least 101 coming out, so at least 1 comes from nowhere. Their margins add up to 4.02.",
  ]
  expect tab.texts(css(".plan li div")) == ["Tank → Leak Could be 0 to 3.02."]
}

test "the dairy has three gaps, and a contradiction is listed before those that remain" {
  set_time_limit(2m)
  tab = open_rows_at("2", dairy)
  small: List<Text> = [
    "Site main has a metering gap",
    "The figures have 18,465 going in and 18,320 coming out, so 145 goes missing. Their margins add up to 735.7.",
    "Iron filter has a metering gap",
    "The figures have 6,210 going in and 6,175 coming out, so 35 goes missing. Their margins add up to 247.7.",
  ]
  expect mismatches(tab)
    == small + [
      "Boiler feed tank and Boilers share a metering gap",
      "The figures have 4,040 going in and 4,060 coming out, so 20 comes from nowhere. Their margins add up to 162.",
    ]
  expect summary(tab) == ["26 of 31 flows known", "18 typed", "8 deduced", "5 unknown"]
  expect amount(tab, "Softener → Effluent plant") == "= 130"
  expect amount(tab, "Steam users → Steam losses") == "= 1,340"

  enter(tab, "Amount of Boilers → Effluent plant", "610")
  boilers: List<Text> = [
    "Boiler feed tank and Boilers don't balance together",
    "The figures have 4,040 going in and 4,510 coming out, so 470 comes from nowhere. Their margins add up to 171.",
  ]
  expect mismatches(tab) == boilers + small
  expect amount(tab, "Cooling towers → Evaporation") == "= 2,500"
  expect amount(tab, "Amenities → Foul sewer") == "= 640"
  expect summary(tab) == ["1 contradiction", "14 typed", "2 deduced", "11 on hold", "4 disputed"]
}

test "a contradiction suggests an accuracy only while none is set" {
  set_time_limit(2m)
  tab = open_rows("Well,Tank,100\nTank,Drain,50")
  tab.click("Table")
  expect tab.has_text(css(".disagreement"), "set their accuracy")
  enter(tab, each(diagram_accuracy, "Accuracy of Well → Tank"), "1")
  expect not tab.has_text(css(".disagreement"), "set their accuracy")
}
