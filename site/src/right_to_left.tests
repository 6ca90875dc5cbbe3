// Where the arrows point on the screen is tested by test/arrows.mjs.
import test_tabs { css }
import ./helpers { downloaded_table, enter, open_rows, saved_diagram }

with test_tabs

test "a reading goes to the flow that's asked for, and files have the names as they were pasted" {
  (well, tank, cooling, sewer) =
    each(("באר", "מיכל", "קירור", "ביוב"), ("بئر", "خزان", "Cooling", "مجاري"))
  tab = open_rows("{well},{tank},100\n{tank},{cooling}\n{cooling},{tank}\n{cooling},{sewer}")
  enter(tab, css(".plan input"), "500")
  expect tab.attribute(css("#flow-3-2"), "placeholder") == "= 400"
  expect saved_diagram(tab).places.map((_, place) => copy place.name)
    == [well, tank, cooling, sewer]
  expect downloaded_table(tab)[1..] == [
    "{well},{tank},100,,,,Typed",
    "{tank},{cooling},500,,,,Typed",
    "{cooling},{tank},,400,,,Deduced",
    "{cooling},{sewer},,100,,,Deduced",
  ]
}
