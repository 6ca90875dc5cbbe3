import json
import test_tabs { BrowserTab }
import ../helpers { amount, enter, open_rows }
import ../rules/diagram { Route }

with test_tabs

// A tab that's frozen, or kept for the Back button, isn't told of what other tabs save.
fn type_unheard(tab: BrowserTab) {
  var newer = json.decode<Diagram>(tab.stored(:unsent, "diagram") else panic("it has been saved"))
  newer.type_amount(Route { from: 2, to: 3 }, some(9))
  tab.store(:unsent, "diagram", json.encode(newer), is_heard: false)
}

test "a tab that missed another's save doesn't erase it" {
  tab = open_rows("Well,Tank,30\nTank,Air\nTank,Drain")
  type_unheard(tab)
  enter(tab, "Title", "Farm")
  expect amount(tab, "Tank → Air") == "9" and tab.value("Title") == "Farm"
}
