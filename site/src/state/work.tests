import json
import test_tabs { BrowserTab }
import ../helpers { amount, card, enter, open_rows, save_elsewhere, saved_diagram }
import ../rules/diagram { Route }

with test_tabs

fn type_unheard(tab: BrowserTab) {
  var newer = saved_diagram(tab)
  newer.type_amount(Route { from: 2, to: 3 }, some(9))
  save_elsewhere(tab, json.encode(newer), is_heard: false)
}

test "a tab that missed another's save doesn't erase it" {
  tab = open_rows("Well,Tank,30\nTank,Air\nTank,Drain")
  type_unheard(tab)
  enter(tab, "Title", "Farm")
  expect amount(tab, "Tank → Air") == "9" and tab.value("Title") == "Farm"
}

type Move = undo | redo | type_amount | rename | nudge | delete | come_back

test "whatever a tab does after missing a save, the other tab's amount stays" {
  set_time_limit(3m)
  tab = open_rows("Well,Tank,30\nTank,Air\nTank,Drain")
  enter(tab, "Title", "Farm")
  enter(tab, "Unit", "kg")
  tab.click("Undo")
  tab.click(card("Drain"))
  type_unheard(tab)
  match each(Move.all) {
    :undo => tab.click("Undo")
    :redo => tab.click("Redo")
    :type_amount => enter(tab, "Amount of Well → Tank", "40")
    :rename => enter(tab, "Name", "Sewer")
    :nudge => tab.press("down")
    :delete => tab.press("delete")
    :come_back => {
      tab.hide()
      tab.show()
    }
  }

  expect amount(tab, "Tank → Air") == "9"
}

test "changes that couldn't be saved aren't given up for the older save" {
  tab = open_rows("Well,Tank,30\nTank,Air\nTank,Drain")
  tab.set_storage_full(true)
  enter(tab, "Amount of Tank → Air", "9")
  tab.hide()
  tab.show()
  enter(tab, "Amount of Well → Tank", "400")
  expect amount(tab, "Tank → Drain") == "= 391"
  tab.click("Undo")
  expect amount(tab, "Tank → Drain") == "= 21"
}
