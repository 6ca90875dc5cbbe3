// Text that's in a field, and hasn't yet been entered.
import test_tabs { BrowserTab, css, open_tab }
import ./helpers { amount, card, enter, open_rows }

with test_tabs

const site = "Well,Tank,30\nTank,Air\nTank,Drain"

fn tap_the_desk(tab: BrowserTab) {
  tab.finger_down(css(".desk"), 30.0, 620.0)
  tab.finger_up()
}

test "a name is kept when a finger taps the desk" {
  tab = open_rows("")
  tab.tap("Add a source")
  tab.type("New name", "Mains")
  tap_the_desk(tab)
  expect tab.texts(css(".face")) == ["Mains"]
}

test "an amount is kept when the page is reloaded before Enter" {
  tab = open_rows(site)
  tab.type("Amount of Tank → Air", "7")
  tab.reload()
  expect amount(tab, "Tank → Air") == "7"
}
