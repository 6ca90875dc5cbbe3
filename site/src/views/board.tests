import test_tabs { BrowserTab, css, open_tab }
import ../helpers { amount, card, enter, open_rows }

with test_tabs

fn shows_every_card(tab: BrowserTab) -> Bool {
  board = tab.bounding_box(css("#board"))
  tab.bounding_boxes(css(".place")).all(
    box => board.x <= box.x <= board.x + board.width - box.width
      and board.y <= box.y <= board.y + board.height - box.height
  )
}

test "each field sits between the cards that its flow joins" {
  tab = open_rows("Well,Tank,30\nTank,Drain")
  lefts = [
    card("Well"),
    "Amount of Well → Tank",
    card("Tank"),
    "Amount of Tank → Drain",
    card("Drain"),
  ].map(target => tab.bounding_box(target).x)
  expect lefts[0] < lefts[1] < lefts[2] < lefts[3] < lefts[4]
  expect amount(tab, "Well → Tank") == "30" and amount(tab, "Tank → Drain") == "= 30"
}

test "typing over a deduced amount keeps both figures, and marks the junction between them" {
  tab = open_rows("Well,Tank,30\nTank,Drain")
  enter(tab, "Amount of Tank → Drain", "29.9999")
  expect amount(tab, "Well → Tank") == "30" and amount(tab, "Tank → Drain") == "29.9999"
  expect tab.texts(css(".contradicted .face")) == ["Tank"]
  expect tab.count(css(".wire.disputed")) == 2
}

test "the whole drawing is in view at first, and again after Show all" {
  tab = open_tab("/")
  expect shows_every_card(tab)
  tab.click("Zoom in")
  tab.scroll_by(css("#board"), 0.0, 500.0)
  expect not shows_every_card(tab)
  tab.click("Show all")
  expect shows_every_card(tab)
}

test "wires are as thick as their amounts, and point the way that they flow" {
  tab = open_rows("Well,Tank,40\nTank,Hall,10\nTank,Drain")
  for wire, pixels in ["26", "6.5", "19.5"] {
    style = tab.attribute(css(".wire:nth-child({wire + 1}) .line"), "style") else ""
    expect style.starts_with("stroke-width: {pixels}")
  }

  expect tab.count(css(`.arrow[transform$="rotate(0)"]`)) == 3
}

test "the suggested flows are numbered as they are in the list" {
  tab = open_tab("/")
  for i, flow in ["Cooling tower → Treatment", "Treatment → Sewer"] {
    expect tab.texts(css(`[aria-label="Amount of ` + flow + `"] + .step`)) == ["{i + 1}"]
  }
}
