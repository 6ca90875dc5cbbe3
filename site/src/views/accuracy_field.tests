import test_tabs { css }
import ../helpers { diagram_accuracy, enter, open_rows, saved_text }

with test_tabs

const site = "Well,Tank,30\nTank,Drain"
const in_table = "Accuracy of Well → Tank"
const in_details = "Own accuracy of Well → Tank"

test "a field for an accuracy takes a percentage, and refuses anything else with a reason" {
  set_time_limit(2m)
  field = each(diagram_accuracy, in_table, in_details)
  tab = open_rows(site)
  tab.click("Amount of Well → Tank")
  tab.click("Table")
  for (typed, shown) in [("2", "2%"), ("0.25%", "0.25%"), ("100", "100%")] {
    enter(tab, field, typed)
    expect tab.value(field) == shown
  }

  saved = saved_text(tab)
  for typed in ["-1", "2,5", "0.125", "100.01"] {
    enter(tab, field, typed)
    expect tab.count(css(".toast", showing: "“{typed}” wasn't entered. An accuracy is")) == 1
    expect tab.value(field) == "100%" and saved_text(tab) == saved
  }

  enter(tab, field, "")
  expect tab.value(field) == if field == diagram_accuracy { "0%" } else { "" }
}

test "a flow shows the diagram's accuracy until it has its own, which it keeps while it's blank" {
  tab = open_rows(site)
  expect tab.value(diagram_accuracy) == "0%"
  enter(tab, diagram_accuracy, "2")
  tab.click("Table")
  expect tab.value(in_table) == "" and tab.attribute(in_table, "placeholder") == "2%"
  enter(tab, in_table, "0")
  enter(tab, "Amount of Well → Tank", "")
  expect tab.value(in_table) == "0%" and tab.value("Accuracy of Tank → Drain") == ""
}

test "a half-typed accuracy goes to the flow that it was typed for" {
  tab = open_rows(site)
  tab.click("Amount of Well → Tank")
  tab.type(in_details, "5")
  tab.click("Amount of Tank → Drain")
  expect tab.value("Own accuracy of Tank → Drain") == ""
  tab.click("Table")
  expect tab.value(in_table) == "5%"
}
