import test_tabs { css, open_tab }

with test_tabs

test "the chart gives each place's total and each flow's amount" {
  tab = open_tab("/")
  expect tab.texts(css(".bar text")).join("|")
    == "Town mains|820|Storage tank|1,290|Borehole|380|Brewhouse|540|Bottle washer|410|Cooling tower|340|Beer|360|Treatment|?|Evaporation|?|Sewer|?|Irrigation|?"
  expect tab.texts(css(".ribbon-label")).join("|")
    == "820|380|540|410|= 340|360|= 180|= 410|?|?|?|?|90"
}
