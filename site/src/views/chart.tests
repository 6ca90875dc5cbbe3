import test_tabs { BrowserTab, css, open_tab, wait }
import ../helpers { card, enter, mixed_site, open_rows, open_rows_at, pick }
import ../rules/amount { units_text }
import ../rules/sketch { Meters, Sketch, dairy }

with test_tabs

test "the chart gives each place's total and each flow's amount" {
  tab = open_tab("/")
  tab.click("Chart")
  expect tab.texts(css(".bar text")).join("|")
    == "Town mains|820|Storage tank|1,290|Borehole|380|Brewhouse|540|Bottle washer|410|Cooling tower|= 340|Beer|360|Treatment|?|Evaporation|?|Sewer|?|Irrigation|?"
  expect tab.texts(css(".ribbon-label")).join("|")
    == "820|380|540|410|= 340|360|= 180|= 410|?|?|?|?|90"
}

test "a total that was deduced is marked, on the chart and in its download, until it's typed" {
  tab = open_rows("Well,Tank\nTank,Hall,10\nTank,Yard,20")
  tab.click("Chart")
  expect tab.texts(css(".bar text")).join("|") == "Well|= 30|Tank|30|Hall|10|Yard|20"
  expect downloaded_words(tab).contains("|Well|= 30|Tank|30|Hall|10|Yard|20|")
  tab.click("Drawing")
  enter(tab, "Amount of Well → Tank", "30")
  tab.click("Chart")
  expect tab.texts(css(".bar text")).join("|") == "Well|30|Tank|30|Hall|10|Yard|20"
  expect downloaded_words(tab).contains("|Well|30|Tank|30|Hall|10|Yard|20|")
}

test "a deduced total is in italics on the chart, but isn't marked in its place's details" {
  tab = open_rows("Well,Tank\nTank,Hall\nHall,Drain,30")
  tab.click(card("Tank"))
  tab.click("Chart")
  expect tab.texts(css(".bar text")).join("|") == "Well|= 30|Tank|= 30|Hall|30|Drain|30"
  expect tab.texts(css(".bar [font-style=italic]")) == ["= 30", "= 30"]
  expect tab.texts(css(".inspector p")) == ["It passes on 30."]
}

fn downloaded_words(tab: BrowserTab) -> Text {
  tab.click("Download SVG")
  svg = tab.downloads().last()?.body.utf8_lossy() else panic("it was downloaded")
  svg.split('<')
    .list()
    .map(tag => "{tag.cut('>').1 else ""}")
    .filter(it => not it.is_blank())
    .join("|")
}

test "one typed side keeps a total plain, and totals that aren't known have no mark" {
  tab = open_rows("Well,Tank,30\nTank,Hall,10\nTank,Yard\nYard,Drain\nYard,Air,5\nHall,Drain,10")
  tab.click("Chart")
  expect tab.texts(css(".bar text")).join("|")
    == "Well|30|Tank|30|Hall|10|Yard|= 20|Drain|= 25|Air|5"
  expect tab.texts(css(".bar [font-style=italic]")) == ["= 20", "= 25"]

  disputed = open_rows("Well,Tank,5\nTank,Hall,400\nHall,Drain")
  disputed.click("Chart")
  expect disputed.texts(css(".bar text")).join("|") == "Well|5|Tank|in dispute|Hall|?|Drain|?"
  expect disputed.count(css(".bar [font-style=italic]")) == 0
}

test "a total is plain just when a side's typed amounts alone add up to it" (
  sketch: Sketch,
  meters: Meters?,
) {
  diagram = meters.map(it => sketch.diagram_with(it)) else sketch.diagram()
  study = Study(diagram)
  for id, _ in diagram.places {
    if study.is_contradicted(id) { continue }
    total = study.throughput(id) else continue
    var entering = List<Int?>(), leaving = List<Int?>()
    for route, flow in diagram.flows {
      if route.to == id { entering.push(flow.typed?.units) }
      if route.from == id { leaving.push(flow.typed?.units) }
    }

    is_plain = adds_up(entering, total) or adds_up(leaving, total)
    expect total_text(study, id) == "{if is_plain { "" } else { "= " }}{units_text(total)}"
  }
}

fn adds_up(typed: [Int?], total: Int) -> Bool {
  not typed.is_empty() and not typed.has(none) and typed.sum(it => it else 0) == total
}

// An outline begins at the top of a ribbon's mouth, and ends at the bottom of it.
fn thickness(tab: BrowserTab, ribbon: Int) -> F64 {
  outline = tab.attribute(css(".ribbon:nth-child({ribbon}) :is(.outline, .pale)"), "d") else ""
  heights = outline.words().list().filter_map(word => word.cut(',').1?.to_float())
  (heights[heights.size - 1] - heights[0]).round()
}

test "ribbons are in proportion, and only the deduced ones are hatched" {
  tab = open_rows("Well,Tank,30\nTank,Hall,10\nTank,Yard\nYard,Drain\nYard,Air")
  tab.click("Chart")
  expect [1, 2, 3].map(ribbon => thickness(tab, ribbon)) == [300.0, 100.0, 200.0]
  expect tab.count(css(".outline")) == 3
  expect tab.count(css(".hatched")) == 1 and tab.count(css(".ribbon:nth-child(3) .hatched")) == 1
}

const pale_key = "Unknown, drawn as wide as the least that it can be, and labelled with its range"

test "an unknown flow is a pale ribbon as wide as its least, which the key explains" {
  tab = open_rows_at("2", "Well,Tank,100\nTank,Hall,97\nHall,Drain")
  tab.click("Chart")
  expect tab.texts(css(".ribbon-label")) == ["100", "97", "98 to 98.94"]
  expect [1, 2, 3].map(ribbon => thickness(tab, ribbon)) == [300.0, 291.0, 294.0]
  expect tab.count(css(".ribbon .pale")) == 1
    and tab.count(css(".ribbon.unknown :is(.outline, .hatched)")) == 0
  expect tab.is_visible(pale_key) and downloaded_words(tab).contains("|98 to 98.94|")
}

test "it needs no accuracy, and no top to its range" {
  tab = open_rows("Well,Tank,10\nTank,Hall\nHall,Tank\nHall,Drain")
  tab.click("Chart")
  expect tab.texts(css(".ribbon-label")) == ["10", "10 or more", "?", "= 10"]
  expect thickness(tab, 2) == thickness(tab, 1) and tab.count(css(".ribbon .pale")) == 1
}

test "a long range has room between its ribbon's two bars" {
  tab = open_rows_at("2", "A,B,12345678.9\nB,C,12000000.1234\nC,D\nD,E\nE,F\nF,G\nG,H")
  tab.click("Chart")
  label = tab.bounding_boxes(css(".ribbon-label"))[2]
  expect tab.texts(css(".ribbon-label"))[2] == "12,098,765.322 to 12,240,000.1258"
  expect tab.bounding_boxes(css(".bar rect")).all(bar => not bar.overlaps(label))
}

test "an unknown flow that could be nothing stays a dashed line" {
  tab = open_rows_at("2", "Well,Tank,100\nTank,Hall,101\nTank,Leak")
  tab.click("Chart")
  expect tab.texts(css(".ribbon-label")) == ["100", "101", "?"]
  expect tab.count(css(".pale")) == 0 and not tab.is_visible(pale_key)
}

test "the chart says where the figures disagree" {
  tab = open_rows("Well,Tank,30\nTank,Hall,10")
  tab.click("Chart")
  expect tab.texts(css(".bar text")) == ["Well", "30", "Tank", "in dispute", "Hall", "10"]
  expect tab.count(css(".ribbon.disputed")) == 2
}

test "a junction in a gap has that for its total, on the chart and in its download" {
  set_time_limit(2m)
  (rows, totals) = each(
    ("Well,Tank,102\nTank,Drain,98", "Well|102|Tank|gap 4|Drain|98"),
    ("Well,Tank,100\nTank,Hall,99\nHall,Drain", "Well|100|Tank|gap 1|Hall|99|Drain|= 99"),
    ("Well,Tank,100\nTank,Hall,97\nHall,Drain", "Well|100|Tank|gap 3|Hall|97|Drain|?"),
    ("Well,Tank,100\nTank,Hall,101\nTank,Leak", "Well|100|Tank|gap 1|Hall|101|Leak|?"),
  )
  tab = open_rows_at("2", rows)
  tab.click("Chart")
  expect tab.texts(css(".bar text")).join("|") == totals
  expect downloaded_words(tab).contains("|{totals}|") and tab.count(css(".ribbon.disputed")) == 0
}

const gap_key = [
  "A gap is a mismatch within the meters' accuracy.",
  "A shared gap counts once for its whole group of junctions.",
]

test "the key explains gaps while there's one, on the chart and in its download" {
  tab = open_rows_at("2", "Well,Tank,100\nTank,Hall\nHall,Drain,99")
  tab.click("Chart")
  expect tab.texts(css(".bar text")).join("|")
    == "Well|100|Tank|shared gap 1|Hall|shared gap 1|Drain|99"
  expect gap_key.all(line => tab.is_visible(line))
  expect downloaded_words(tab).ends_with("|{pale_key}|{gap_key.join("|")}")

  // Neither a balance nor a contradiction is a gap.
  for drained in ["100", "50"] {
    tab.click("Drawing")
    enter(tab, "Amount of Hall → Drain", drained)
    tab.click("Chart")
    expect not tab.has_text(css("#chart"), "gap") and not downloaded_words(tab).contains("gap")
  }
}

const key_text = css("#chart > g:last-child text")

fn expect_a_clear_key(tab: BrowserTab) {
  paper = tab.bounding_box(css("#chart > .paper"))
  lines = tab.bounding_boxes(key_text)
  expect cut_off(tab) == []
  for i, line in lines {
    expect line.y + line.height <= paper.y + paper.height
    expect lines[..i].all(earlier => not earlier.overlaps(line))
  }
}

test "the key's lines are clear of each other, and on the paper, with or without a pale ribbon" {
  (rows, count) =
    each(("Well,Tank,100\nTank,Hall\nHall,Drain,99", 6), ("Well,Tank,102\nTank,Drain,98", 5))
  tab = open_rows_at("2", rows)
  tab.click("Chart")
  expect tab.count(key_text) == count
  expect_a_clear_key(tab)
}

test "a site with a gap and a contradiction has every entry of the key at once" {
  tab = open_rows_at("2", mixed_site)
  tab.click("Chart")
  expect tab.texts(css(".bar text")).join("|")
    == "Well|100|Tank|shared gap 1|Hall|shared gap 1|Drain|99|Rain|10|Pond|in dispute|Ditch|?|Sewer|?"
  expect tab.texts(css(".ribbon-label"))[1] == "98 to 100.98"
  expect tab.count(css(".ribbon:nth-child(2) .pale")) == 1
  expect tab.texts(key_text).join("|")
    == "Typed|= Deduced|Unknown, not to scale|Disputed|{pale_key}|{gap_key.join("|")}"
  expect_a_clear_key(tab)
}

test "the dairy's boilers share a gap, with a pale ribbon between them" {
  tab = open_rows_at("2", dairy)
  tab.click("Chart")
  expect tab.texts(css(".bar", showing: "gap")).map(it => it.replace(" ", ""))
    == ["Sitemaingap145", "Ironfiltergap35", "Boilerfeedtanksharedgap20", "Boilerssharedgap20"]
  expect tab.texts(css(".ribbon-label"))[11] == "3,978.8 to 4,120.8"
  expect tab.count(css(".ribbon:nth-child(12) .pale")) == 1
}

test "beside a contradiction nothing is deduced, and away from it the hatching is as usual" {
  tab = open_rows("A,B,5\nB,C,4\nC,D\nA,E,3\nE,F\nF,D\nF,G")
  tab.click("Chart")
  expect tab.texts(css(".ribbon-label")) == ["5", "4", "?", "3", "= 3", "?", "?"]
  expect tab.count(css(".outline")) == 4 and tab.count(css(".ribbon.on_hold:nth-child(3)")) == 1
  expect tab.count(css(".hatched")) == 1 and tab.count(css(".ribbon:nth-child(5) .hatched")) == 1
}

test "clicking a ribbon explains it" {
  tab = open_rows("Well,Tank,30\nTank,Hall")
  tab.click("Chart")
  tab.click(css(".ribbon.deduced"))
  expect tab.is_visible("It has to be 30.")
}

test "a click reaches its ribbon, though it enters an amount that moves the ribbon away" {
  tab = open_tab("/")
  pick(tab, "Examples", "Hospital energy")
  tab.click("Chart")
  before = tab.bounding_box("Gas → CHP engine: 5,200")
  tab.type("Figure of Gas → CHP engine", "0")
  tab.click("Gas → CHP engine: 5,200")
  expect tab.texts(css(".inspector h3")) == ["Gas → CHP engine"]
  expect tab.bounding_box("Gas → CHP engine: 0") != before
}

test "dragging a ribbon pans the chart, and doesn't choose it" {
  tab = open_rows("Well,Tank,30")
  tab.click("Chart")
  tab.click("Zoom in")
  wait(1s)
  before = tab.bounding_box(css(".ribbon"))
  tab.point_at(css(".poster"), 450.0, 300.0)
  tab.pointer_down()
  for x in [430.0, 400.0] { tab.point_at(css(".poster"), x, 300.0) }
  tab.pointer_up()
  expect tab.bounding_box(css(".ribbon")).x < before.x - 20.0 and tab.count(css(".inspector")) == 0
}

test "bars are as tall as their totals, and each amount is written on its own ribbon" {
  tab = open_rows("Well,Tank,30\nTank,Hall,10\nTank,Yard")
  tab.click("Chart")
  heights = [1, 2, 3, 4].map(
    bar => tab.attribute(css(".bar:nth-child({bar}) rect"), "height")?.to_float() else 0.0
  )
  expect heights.map(height => height.round()) == [300.0, 300.0, 100.0, 200.0]

  ribbons = tab.bounding_boxes(css(".outline"))
  for flow, label in tab.bounding_boxes(css(".ribbon-label")) {
    expect ribbons.find_where(ribbon => ribbon.overlaps(label)) == flow
  }
}

// The texts that stick out of the chart, where they're cut off.
fn cut_off(tab: BrowserTab) -> List<Text> {
  paper = tab.bounding_box(css("#chart > .paper"))
  texts = tab.texts(css("#chart text"))
  var found = List<Text>()
  for i, box in tab.bounding_boxes(css("#chart text")) {
    if not (paper.x <= box.x <= paper.x + paper.width - box.width) { found.push(texts[i]) }
  }

  found
}

test "a long total keeps its first digits" {
  tab = open_rows("A,B,99999999999.9999\nA,C,99999999999.9999")
  tab.click("Chart")
  expect cut_off(tab) == []
}

test "no lettering is cut off, however long the words and amounts are" {
  set_time_limit(2m)
  long = "WASTE WATER WORKS NORTH-WEST COMPOUND 12"
  tab = open_rows(
    each(
      "A,B,1",
      "{long},B,1",
      "A,{long},1",
      "{long},B,1\nB,{long}",
      "A,B,99999999999.9999\nA,C,99999999999.9999\nB,D\nC,D",
      "A,B,99999999999.9999\nB,C\nB,D\nD,E,1.2345\nF,D",
    )
  )
  enter(tab, "Title", "WATER BALANCE OF THE WEST WORKS AND WAREHOUSES, MARCH 2027")
  enter(tab, "Unit", "cubic metres per day")
  tab.click("Chart")
  expect cut_off(tab) == []
}
