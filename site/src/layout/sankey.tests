import ../rules/amount { Amount }
import ../rules/diagram { Diagram, Kind, Place }
import ../rules/sheet { read_sheet }

fn chart_of(diagram: Diagram) -> Sankey {
  Sankey(Study(diagram), List.filled(diagram.flows.size, 30.0))
}

// An outline begins at the top of a ribbon's mouth, and ends at the bottom of it.
fn mouth_of(outline: Str) -> (F64, F64) {
  heights = outline.words().list().filter_map(word => word.cut(',').1?.to_float())
  (heights[0], heights[heights.size - 1])
}

fn is_near(a: F64, b: F64) -> Bool { (a - b).abs() < 0.02 }

test "ribbons are as thick as their amounts, whether typed, deduced or returning" {
  chart = chart_of(read_sheet("A,B,20\nB,C\nC,B,10\nC,D,15\nC,E"))
  drawn =
    chart.ribbons.map(ribbon => mouth_of(ribbon.outline)).map(((top, end)) => (end - top).round())
  expect drawn == [200.0, 300.0, 100.0, 150.0, 50.0]
}

test "the ribbons that leave a bar cover it, with no gap or overlap" {
  chart = chart_of(read_sheet("A,B,1\nA,C,2"))
  (first, second) = (mouth_of(chart.ribbons[0].outline), mouth_of(chart.ribbons[1].outline))
  bar = chart.bars[0]
  expect is_near(first.0, bar.corner.y) and is_near(first.1, second.0)
  expect is_near(second.1, bar.corner.y + bar.height)
}

test "a returning ribbon reaches the bars at both its ends" {
  chart = chart_of(read_sheet("A,B,20\nB,C\nC,B,10\nC,D"))
  expect chart.ribbons[2].spine.starts_with(
    "M {chart.bars[2].corner.moved(bar_width, 250.0).pair()}"
  )
  expect chart.ribbons[2].spine.ends_with(chart.bars[1].corner.moved(0.0, 250.0).pair())
}

type FewPlaces = Int where 1 <= it <= 8

test "any diagram fits its chart, in proportion and with no bar on another" (
  kinds: List<Kind>,
  flows: List<(FewPlaces, FewPlaces, Amount?)>,
) {
  var diagram = Diagram()
  for i in 0..8 {
    _ = diagram.add_place(Place { kind: kinds.get(i) else :junction, name: "Tank" })
  }

  for (from, to, typed) in flows {
    diagram.join(Route { from, to }) catch _ { continue }
    diagram.type_amount(Route { from, to }, typed)
  }

  chart = chart_of(diagram)
  for bar in chart.bars {
    expect 0.0 <= bar.corner.x <= chart.width and 0.0 <= bar.corner.y <= chart.height - bar.height
    below = chart.bars.filter(
      it => it != bar and it.corner.x == bar.corner.x and it.corner.y >= bar.corner.y
    )
    expect below.all(it => it.corner.y > bar.corner.y + bar.height)
  }

  units = Study(diagram).findings.map(finding => match finding.figure {
    :typed(amount) | :deduced(amount, _) => F64(amount)
    :open(range) => F64(range.least.units)
    :on_hold => 0.0
  })

  scale = chart.ribbons.sum(ribbon => ribbon.thickness) / max(units.sum(), 1.0)
  for flow, ribbon in chart.ribbons {
    (top, bottom) = mouth_of(ribbon.outline)
    expect is_near(bottom - top, units[flow] * scale)
  }
}
