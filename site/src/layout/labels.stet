// Slides each flow's label along its line, to where it hides least and is plainly that flow's own.
import ./shapes { Area, Point }

// Covering a point of another flow's line costs as much as covering this much of a card or a label.
const line_cost = 40.0

// The points are along the flow's line, with the best first.
pub data Label { points: List<Point>, width: F64, height: F64 }

pub fn place_labels(labels: [Label], take taken: List<Area>) -> List<Point> {
  var chosen = List<Point>()
  for index, label in labels {
    choices = label.points.map(middle => Area { middle, width: label.width, height: label.height })
    region = Area.around(choices) else panic("a label has points to try")
    neighbors = taken.filter(area => area.overlaps(region))
    lines = others_in(region, labels, index)
    best = choices.min_by(choice => cost(choice, neighbors, lines))
      else panic("a label has points to try")
    taken.push(best)
    chosen.push(best.middle)
  }

  chosen
}

fn others_in(region: Area, labels: [Label], own: Size) -> List<Point> {
  var found = List<Point>()
  for index, label in labels {
    for point in label.points {
      if index != own and region.has(point) { found.push(point) }
    }
  }

  found
}

fn cost(area: Area, neighbors: [Area], lines: [Point]) -> F64 {
  neighbors.sum(other => area.shared_with(other))
    + line_cost * F64(lines.count(point => area.has(point)))
}
