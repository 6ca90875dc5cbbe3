// Lays out the chart, in which each ribbon is as thick as its amount, or else as the least that it
// can be.
import ../rules/diagram { PlaceId, Route }
import ../rules/study { Study }
import ./labels { Label, place_labels }
import ./layers { Layers }
import ./shapes { Area, Curve, Point, path_along }
import ./stacking { Pull, stack }

part sankey_frame, sankey_ribbons

pub const bar_width = 12.0

// This is a generous guess, since text isn't measured.
pub const letter_width = 8.5

pub data Bar { key id: PlaceId, corner: Point, height: F64 }

// `outline` is the ribbon's shape, and `spine` is the line along its middle.
pub data Ribbon { thickness: F64, outline: Text, spine: Text, label_at: Point }

// The ribbons are in the order of the diagram's flows. The top left corner is at 0, 0.
pub data Sankey { bars: List<Bar>, ribbons: List<Ribbon>, width: F64, height: F64 }

pub fn Sankey.new(study: Study, label_widths: [F64]) -> Sankey {
  frame = Frame(study, label_widths)
  bars = frame.layers.cell_of.map((id, cell) => Bar {
    id,
    corner: frame.corner(cell),
    height: frame.heights[cell],
  })

  courses = frame.courses()
  amounts = List.filled_by(courses.size, flow => Label {
    points: courses[flow].label_points,
    width: label_widths[flow],
    height: 16.0,
  })

  middles = place_labels(amounts, bars.map(bar => bar.caption()))
  ribbons = List.filled_by(courses.size, flow => Ribbon {
    thickness: frame.thickness(flow),
    outline: courses[flow].outline,
    spine: courses[flow].spine,
    label_at: middles[flow],
  })

  Sankey {
    bars,
    ribbons,
    width: frame.width(),
    height: frame.floor() + frame.lanes_width(_ => true),
  }
}

// Where a junction's name and total are written.
fn Bar.caption(self) -> Area {
  Area { middle: @corner.moved(bar_width / 2.0, -20.0), width: 110.0, height: 36.0 }
}
