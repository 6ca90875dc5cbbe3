// Draws the ribbons between the bars.
part of sankey

const inner_radius = 10.0

data Course { outline: Text = "", spine: Text = "", label_points: List<Point> = [] }

// The inner edge of a returning flow, which goes clockwise from `start` to `end`.
data Loop { start: Point, right: F64, bottom: F64, left: F64, end: Point }

fn Frame.courses(self) -> List<Course> {
  List.filled_by(@routes.size, flow => match @returns.find(flow) {
    some(lane) => @loop_in(lane).course(@thickness(flow))
    none => @onward_course(flow)
  })
}

fn Frame.outlet(self, cell: Size, flow: Size) -> Point {
  @corner(cell).moved(bar_width, @offset(cell, @outlets[cell], flow))
}

fn Frame.inlet(self, cell: Size, flow: Size) -> Point {
  @corner(cell).moved(0.0, @offset(cell, @inlets[cell], flow))
}

fn Frame.onward_course(self, flow: Size) -> Course {
  hops = @layers.hops.filter(hop => hop.flow == flow)
  upper = hops.map(hop => Curve.level(@outlet(hop.from, flow), @inlet(hop.to, flow)))
  middle = upper.map(curve => curve.lowered(@thickness(flow) / 2.0))
  lower = upper.reversed().map(curve => curve.lowered(@thickness(flow)).reversed())
  Course {
    outline: "{path_along(upper + lower)} Z",
    spine: path_along(middle),
    label_points: middle[0].label_points() + middle[middle.size - 1].label_points(),
  }
}

// Each returning flow keeps outside those in the lanes before it.
fn Frame.loop_in(self, lane: Size) -> Loop {
  flow = @returns[lane]
  route = @routes[flow]
  inner = Set.of(@returns[..lane].map(other => @routes[other]))
  start = @outlet(@layers.cell(route.from), flow).moved(0.0, @thickness(flow))
  end = @inlet(@layers.cell(route.to), flow).moved(0.0, @thickness(flow))
  beside_start = @lanes_width(it => inner.has(it) and @column(it.from) == @column(route.from))
  beside_end = @lanes_width(it => inner.has(it) and @column(it.to) == @column(route.to))
  Loop {
    start,
    right: start.x + lane_gap + beside_start,
    bottom: @floor() + lane_gap + @lanes_width(it => inner.has(it)),
    left: end.x - lane_gap - beside_end,
    end,
  }
}

fn Loop.course(self, thickness: F64) -> Course {
  inner_edge = @turns(0.0).reversed().map(turn => turn.reversed())
  y = @bottom + thickness / 2.0
  Course {
    outline: "{path_along(@turns(thickness) + inner_edge)} Z",
    spine: path_along(@turns(thickness / 2.0)),
    label_points: Curve.level(Point(@left, y), Point(@right, y)).label_points(),
  }
}

// The ends and the four corners of a line that keeps this far outside the inner edge.
fn Loop.turns(self, out: F64) -> List<Curve> {
  radius = inner_radius + out
  [
    Curve.level(@start.moved(0.0, -out), Point(@right - inner_radius, @start.y - out)),
    right_turn(Point(@right + out, @start.y - out), radius, 0.0),
    right_turn(Point(@right + out, @bottom + out), 0.0, radius),
    right_turn(Point(@left - out, @bottom + out), -radius, 0.0),
    right_turn(Point(@left - out, @end.y - out), 0.0, -radius),
    Curve.level(Point(@left + inner_radius, @end.y - out), @end.moved(0.0, -out)),
  ]
}

// A quarter circle round a corner, which begins `dx` and `dy` short of it.
fn right_turn(corner: Point, dx: F64, dy: F64) -> Curve {
  roundness = 0.5523
  (start, end) = (corner.moved(-dx, -dy), corner.moved(-dy, dx))
  Curve {
    start,
    first_pull: start.toward(corner, roundness),
    second_pull: end.toward(corner, roundness),
    end,
  }
}
