// The points, boxes and curves that the drawing and the chart are made of.

pub data Point { x: F64, y: F64 }

pub fn Point.new(x: F64, y: F64) -> Point { Point { x, y } }
pub fn Point.moved(self, dx: F64, dy: F64) -> Point { Point(@x + dx, @y + dy) }

// The point as it's written in an SVG path.
pub fn Point.pair(self) -> Text { "{@x.to_fixed(2)},{@y.to_fixed(2)}" }

pub fn Point.toward(self, other: Point, share: F64) -> Point {
  @moved((other.x - @x) * share, (other.y - @y) * share)
}

pub data Area { middle: Point, width: F64, height: F64 }

pub fn Area.around(areas: [Area]) -> Area? {
  left = try areas.map(it => it.middle.x - it.width / 2.0).min()
  right = try areas.map(it => it.middle.x + it.width / 2.0).max()
  top = try areas.map(it => it.middle.y - it.height / 2.0).min()
  bottom = try areas.map(it => it.middle.y + it.height / 2.0).max()
  middle = Point(left, top).toward(Point(right, bottom), 0.5)
  Area { middle, width: right - left, height: bottom - top }
}

pub fn Area.has(self, point: Point) -> Bool {
  2.0 * (@middle.x - point.x).abs() < @width and 2.0 * (@middle.y - point.y).abs() < @height
}

pub fn Area.overlaps(self, other: Area) -> Bool {
  2.0 * (@middle.x - other.middle.x).abs() < @width + other.width
    and 2.0 * (@middle.y - other.middle.y).abs() < @height + other.height
}

pub fn Area.shared_with(self, other: Area) -> F64 {
  shared_length(@middle.x - other.middle.x, @width, other.width)
    * shared_length(@middle.y - other.middle.y, @height, other.height)
}

fn shared_length(apart: F64, first: F64, second: F64) -> F64 {
  ((first + second) / 2.0 - apart.abs()).clamp(0.0, min(first, second))
}

// A cubic Bézier curve.
pub data Curve { start: Point, first_pull: Point, second_pull: Point, end: Point }

// A curve that sets off and arrives heading right.
pub fn Curve.level(start: Point, end: Point) -> Curve {
  reach = (end.x - start.x).abs() / 2.0
  Curve { start, first_pull: start.moved(reach, 0.0), second_pull: end.moved(-reach, 0.0), end }
}

pub fn Curve.at(self, share: F64) -> Point {
  early = @start.toward(@first_pull, share)
  middle = @first_pull.toward(@second_pull, share)
  late = @second_pull.toward(@end, share)
  early.toward(middle, share).toward(middle.toward(late, share), share)
}

pub fn Curve.lowered(self, drop: F64) -> Curve {
  Curve {
    start: @start.moved(0.0, drop),
    first_pull: @first_pull.moved(0.0, drop),
    second_pull: @second_pull.moved(0.0, drop),
    end: @end.moved(0.0, drop),
  }
}

pub fn Curve.sagging(self, drop: F64) -> Curve {
  Curve { ..@lowered(drop), start: @start, end: @end }
}

// The direction in which the curve arrives, in degrees.
pub fn Curve.last_heading(self) -> F64 {
  (@end.y - @second_pull.y).atan2(@end.x - @second_pull.x).to_degrees()
}

pub fn Curve.reversed(self) -> Curve {
  Curve { start: @end, first_pull: @second_pull, second_pull: @first_pull, end: @start }
}

// An SVG path along the curves, with a straight line from each to the next.
pub fn path_along(curves: [Curve]) -> Text {
  pieces = curves.map(
    it => "{it.start.pair()} C {it.first_pull.pair()} {it.second_pull.pair()} {it.end.pair()}"
  )
  "M {pieces.join(" L ")}"
}

// Points at which to try a label, from the middle outward.
pub fn Curve.label_points(self) -> List<Point> {
  [0.5, 0.42, 0.58, 0.34, 0.66, 0.25, 0.75, 0.16, 0.84].map(share => @at(share))
}
