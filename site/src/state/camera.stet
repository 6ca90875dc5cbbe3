// Which part of the drawing is in view.
import page
import extra/gestures { Motion, Placement }
import ../layout/shapes { Point }
import ../layout/wires { extent_of }
import ./work

const least_scale = 0.05
const most_scale = 2.5

// These keep a fitted drawing clear of the board's edges and its buttons.
const side_margin = 24.0
const top_margin = 64.0

pub var placement = Placement {}

// Once she has chosen her own view, the page leaves it alone.
var is_chosen = false

pub fn follow(motion: Motion) {
  @placement.follow(motion, least_scale, most_scale)
  @is_chosen = true
}

pub fn zoom(factor: F64) {
  board = page.rect("#board") else return
  follow(Motion { x: board.width / 2.0, y: board.height / 2.0, scale: factor })
}

pub fn fit() {
  @is_chosen = false
  board = page.rect("#board") else return
  extent = extent_of(work.diagram) else {
    @placement = Placement {}
    return
  }

  across = (board.width - 2.0 * side_margin) / extent.width
  down = (board.height - 2.0 * top_margin) / extent.height
  scale = min(across, down).clamp(least_scale, 1.1)
  @placement = Placement {
    x: board.width / 2.0 - extent.middle.x * scale,
    y: board.height / 2.0 - extent.middle.y * scale,
    scale,
  }
}

pub fn fit_unless_chosen() {
  if not @is_chosen { fit() }
}

// The point of the drawing that's under a point of the window.
pub fn point_under(client_x: F64, client_y: F64) -> Point {
  board = page.rect("#board") else panic("the drawing is showing")
  (x, y) = @placement.point_under(client_x - board.x, client_y - board.y)
  Point(x, y)
}
