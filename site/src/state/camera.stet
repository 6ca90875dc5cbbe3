// Which part of the drawing is in view.
import page
import extra/gestures { Motion, Placement }
import ../layout/shapes { Point }
import ../layout/wires { extent_of }
import ./work

const least_scale = 0.05
const most_scale = 2.5
const readable_scale = 0.65
const phone_width = 460.0

// These keep a fitted drawing clear of the board's edges and its buttons.
const side_margin = 24.0
const top_margin = 64.0

pub var placement = Placement {}

// Once she has chosen her own view, the page leaves it alone.
var is_chosen = false

pub fn follow(motion: Motion) {
  @placement.follow(motion, least_scale, most_scale)
  @is_chosen = true
}

pub fn zoom(factor: F64) {
  board = page.rect("#board") else return
  follow(Motion { x: board.width / 2.0, y: board.height / 2.0, scale: factor })
}

pub fn fit() {
  @is_chosen = false
  board = page.rect("#board") else return
  extent = extent_of(work.diagram) else {
    @placement = Placement {}
    return
  }

  across = (board.width - 2.0 * side_margin) / extent.width
  down = (board.height - 2.0 * top_margin) / extent.height
  scale = min(across, down).clamp(least_scale, 1.1)
  @placement = Placement {
    x: board.width / 2.0 - extent.middle.x * scale,
    y: board.height / 2.0 - extent.middle.y * scale,
    scale,
  }
}

pub fn fit_unless_chosen() {
  if @is_chosen { return }
  fit()

  // On a phone the whole drawing is too small to read, so the view starts at its left end.
  board = page.rect("#board") else return
  if board.width < phone_width and @placement.scale < readable_scale {
    @placement.follow(
      Motion {
        x: side_margin,
        y: board.height / 2.0,
        scale: min(readable_scale / @placement.scale, 2.0),
      },
      least_scale,
    )
  }
}

// The point of the drawing that's under a point of the window.
pub fn point_under(client_x: F64, client_y: F64) -> Point {
  board = page.rect("#board") else panic("the drawing is showing")
  (x, y) = @placement.point_under(client_x - board.x, client_y - board.y)
  Point(x, y)
}

pub fn hold_still() { @is_chosen = true }

// The point of the drawing that's this share of the way across the board, and a third of the way
// down.
pub fn point_across(share: F64) -> Point {
  board = page.rect("#board") else panic("the drawing is showing")
  point_under(board.x + share * board.width, board.y + board.height / 3.0)
}

// Brings a point into view if it's off the board, as when the keyboard's focus has gone there.
pub fn bring_into_view(point: Point) {
  board = page.rect("#board") else return
  x = @placement.x + point.x * @placement.scale
  y = @placement.y + point.y * @placement.scale
  if 0.0 <= x <= board.width and 0.0 <= y <= board.height { return }
  follow(Motion { x, y, dx: board.width / 2.0 - x, dy: board.height / 2.0 - y })
}
