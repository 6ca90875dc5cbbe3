// Sorts a diagram into columns, so that flows run from left to right and seldom cross.
import graph
import ../rules/diagram { Diagram, PlaceId, max_places }

const sweeps = 8

// A cell holds a place, or else keeps room for a long flow to pass through its column.
pub data Cell { place: PlaceId?, column: Size, row: Size }

// A hop is the part of a flow between two neighboring columns.
pub data Hop { flow: Size, from: Size, to: Size }

// A flow that returns to an earlier column has no hops.
pub data Layers {
  cells: List<Cell> = [],
  columns: List<List<Size>> = [],
  hops: List<Hop> = [],
  cell_of: Map<PlaceId, Size> = Map(),
}

// With `aligns_ends`, all sources are in the first column and all destinations are in the last.
pub fn Layers.new(diagram: Diagram, aligns_ends: Bool = false) -> Layers {
  var layers = Layers {}
  column_of = choose_columns(diagram, aligns_ends)
  for id, _ in diagram.places { layers.cell_of[id] = layers.add_cell(id, column_of[id]) }
  for flow, route in diagram.flows.keys() {
    var from = layers.cell(route.from)
    for column in column_of[route.from] + 1..=column_of[route.to] {
      to = if column == column_of[route.to] {
        layers.cell(route.to)
      } else {
        layers.add_cell(none, column)
      }

      layers.hops.push(Hop { flow, from, to })
      from = to
    }
  }

  layers = untangled(layers)
  layers.turn_loops_down(diagram)
  layers
}

pub fn Layers.cell(self, id: PlaceId) -> Size {
  @cell_of.get(id) else panic("every place has a cell")
}

fn Layers.add_cell(edit self, place: PlaceId?, column: Size) -> Size {
  while @columns.size <= column { @columns.push([]) }
  @cells.push(Cell { place, column, row: @columns[column].size })
  @columns[column].push(@cells.size - 1)
  @cells.size - 1
}

// Lists each place before those that it feeds, except where a flow closes a loop.
fn upstream_first(diagram: Diagram) -> List<Int> {
  edges = diagram.flows.map((route, _) => (Int(route.from), Int(route.to)))
  arrows = graph.Graph.from_edges(max_places + 1, edges) else panic("ids are in range")
  starts = diagram.places.keys().sorted_by(id => Int(diagram.place(id).kind)).map(id => Int(id))
  arrows.postorder(starts).reversed().map(id => Int(id))
}

fn choose_columns(diagram: Diagram, aligns_ends: Bool) -> List<Size> {
  routes = diagram.flows.keys()
  var column_of: List<Size> = List.filled(max_places + 1, 0)
  var placed = Set<Int>()
  for id in upstream_first(diagram) {
    feeds = routes.filter(route => route.to == id and placed.has(route.from))
    column_of[id] = feeds.map(route => column_of[route.from] + 1).max() else 0
    placed.add(id)
  }

  // The destinations have a column to themselves, so that no loop runs over their names.
  last = diagram.places
      .map((id, place) => if place.kind == :destination { 0 } else { column_of[id] + 1 })
      .max()
    else 0
  for id, place in diagram.places {
    if aligns_ends and place.kind == :destination { column_of[id] = last }
    if not aligns_ends and place.kind == :source {
      column_of[id] =
        routes.filter(it => it.from == id).map(it => column_of[it.to] - 1).min() else 0
    }
  }

  column_of
}

// Returning flows pass under the chart. So this turns it upside down if they'd then cross less.
fn Layers.turn_loops_down(edit self, diagram: Diagram) {
  var above = 0, below = 0
  for route, _ in diagram.flows {
    (from, to) = (@cells[@cell(route.from)], @cells[@cell(route.to)])
    if from.column < to.column { continue }
    for end in [from, to] {
      above += end.row
      below += @columns[end.column].size - 1 - end.row
    }
  }

  if below <= above { return }
  for edit column in @columns { column.reverse() }
  for edit cell in @cells { cell.row = @columns[cell.column].size - 1 - cell.row }
}

// Sweeps back and forth, and keeps the order that has the fewest crossings.
fn untangled(take layers: Layers) -> Layers {
  var best = copy layers, fewest = layers.crossings()
  for sweep in 0..sweeps {
    layers.follow_neighbors(is_rightward: sweep % 2 == 0)
    crossings = layers.crossings()
    if crossings < fewest { (best, fewest) = (copy layers, crossings) }
  }

  best
}

// Sorts each column in turn by the average row of its cells' neighbors in the one before.
fn Layers.follow_neighbors(edit self, is_rightward: Bool = true) {
  var neighbors = List.filled(@cells.size, List<Size>())
  for hop in @hops {
    if is_rightward { neighbors[hop.to].push(hop.from) } else { neighbors[hop.from].push(hop.to) }
  }

  for turn in 0..@columns.size {
    column = if is_rightward { turn } else { @columns.size - 1 - turn }
    wishes = @columns[column].map(cell => (cell, @wanted_row(cell, neighbors[cell])))
    for row, (cell, _) in wishes.sorted_by(wish => wish.1) {
      @cells[cell].row = row
      @columns[column][row] = cell
    }
  }
}

// The result is in hundredths of a row.
fn Layers.wanted_row(self, cell: Size, neighbors: [Size]) -> Int {
  if neighbors.is_empty() { return 100 * @cells[cell].row }
  100 * neighbors.sum(neighbor => @cells[neighbor].row) / neighbors.size
}

fn Layers.crossings(self) -> Int {
  var seen = List.filled(@columns.size, List<(Int, Int)>()), crossings = 0
  for hop in @hops {
    (from, to) = (@cells[hop.from], @cells[hop.to])
    crossings += seen[from.column].count(
      ((left, right)) => (left - from.row) * (right - to.row) < 0
    )
    seen[from.column].push((from.row, to.row))
  }

  crossings
}
