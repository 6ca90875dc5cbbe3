// Works out where the bars go, and where each flow meets them.
part of sankey

// The amounts in the heaviest column add up to this many pixels.
const full_thickness = 300.0
const least_column_gap = 116.0
const least_total_gap = 580.0
const unknown_room = 14.0
const bar_headroom = 46.0
const passage_headroom = 14.0
const lane_gap = 16.0

// A flow at one side of a cell. Those with a lower rank are higher up.
data Mouth { flow: Size, rank: Int }

type Frame {
  layers: Layers,
  routes: List<Route>,
  units: List<Int?>,
  returns: List<Size> = [],  // The flows that loop back under the chart, innermost first.
  inlets: List<List<Mouth>> = [],
  outlets: List<List<Mouth>> = [],
  pixels_per_unit: F64 = 0.0,
  heights: List<F64> = [],
  tops: List<F64> = [],
  lefts: List<F64> = [],
}

fn Frame.new(study: Study, label_widths: [F64]) -> Frame {
  var frame = Frame {
    layers: Layers(study.diagram, aligns_ends: true),
    routes: study.findings.map(finding => finding.route),
    units: study.findings.map(finding => finding.figure.width()),
  }

  frame.find_returns()
  frame.attach_flows()
  frame.size_cells()
  frame.stack_cells()

  // A junction's name has to fit between two columns, and so does an unknown flow's range.
  var widest = letter_width * F64(study.diagram.longest_name(:junction))
  for flow, finding in study.findings {
    if finding.status == :unknown { widest = max(widest, label_widths[flow]) }
  }

  frame.space_columns(widest)
  frame
}

fn Frame.find_returns(edit self) {
  spans = @routes.map(route => Int(@column(route.from)) - @column(route.to))
  for flow, span in spans {
    if span > 0 { @returns.push(flow) }
  }

  @returns.sort_by(flow => spans[flow])
}

fn Frame.attach_flows(edit self) {
  @inlets = List.filled(@layers.cells.size, [])
  @outlets = List.filled(@layers.cells.size, [])
  for hop in @layers.hops {
    @outlets[hop.from].push(Mouth { flow: hop.flow, rank: @layers.cells[hop.to].row })
    @inlets[hop.to].push(Mouth { flow: hop.flow, rank: @layers.cells[hop.from].row })
  }

  for lane, flow in @returns {
    mouth = Mouth { flow, rank: @layers.cells.size + @returns.size - lane }
    @outlets[@layers.cell(@routes[flow].from)].push(mouth)
    @inlets[@layers.cell(@routes[flow].to)].push(mouth)
  }

  for edit side in @inlets { side.sort_by(mouth => mouth.rank) }
  for edit side in @outlets { side.sort_by(mouth => mouth.rank) }
}

fn Frame.size_cells(edit self) {
  loads = List.filled_by(@inlets.size, cell => max(@load(@inlets[cell]), @load(@outlets[cell])))
  heaviest = @layers.columns.map(column => column.sum(cell => loads[cell])).max() else 0
  @pixels_per_unit = full_thickness / F64(max(heaviest, 1))
  @heights =
    List.filled_by(@inlets.size, cell => max(max(@room(@inlets[cell]), @room(@outlets[cell])), 2.0))
}

fn Frame.stack_cells(edit self) {
  headrooms =
    @layers.cells.map(cell => if cell.place is none { passage_headroom } else { bar_headroom })
  pulls = @layers.hops.map(hop => {
    leaves_at = headrooms[hop.from] + @offset(hop.from, @outlets[hop.from], hop.flow)
    enters_at = headrooms[hop.to] + @offset(hop.to, @inlets[hop.to], hop.flow)
    Pull {
      from: hop.from,
      to: hop.to,
      weight: @thickness(hop.flow) + 10.0,
      drop: leaves_at - enters_at,
    }
  })

  tops =
    stack(@layers, List.filled_by(@heights.size, cell => headrooms[cell] + @heights[cell]), pulls)
  @tops = List.filled_by(tops.size, cell => tops[cell] + headrooms[cell])
}

// Each column has room at its sides for the returning flows that turn there.
fn Frame.space_columns(edit self, widest_words: F64) {
  hops = F64(max(Int(@layers.columns.size) - 1, 1))
  gap = max(max(least_column_gap, widest_words), max(least_total_gap, @floor()) / hops)
  var x = 0.0
  for column in 0..@layers.columns.size {
    x += @lanes_width(route => @column(route.to) == column)
    @lefts.push(x)
    x += bar_width + @lanes_width(route => @column(route.from) == column) + gap
  }
}

fn Frame.column(self, id: PlaceId) -> Size { @layers.cells[@layers.cell(id)].column }

fn Frame.corner(self, cell: Size) -> Point {
  Point(@lefts[@layers.cells[cell].column], @tops[cell])
}

fn Frame.thickness(self, flow: Size) -> F64 { F64(@units[flow] else 0) * @pixels_per_unit }
fn Frame.load(self, side: [Mouth]) -> Int { side.sum(mouth => @units[mouth.flow] else 0) }

fn Frame.unknowns(self, side: [Mouth]) -> F64 {
  F64(side.count(mouth => @units[mouth.flow] is none))
}

fn Frame.room(self, side: [Mouth]) -> F64 {
  F64(@load(side)) * @pixels_per_unit + @unknowns(side) * unknown_room
}

// How far down a cell's side a flow's upper edge is. Unknown flows share what the others leave.
fn Frame.offset(self, cell: Size, side: [Mouth], flow: Size) -> F64 {
  above =
    side[..side.find_where(mouth => mouth.flow == flow) else panic("the flow is on this side")]
  spare = @heights[cell] - F64(@load(side)) * @pixels_per_unit
  shares_above = @unknowns(above) + if @units[flow] is none { 0.5 } else { 0.0 }
  F64(@load(above)) * @pixels_per_unit + spare * shares_above / max(@unknowns(side), 1.0)
}

fn Frame.lanes_width(self, includes: fn(Route) -> Bool) -> F64 {
  @returns.filter(flow => includes(@routes[flow])).sum(flow => lane_gap + @thickness(flow))
}

fn Frame.width(self) -> F64 {
  last = @lefts.last() else return 0.0
  last + bar_width + @lanes_width(route => @column(route.from) + 1 == @lefts.size)
}

// The lanes of the returning flows begin here, below all the bars.
fn Frame.floor(self) -> F64 {
  (List.filled_by(@tops.size, cell => @tops[cell] + @heights[cell]).max() else 0.0) + lane_gap
}
