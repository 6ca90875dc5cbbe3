// A diagram together with all that follows from it, in the terms that the page shows.
import ./diagram { Diagram, Kind, PlaceId, Route }
import ./group { Crossing, crossing }
import ./mismatch { Mismatch }
import ./network { Link, Node, links_of, margin_in, stands_for }
import ./plan { Measurement, plan_measurements }
import ./solution { Figure, Solution, solve }

pub table Status | label: Str {
  typed          | "Typed"
  deduced        | "Deduced"
  unknown        | "Unknown"
  on_hold        | "On hold"
  disputed       | "Disputed"
}

// What's known of one flow. `step` is its number in the list of suggested measurements.
pub data Finding { key route: Route, label: Text, figure: Figure, status: Status, step: Int? }

// The findings are in the order of the diagram's flows, as the solution's figures are.
pub type Study {
  pub readonly diagram: Diagram,
  pub readonly solution: Solution,
  pub readonly plan: List<Measurement>,
  pub readonly findings: List<Finding>,
}
  claim @findings.size == @diagram.flows.size and @solution.links.size == @findings.size
  claim every i, route in @diagram.flows.keys() { @findings[i].route == route }
  claim every i, flow in @diagram.flows.values() { @solution.links[i].typed == flow.typed?.units }
  claim every i, flow in @diagram.flows.values() {
    @solution.links[i].margin == margin_in(@diagram, flow)
  }
  claim every i, link in @solution.links {
    stands_for(@diagram, link.from, @findings[i].route.from)
      and stands_for(@diagram, link.to, @findings[i].route.to)
  }
  claim every i, finding in @findings {
    finding.figure == @solution.figures[i] and finding.status.is_true_of(@solution, i)
  }

pub spec fn Status.is_true_of(self, solved: Solution, flow: Size) -> Bool {
  require flow < solved.links.size

  figure = solved.figures[flow]
  is_disputed = any found in solved.contradictions { found.disputes(solved.links[flow]) }
  match self {
    :typed => figure is :typed(_) and not is_disputed
    :disputed => figure is :typed(_) and is_disputed
    :deduced => figure is :deduced(_, _)
    :unknown => figure is :open(_)
    :on_hold => figure is :on_hold
  }
}

pub fn Study.new(diagram: Diagram) -> Study {
  claim identical(result.diagram, diagram)
  claim result.solution.links == links_of(diagram)
  claim every i, flow in diagram.flows.values() {
    if flow.typed is some(amount) { result.findings[i].figure == :typed(amount.units) }
  }

  solved = solve(links_of(diagram))
  steps = plan_measurements(solved, diagram.flows.map((_, flow) => flow.is_hard_to_measure))
  var findings = List<Finding>()
  for flow, route in diagram.flows.keys() {
    findings.push(Finding {
      route,
      label: diagram.label(route),
      figure: solved.figures[flow],
      status: status_of(solved, flow),
      step: steps.find_where(step => step.flow == flow).map(index => index + 1),
    })
  }

  Study { diagram, solution: solved, plan: steps, findings }
}

fn status_of(solved: Solution, flow: Size) -> Status {
  match solved.figures[flow] {
    :typed(_) if solved.contradictions.any(it => it.disputes(solved.links[flow])) => :disputed
    :typed(_) => :typed
    :deduced(_, _) => :deduced
    :open(_) => :unknown
    :on_hold => :on_hold
  }
}

pub fn Study.count(self, status: Status) -> Int { @findings.count(it => it.status == status) }

pub fn Study.is_contradicted(self, id: PlaceId) -> Bool {
  claim result == any found in @solution.contradictions { found.group.has(id) }

  @solution.contradictions.any(it => it.group.has(id))
}

pub fn Study.gap_at(self, id: PlaceId) -> Mismatch? {
  claim (result is none) == every gap in @solution.gaps { not gap.group.has(id) }

  @solution.gaps.first_where(it => it.group.has(id))
}

// The flows that enter or leave a group of places.
pub fn Study.flows_across(self, places: [Node], way: Crossing) -> List<Finding> {
  @findings.filter(it => crossing(places, Link { from: it.route.from, to: it.route.to }) == way)
}

// A junction with flows on one side only, which forces them all to zero. It's usually half drawn.
pub data DeadEnd { key id: PlaceId, missing: Crossing }

pub fn Study.dead_ends(self) -> List<DeadEnd> {
  var found = List<DeadEnd>()
  for id, place in @diagram.places {
    if place.kind != :junction { continue }
    [missing] = Crossing.all.filter(way => @flows_across([id], way).is_empty()) else continue
    found.push(DeadEnd { id, missing })
  }

  found
}

// What the page can say of a place's total.
pub type Standing = in_dispute | in_gap(Mismatch) | unknown | typed(Int) | deduced(Int)

pub fn Study.standing(self, id: PlaceId) -> Standing {
  if @is_contradicted(id) { return :in_dispute }
  if @gap_at(id) is some(gap) { return :in_gap(gap) }
  total = @throughput(id) else return :unknown
  if @has_typed_side(id) { :typed(total) } else { :deduced(total) }
}

// How much passes through a place, if all its flows on one side are known. A junction that's in
// doubt may not balance, so there both sides have to be known and agree. One in a gap has no total.
pub fn Study.throughput(self, id: PlaceId) -> Int? {
  claim if @gap_at(id) is not none { result is none }

  if @gap_at(id) is not none { return none }
  (entering, leaving) = (@total(id, :enters), @total(id, :leaves))
  if @solution.is_doubtful[id] and entering != leaving { return none }
  if entering is none { leaving } else { entering }
}

// Whether a place has flows on a side that are all typed. If not, any total that it has is deduced.
pub fn Study.has_typed_side(self, id: PlaceId) -> Bool {
  @is_side_typed(id, :enters) or @is_side_typed(id, :leaves)
}

pub fn Study.is_side_typed(self, id: PlaceId, way: Crossing) -> Bool {
  @findings.any(it => it.end(way) == id)
    and @findings.all(it => it.end(way) != id or it.figure is :typed(_))
}

// It's none if no flow crosses the place this way, or if one that does has no amount.
pub fn Study.total(self, id: PlaceId, way: Crossing) -> Int? {
  claim (result is none)
    == (@findings.all(it => it.end(way) != id)
      or @findings.any(it => it.end(way) == id and it.figure.units() is none))
  claim if result is some(units) {
    units == range_list(0, @findings.size).sum(i => @findings[i].share_of(id, way))
  }

  var sum: Int? = none
  for flow, finding in @findings {
    invariant (sum else 0) == range_list(0, flow).sum(i => @findings[i].share_of(id, way))
    invariant (sum is none) == every i in 0..flow { @findings[i].end(way) != id }

    if finding.end(way) == id { sum = (sum else 0) + try finding.figure.units() }
  }

  sum
}

// The place that a flow enters, or the one that it leaves.
pub fn Finding.end(self, way: Crossing) -> PlaceId {
  if way == :enters { @route.to } else { @route.from }
}

pub spec fn Finding.share_of(self, id: PlaceId, way: Crossing) -> Int {
  if @end(way) == id { @figure.units() else 0 } else { 0 }
}

pub data Share { key id: PlaceId, units: Int }

// What each source supplies or each destination receives, largest first. It's empty unless all of
// those are known and the figures agree, since a share of part of the total would mislead.
pub fn Study.shares(self, kind: Kind) -> List<Share> {
  if not @solution.contradictions.is_empty() { return [] }
  var found = List<Share>()
  for id, place in @diagram.places {
    if place.kind != kind or not @findings.any(it => it.route.touches(id)) { continue }
    found.push(Share { id, units: @throughput(id) else return [] })
  }

  found.sorted_by(share => -share.units)
}
