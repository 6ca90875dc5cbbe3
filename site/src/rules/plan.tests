import sim
import ./network { Link }
import ./sketch { Round, Site, blank, site_of, typed }
import ./solution { solve }

fn plan_for(links: [Link], hard: [Size] = []) -> List<Measurement> {
  plan_measurements(solve(links), List.filled_by(links.size, flow => hard.has(flow)))
}

fn open_flows(links: [Link]) -> List<Size> {
  var open = List<Size>()
  for flow, figure in solve(links).figures {
    if figure is :open(_) { open.push(flow) }
  }

  open
}

fn three_way_split() -> List<Link> {
  [typed(0, 1, 10), blank(1, 0), blank(1, 0), blank(1, 2), blank(2, 3), blank(3, 0)]
}

test "the measurement that settles the most comes first" {
  expect plan_for(three_way_split())
    == [Measurement { flow: 3, settles: [4, 5] }, Measurement { flow: 1, settles: [2] }]
}

test "a flow that's hard to measure is a last resort" {
  expect plan_for(three_way_split(), hard: [1, 3]).map(it => it.flow) == [4, 2]
  expect plan_for(three_way_split(), hard: [3, 4, 5]).map(it => it.flow) == [1, 2]
  expect plan_for(three_way_split(), hard: [1, 2]).map(it => it.flow) == [3, 1]
}

test "there's nothing to measure once everything is settled" {
  expect plan_for([typed(0, 1, 10), blank(1, 0)]).is_empty()
}

test "a flow that passes no junction has to be measured itself" {
  expect plan_for([blank(0, 0)]) == [Measurement { flow: 0, settles: [] }]
}

test "following the plan settles everything" (
  rounds: List<Round>,
  typed_bits: u64,
  hard: List<Size>,
) {
  var site = site_of(rounds, typed_bits)
  plan = plan_for(site.links, hard)
  for step in plan { site.links[step.flow].typed = site.truth[step.flow] }
  expect solve(site.links).figures.filter_map(figure => figure.units()) == site.truth
}

// A reading that leaves nothing for some other flow can settle more than was promised. This site
// has no such luck.
fn site_with_no_dry_flow(rounds: [Round], typed_bits: u64) -> Site {
  site_of(rounds.filter(round => round.load > 0), typed_bits)
}

test "each measurement settles just what it says" (
  rounds: List<Round>,
  typed_bits: u64,
  hard: List<Size>,
) {
  var site = site_with_no_dry_flow(rounds, typed_bits)
  plan = plan_for(site.links, hard)
  for step in plan {
    expected =
      open_flows(site.links).filter(flow => flow != step.flow and not step.settles.has(flow))
    site.links[step.flow].typed = site.truth[step.flow]
    expect open_flows(site.links) == expected
  }
}

test "no shorter list of measurements would do" (rounds: List<Round>, typed_bits: u64) {
  var site = site_with_no_dry_flow(rounds, typed_bits)
  for _ in 0..plan_for(site.links).size {
    open = open_flows(site.links)
    expect not open.is_empty()
    flow = open[Sim.below(open.size)]
    site.links[flow].typed = site.truth[flow]
  }
}
