// The proofs only cover a solver that returns, and they trust their own definitions. These tests
// check it against models that share none of those.
import random
import ./network { Link }
import ./sketch { Round, blank, metered, site_of }
import ./solution { Solution, solve }

type FewNodes = Int where 0 <= it <= 3
type FewUnits = Int where 0 <= it <= 3
data SmallLink { from: FewNodes, to: FewNodes, typed: FewUnits? }
type SmallNetwork = List<SmallLink> where it.size <= 7

fn is_balanced(links: [Link], junctions: [Int], amounts: [Int]) -> Bool {
  var gains = [0; 4]
  for flow, link in links {
    gains[link.to] += amounts[flow]
    gains[link.from] -= amounts[flow]
  }

  junctions.all(junction => gains[junction] == 0)
}

// Tries every amount within each margin, and up to `top` in every blank, counting as an odometer
// does.
fn balanced_fillings(links: [Link], junctions: [Int], top: Int) -> List<List<Int>> {
  lows: List<Int> = links.map(link => (link.typed else 0) - link.margin)
  highs: List<Int> = links.map(link => (link.typed else top) + link.margin)
  var amounts = copy lows
  var found = List<List<Int>>()
  loop {
    if is_balanced(links, junctions, amounts) { found.push(amounts) }
    var flow = 0
    while flow < links.size and amounts[flow] == highs[flow] {
      amounts[flow] = lows[flow]
      flow += 1
    }

    if flow == links.size { return found }
    amounts[flow] += 1
  }
}

fn junctions_in_doubt(solved: Solution) -> Set<Int> {
  var doubted = Set<Int>()
  for found in solved.contradictions {
    for junction in found.group { doubted.add(junction) }
  }

  for _ in solved.links {
    for link in solved.links {
      casts_doubt = if link.typed is none {
        doubted.has(link.from) or doubted.has(link.to)
      } else {
        solved.contradictions.any(it => it.group.has(link.from) != it.group.has(link.to))
      }

      for end in [link.from, link.to] {
        if casts_doubt and end != 0 { doubted.add(end) }
      }
    }
  }

  doubted
}

// The least and the most that each flow can be while these junctions balance.
fn ranges(links: [Link], junctions: [Int], top: Int) -> List<(Int?, Int?)> {
  fillings = balanced_fillings(links, junctions, top)
  expect not fillings.is_empty()

  // A blank has no limit if something can go through it while nothing goes through the typed flows.
  dry = links.map(link => Link { ..link, typed: link.typed.map(_ => 0), margin: 0 })
  idle = balanced_fillings(dry, junctions, 1)
  List.filled_by(links.size, flow => {
    values = fillings.map(amounts => amounts[flow])
    (values.min(), if idle.any(amounts => amounts[flow] > 0) { none } else { values.max() })
  })
}

fn compare_with_trying_everything(links: [Link]) {
  top = links.sum(link => (link.typed else 0) + link.margin)
  solved = solve(links)
  unnamed =
    [1, 2, 3].filter(junction => solved.contradictions.all(it => not it.group.has(junction)))
  expect not balanced_fillings(links, unnamed, top).is_empty()
  for found in solved.contradictions {
    expect balanced_fillings(links, found.group.map(it => Int(it)), top).is_empty()
  }

  exact = links.map(link => Link { ..link, margin: 0 })
  expect solved.gaps
    == solve(exact).contradictions.filter(it => it.group.all(junction => unnamed.has(junction)))

  doubted = junctions_in_doubt(solved)
  trusted = [1, 2, 3].filter(junction => not doubted.has(junction))
  within_margins = ranges(links, trusted, top)
  as_typed = ranges(
    exact,
    trusted.filter(junction => solved.gaps.all(it => not it.group.has(junction))),
    top,
  )
  for flow, figure in solved.figures {
    link = links[flow]
    (least, most) = within_margins[flow]
    only_value = if as_typed[flow].0 == as_typed[flow].1 { as_typed[flow].0 } else { none }
    is_filled = only_value is some(units) and (least else 0) <= units <= (most else units)
    expect (figure is :on_hold)
      == (link.typed is none and (doubted.has(link.from) or doubted.has(link.to)))
    match figure {
      :typed(units) => expect link.typed == units
      :deduced(units, _) => expect link.typed is none and is_filled and only_value == units
      :open(_) => expect link.typed is none and not is_filled
      :on_hold => expect not solved.contradictions.is_empty()
    }

    if figure is :deduced(_, range) | :open(range) {
      expect least == range.least.units and most == range.most?.units
    }
  }
}

test "a small network gets the answers that trying everything gives" (small: SmallNetwork) {
  set_time_limit(2m)
  compare_with_trying_everything(small.map(link => Link {
    from: link.from,
    to: link.to,
    typed: link.typed,
  }))
}

// A chain through all three junctions makes it likely that margins are fought over.
test "so does a small network whose readings have margins" (seed: u32) {
  set_time_limit(2m)
  var rng = random.new(seed)
  for _ in 0..10 {
    compare_with_trying_everything(List.filled_by(4 + rng.below(3), flow => {
      (from, to) = if flow < 4 { (flow, (flow + 1) % 4) } else { (rng.below(4), rng.below(4)) }
      units = if flow < 4 { 2 + rng.below(4) } else { rng.below(3) }
      if rng.below(4) == 0 {
        blank(from, to)
      } else {
        metered(from, to, units, min(rng.below(3), units))
      }
    }))
  }
}

fn accepts(solved: Solution, flow: Size, units: Int) -> Bool {
  var links = copy solved.links
  links[flow].typed = units
  solve(links).contradictions.is_empty()
}

test "a larger site's ranges end just where a contradiction would begin" (
  rounds: List<Round>,
  typed_bits: u64,
  pick: u8,
) {
  site = site_of(rounds, typed_bits)
  solved = solve(site.links)
  expect solved.contradictions.is_empty()
  if site.links.is_empty() { return }

  flow = Int(pick) % site.links.size
  :open(found) = solved.figures[flow] else {
    expect solved.figures[flow].units() == site.truth[flow]
    return
  }

  least = found.least.units
  most = found.most?.units else 1_000_000_000
  expect least < most and accepts(solved, flow, least) and accepts(solved, flow, most)
  expect least == 0 or not accepts(solved, flow, least - 1)
  expect accepts(solved, flow, most + 1) == (found.most is none)
}

test "one mistyped amount is in every contradiction that it causes" (
  rounds: List<Round>,
  blank_bits: u64,
  pick: u8,
  wrong: u16,
) {
  var links = site_of(rounds, ~blank_bits).links
  if links.is_empty() { return }
  flow = Int(pick) % links.size
  links[flow].typed = Int(wrong)
  expect solve(links).contradictions.all(found => found.disputes(links[flow]))
}

// Several contradictions at once, among sound parts, are what could trip the solver's own checks.
test "a network of careless figures has each junction named at most once" (seed: u32) {
  var rng = random.new(seed)
  links = List.filled_by(10 + rng.below(30), _ => Link {
    from: max(rng.below(18) - 4, 0),
    to: max(rng.below(18) - 4, 0),
    typed: if rng.below(2) == 0 { some(rng.below(4)) } else { none },
  })

  solved = solve(links)
  named = solved.contradictions.flat_map(found => found.group)
  expect Set.of(named).size == named.size
  for figure in solved.figures {
    if figure is :open(found) and found.most is some(most) { expect found.least.units < most.units }
  }
}

test "meters that are all within their margins never contradict, and each range holds the truth" (
  rounds: List<Round>,
  blank_bits: u64,
  seed: u32,
) {
  var rng = random.new(seed)
  site = site_of(rounds, ~blank_bits)
  links = site.links.map(link => {
    truth = link.typed else return link
    margin = rng.below(truth / 10 + 1)
    metered(link.from, link.to, truth - margin + rng.below(2 * margin + 1), margin)
  })

  solved = solve(links)
  expect solved.contradictions.is_empty()
  for flow, figure in solved.figures {
    range = figure.range() else continue
    (least, most) = (range.least.units, range.most?.units else 1_000_000_000)
    expect least <= site.truth[flow] <= most
    expect accepts(solved, flow, least) and accepts(solved, flow, most)
    expect least == 0 or not accepts(solved, flow, least - 1)
    expect accepts(solved, flow, most + 1) == (range.most is none)
  }
}

test "careless figures with margins have each junction named at most once" (seed: u32) {
  var rng = random.new(seed)
  links = List.filled_by(10 + rng.below(30), _ => {
    (from, to, units) = (max(rng.below(18) - 4, 0), max(rng.below(18) - 4, 0), rng.below(8))
    if rng.below(3) == 0 { blank(from, to) } else { metered(from, to, units, rng.below(units + 1)) }
  })

  solved = solve(links)
  named = (solved.contradictions + solved.gaps).flat_map(found => found.group)
  expect Set.of(named).size == named.size
}
