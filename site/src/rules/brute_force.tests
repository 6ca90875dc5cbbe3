// The proofs only cover a solver that returns, and they trust their own definitions. These tests
// check it against models that share none of those.
import random
import ./network { Link }
import ./sketch { Round, site_of }
import ./solution { Solution, solve }

type FewNodes = Int where 0 <= it <= 3
type FewUnits = Int where 0 <= it <= 3
data SmallLink { from: FewNodes, to: FewNodes, typed: FewUnits? }
type SmallNetwork = List<SmallLink> where it.size <= 7

fn is_balanced(links: [Link], junctions: [Int], amounts: [Int]) -> Bool {
  var gains = [0; 4]
  for flow, link in links {
    gains[link.to] += amounts[flow]
    gains[link.from] -= amounts[flow]
  }

  junctions.all(junction => gains[junction] == 0)
}

// Tries every amount up to `top` in every blank, counting as an odometer does.
fn balanced_fillings(links: [Link], junctions: [Int], top: Int) -> List<List<Int>> {
  var amounts: List<Int> = links.map(link => link.typed else 0)
  var found = List<List<Int>>()
  loop {
    if is_balanced(links, junctions, amounts) { found.push(amounts) }
    var flow = 0
    while flow < links.size and (links[flow].typed is not none or amounts[flow] == top) {
      amounts[flow] = links[flow].typed else 0
      flow += 1
    }

    if flow == links.size { return found }
    amounts[flow] += 1
  }
}

fn junctions_in_doubt(solved: Solution) -> Set<Int> {
  var doubted = Set<Int>()
  for _ in solved.links {
    for link in solved.links {
      casts_doubt = if link.typed is none {
        doubted.has(link.from) or doubted.has(link.to)
      } else {
        solved.contradictions.any(it => it.group.has(link.from) != it.group.has(link.to))
      }

      for end in [link.from, link.to] {
        if casts_doubt and end != 0 { doubted.add(end) }
      }
    }
  }

  doubted
}

test "a small network gets the answers that trying everything gives" (small: SmallNetwork) {
  set_time_limit(2m)
  links = small.map(link => Link { from: link.from, to: link.to, typed: link.typed })
  top = links.sum(link => link.typed else 0)
  solved = solve(links)
  expect solved.contradictions.is_empty() == not balanced_fillings(links, [1, 2, 3], top).is_empty()

  doubted = junctions_in_doubt(solved)
  trusted = [1, 2, 3].filter(junction => not doubted.has(junction))
  fillings = balanced_fillings(links, trusted, top)
  expect not fillings.is_empty()

  // A blank has no limit if something can go through it while nothing goes through the typed flows.
  idle =
    balanced_fillings(links.map(link => Link { ..link, typed: link.typed.map(_ => 0) }), trusted, 1)
  for flow, figure in solved.figures {
    is_held =
      links[flow].typed is none and (doubted.has(links[flow].from) or doubted.has(links[flow].to))
    expect (figure is :on_hold) == is_held

    values = fillings.map(amounts => amounts[flow])
    least = values.min()
    most = if idle.any(amounts => amounts[flow] > 0) { none } else { values.max() }
    match figure {
      :typed(units) | :deduced(units, _) => expect least == units and most == units
      :open(found) =>
        expect least != most and least == found.least.units and most == found.most?.units
      :on_hold => expect not solved.contradictions.is_empty()
    }
  }
}

fn accepts(solved: Solution, flow: Size, units: Int) -> Bool {
  var links = copy solved.links
  links[flow].typed = units
  solve(links).contradictions.is_empty()
}

test "a larger site's ranges end just where a contradiction would begin" (
  rounds: List<Round>,
  typed_bits: u64,
  pick: u8,
) {
  site = site_of(rounds, typed_bits)
  solved = solve(site.links)
  expect solved.contradictions.is_empty()
  if site.links.is_empty() { return }

  flow = Int(pick) % site.links.size
  :open(found) = solved.figures[flow] else {
    expect solved.figures[flow].units() == site.truth[flow]
    return
  }

  least = found.least.units
  most = found.most?.units else 1_000_000_000
  expect least < most and accepts(solved, flow, least) and accepts(solved, flow, most)
  expect least == 0 or not accepts(solved, flow, least - 1)
  expect accepts(solved, flow, most + 1) == (found.most is none)
}

test "one mistyped amount is in every contradiction that it causes" (
  rounds: List<Round>,
  blank_bits: u64,
  pick: u8,
  wrong: u16,
) {
  var links = site_of(rounds, ~blank_bits).links
  if links.is_empty() { return }
  flow = Int(pick) % links.size
  links[flow].typed = Int(wrong)
  expect solve(links).contradictions.all(found => found.disputes(links[flow]))
}

// Several contradictions at once, among sound parts, are what could trip the solver's own checks.
test "a network of careless figures has each junction named at most once" (seed: u32) {
  var rng = random.new(seed)
  links = List.filled_by(10 + rng.below(30), _ => Link {
    from: max(rng.below(18) - 4, 0),
    to: max(rng.below(18) - 4, 0),
    typed: if rng.below(2) == 0 { some(rng.below(4)) } else { none },
  })

  solved = solve(links)
  named = solved.contradictions.flat_map(found => found.group)
  expect Set.of(named).size == named.size
  for figure in solved.figures {
    if figure is :open(found) and found.most is some(most) { expect found.least.units < most.units }
  }
}
