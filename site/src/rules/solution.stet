// Works out all that can be said about each flow.
import ./bounds { Bounds, bounds_of }
import ./contradiction { Contradiction, find_contradictions }
import ./group { falls_short }
import ./network { Link, balances, is_filling, node_count, outside }
import ./pipes { Pipes }
import ./trial { Trial }

pub type Figure =
  | typed(units: Int)
  | deduced(units: Int, bounds: Bounds)
  | open(bounds: Bounds)
  | on_hold  // It's beside a contradiction, so anything said of it could rest on a wrong figure.

// promises.stet draws the page's rules from these claims.
pub type Solution {
  pub readonly links: List<Link>,
  pub readonly figures: List<Figure>,
  pub readonly contradictions: List<Contradiction>,
  // One way to fill every blank, which is never shown.
  pub readonly example: List<Int>,
}
  claim @figures.size == @links.size and is_filling(@links, @example)
  claim every flow, figure in @figures { figure.is_sound(@links, flow, @example[flow]) }
  claim every found in @contradictions { falls_short(@links, found.group, found.short) }
  claim every junction in 1..node_count {
    balances(@links, @example, junction) or @contradictions.any(it => it.group.has(junction))
  }

pub fn Figure.units(self) -> Int? {
  match self {
    :typed(units) | :deduced(units, _) => some(units)
    :open(_) | :on_hold => none
  }
}

pub fn solve(links: [Link]) -> Solution {
  claim result.links == links

  trial = Trial(links)
  amounts = trial.amounts(links)
  contradictions = find_contradictions(links, trial)
  is_doubtful = doubtful_junctions(links, contradictions)

  var figures = List<Figure>()
  for flow, link in links {
    is_held = is_doubtful[link.from] or is_doubtful[link.to]
    figures.push(match link.typed {
      some(units) => :typed(units)
      none if is_held => :on_hold
      none => deduce(links, trial, flow, amounts[flow])
    })
  }

  Solution { links, figures, contradictions, example: amounts }
}

fn deduce(links: [Link], trial: Trial, blank: Size, guess: Int) -> Figure {
  require blank < links.size and links[blank].typed is none
  claim result.is_sound(links, blank, guess)

  found = bounds_of(links, trial, blank)
  if found.allow_only(guess) { :deduced(guess, found) } else { :open(found) }
}

// Marks the junctions at the ends of each disputed figure, and all those joined to them by blanks.
fn doubtful_junctions(links: [Link], contradictions: [Contradiction]) -> List<Bool> {
  blanks = Pipes(links, flow => links[flow].typed is none)
  var is_doubtful = List.filled(node_count, false)
  for link in links {
    if not contradictions.any(it => it.disputes(link)) { continue }
    for end in [link.from, link.to] {
      if end == outside or is_doubtful[end] { continue }
      for node in blanks.explore(end, step => step.to != outside).nodes { is_doubtful[node] = true }
    }
  }

  is_doubtful
}

pub spec fn Figure.is_sound(self, links: [Link], flow: Size, guess: Int) -> Bool {
  require flow < links.size

  is_blank = links[flow].typed is none
  match self {
    :typed(units) => links[flow].typed == units and units == guess
    :deduced(units, found) =>
      is_blank and found.are_shown(links, flow) and found.allow_only(units) and units == guess
    :open(found) => is_blank and found.are_shown(links, flow)
    :on_hold => is_blank
  }
}
