// Works out all that can be said about each flow.
import ./bounds { Bounds, bounds_of }
import ./contradiction { Contradiction, find_contradictions }
import ./doubt { doubtful_junctions, marks_the_doubt }
import ./group { falls_short }
import ./network { Link, Node, Units, are_joined_by, balances, is_filling, node_count }
import ./trial { Trial }

pub type Figure =
  | typed(units: Int)
  | deduced(units: Int, bounds: Bounds)
  | open(bounds: Bounds)
  | on_hold  // It's beside a contradiction, so anything said of it could rest on a wrong figure.

// promises.stet draws the page's rules from these claims.
pub type Solution {
  pub readonly links: List<Link>,
  pub readonly figures: List<Figure>,
  pub readonly contradictions: List<Contradiction>,
  // Whether each node is in doubt.
  pub readonly is_doubtful: List<Bool>,
  // One way to fill every blank, which is never shown.
  pub readonly example: List<Units>,
}
  claim @figures.size == @links.size and is_filling(@links, @example)
  claim every flow, figure in @figures { figure.is_sound(@links, flow, @example) }
  claim every found in @contradictions { are_joined_by(:loose_flows, @links, found.group) }
  claim every found in @contradictions { falls_short(@links, found.group, found.short) }
  claim every junction in 1..node_count {
    balances(@links, @example, junction) or @contradictions.any(it => it.group.has(junction))
  }
  claim marks_the_doubt(@links, @contradictions, @is_doubtful)
  claim every flow, link in @links {
    (@figures[flow] is :on_hold)
      == (link.typed is none and (@is_doubtful[link.from] or @is_doubtful[link.to]))
  }

// A filling is possible if it balances every junction that isn't in doubt. With no contradiction,
// that's all of them.
pub spec fn Solution.is_possible(self, amounts: [Int]) -> Bool {
  is_filling(@links, amounts) and every junction in 1..node_count {
    @is_doubtful[junction] or balances(@links, amounts, junction)
  }
}

// Unlike a List's amounts, these needn't fit in 64 bits.
pub spec data Filling { amounts: [Int] }

pub spec fn Solution.allows_value(self, flow: Size, units: Int) -> Bool {
  require flow < @links.size

  any it: Filling { @is_possible(it.amounts) and it.amounts[flow] == units }
}

pub spec fn Figure.rests_on(self, junction: Node) -> Bool {
  match self {
    :deduced(_, found) | :open(found) => found.rest_on(junction)
    :typed(_) | :on_hold => false
  }
}

pub fn Figure.units(self) -> Int? {
  claim if self is :typed(units) | :deduced(units, _) { result == units } else { result is none }

  match self {
    :typed(units) | :deduced(units, _) => some(units)
    :open(_) | :on_hold => none
  }
}

pub fn solve(links: [Link]) -> Solution {
  claim result.links == links

  trial = Trial(links)
  contradictions = find_contradictions(links, trial)
  is_doubtful = doubtful_junctions(links, contradictions)

  var figures = List<Figure>()
  for flow, link in links {
    is_held = is_doubtful[link.from] or is_doubtful[link.to]
    figures.push(match link.typed {
      some(units) => :typed(units)
      none if is_held => :on_hold
      none => deduce(links, trial, flow)
    })
  }

  Solution { links, figures, contradictions, is_doubtful, example: trial.amounts }
}

fn deduce(links: [Link], trial: Trial, blank: Size) -> Figure {
  require blank < links.size and links[blank].typed is none
  proved require trial.links == links
  claim result.is_sound(links, blank, trial.amounts)

  found = bounds_of(links, trial, blank)
  guess = trial.amounts[blank]
  if found.allow_only(guess) { :deduced(guess, found) } else { :open(found) }
}

pub spec fn Figure.is_sound(self, links: [Link], flow: Size, example: [Units]) -> Bool {
  require flow < links.size and example.size == links.size

  match self {
    :typed(units) => links[flow].typed == units and units == example[flow]
    :deduced(units, found) =>
      found.are_exact(links, flow, example) and found.allow_only(units) and units == example[flow]
    :open(found) => found.are_exact(links, flow, example) and not found.allow_only(example[flow])
    :on_hold => links[flow].typed is none
  }
}
