// Works out all that can be said about each flow.
import ./bounds { Bounds }
import ./doubt { doubt_is_shared, doubtful_junctions, marks_the_doubt }
import ./excuses {
  balances_all_but, drops_the_margins, excuses, still_falls_short, the_rest_must_balance,
}
import ./group { falls_short, is_short }
import ./mismatch { Mismatch, are_all_the_mismatches, find_mismatches, names }
import ./network { Link, Node, Units, are_joined_by, balances, is_filling, node_count }
import ./survey { Survey }
import ./trial { Trial }

// A blank's range is what it can be with every reading anywhere within its margin.
pub type Figure =
  | typed(units: Int)
  | deduced(units: Int, range: Bounds)
  | open(range: Bounds)
  | on_hold  // It's beside a contradiction, so anything said of it could rest on a wrong figure.

// promises.stet draws the page's rules from these claims.
pub type Solution {
  pub readonly links: List<Link>,
  // The same flows with no margins, and the groups that those can't balance.
  pub readonly links_as_typed: List<Link>,
  pub readonly mismatches: List<Mismatch>,
  pub readonly figures: List<Figure>,
  pub readonly contradictions: List<Mismatch>,
  pub readonly gaps: List<Mismatch>,
  // Whether each node is in doubt.
  pub readonly is_doubtful: List<Bool>,
  // Whether each node is in doubt or in a gap.
  pub readonly is_unsolved: List<Bool>,
  // One way to fill every flow within its margin, which is never shown.
  pub readonly example: List<Units>,
  // The first of these gives the ranges, and the second the deduced amounts.
  pub readonly survey_within_margins: Survey,
  pub readonly survey_as_typed: Survey,
}
  claim @figures.size == @links.size and drops_the_margins(@links_as_typed, @links)
  claim are_all_the_mismatches(@links, @contradictions, @example)
  claim are_all_the_mismatches(@links_as_typed, @mismatches, @survey_as_typed.example)
  claim are_the_gaps(@gaps, @mismatches, @contradictions)
  claim marks_the_doubt(@links, @contradictions, @is_doubtful)
  claim @is_unsolved.size == node_count and every node in 0..node_count {
    @is_unsolved[node] == (@is_doubtful[node] or names(@gaps, node))
  }
  claim excuses(@survey_within_margins.links, @links, @is_doubtful)
  claim excuses(@survey_as_typed.links, @links_as_typed, @is_unsolved)
  claim every flow, figure in @figures {
    figure.is_sound(@links, flow, @survey_as_typed, @survey_within_margins)
  }
  claim every flow, link in @links {
    (@figures[flow] is :on_hold)
      == (link.typed is none and (@is_doubtful[link.from] or @is_doubtful[link.to]))
  }

pub spec fn are_the_gaps(
  gaps: [Mismatch],
  mismatches: [Mismatch],
  contradictions: [Mismatch],
) -> Bool {
  (every gap in gaps { mismatches.has(gap) }) and every found in mismatches {
    gaps.has(found) == every junction in found.group { not names(contradictions, junction) }
  }
}

// A filling is possible if it balances every junction that isn't in doubt. With no contradiction,
// that's all of them.
pub spec fn Solution.is_possible(self, amounts: [Int]) -> Bool {
  balances_all_but(@links, @is_doubtful, amounts)
}

// This kind keeps every reading just as it was typed, and so can't be asked to balance the gaps.
pub spec fn Solution.is_possible_as_typed(self, amounts: [Int]) -> Bool {
  balances_all_but(@links_as_typed, @is_unsolved, amounts)
}

// Unlike a List's amounts, these needn't fit in 64 bits.
pub spec data Filling { amounts: [Int] }

pub spec fn Solution.allows_value(self, flow: Size, units: Int) -> Bool {
  require flow < @links.size

  any it: Filling { @is_possible(it.amounts) and it.amounts[flow] == units }
}

// Whether the junction's balance went into a flow's amount or its range.
pub spec fn Solution.rests_on(self, flow: Size, junction: Node) -> Bool {
  require flow < @links.size

  @figures[flow].range() is some(range)
    and (range.rest_on(junction) or @survey_as_typed.bounds[flow].rest_on(junction))
}

// What the readings as typed would make a blank, if that's outside its range.
pub fn Solution.refused_value(self, flow: Size) -> Int? {
  if @figures[flow] is :open(_) { @survey_as_typed.only_value(flow) } else { none }
}

pub fn Figure.range(self) -> Bounds? {
  claim if self is :deduced(_, range) | :open(range) { result == range } else { result is none }

  match self {
    :deduced(_, range) | :open(range) => some(range)
    :typed(_) | :on_hold => none
  }
}

// A deduced flow's range is only worth showing if it's wider than one value.
pub fn Figure.shown_range(self) -> Bounds? {
  if self is :deduced(units, range) and range.allow_only(units) { none } else { @range() }
}

pub fn Figure.units(self) -> Int? {
  claim if self is :typed(units) | :deduced(units, _) { result == units } else { result is none }

  match self {
    :typed(units) | :deduced(units, _) => some(units)
    :open(_) | :on_hold => none
  }
}

// How wide a flow's ribbon is. An unknown flow only has one if its least is above zero.
pub fn Figure.width(self) -> Int? {
  if self is :open(range) and range.least.units > 0 { range.least.units } else { @units() }
}

pub fn solve(links: [Link]) -> Solution {
  claim result.links == links

  links_as_typed = links.map(link => link.as_typed())
  first = Trial(links_as_typed)
  mismatches = find_mismatches(links_as_typed, first)
  prove every found in mismatches { are_joined_by(:loose_flows, links, found.group) }

  (contradictions, example) = beyond_the_margins(links, mismatches)
  gaps = gaps_among(mismatches, contradictions)

  is_doubtful = doubtful_junctions(links, contradictions)
  is_unsolved = List.filled_by(node_count, node => is_doubtful[node] or names(gaps, node))

  // A mismatch that isn't a gap is held together by blanks, so it's all in doubt.
  prove every found in mismatches {
    every junction in found.group { is_unsolved[junction] }
  } by {
    doubt_is_shared(links, is_doubtful, found.group)
  }

  solvable = excusing(links_as_typed, is_unsolved)
  proof the_rest_must_balance(solvable, links_as_typed, is_unsolved, first.amounts)
  survey_as_typed = Survey(solvable, first.amounts)

  // Every named junction is in doubt, so the example balances all the rest.
  trusted = excusing(links, is_doubtful)
  proof the_rest_must_balance(trusted, links, is_doubtful, example)

  // With no margins, a second survey would only repeat the first.
  survey_within_margins = if trusted == survey_as_typed.links {
    copy survey_as_typed
  } else {
    Survey(trusted, example)
  }

  var figures = List<Figure>()
  for flow, link in links {
    is_held = is_doubtful[link.from] or is_doubtful[link.to]
    figures.push(match link.typed {
      some(units) => :typed(units)
      none if is_held => :on_hold
      none => deduce(survey_as_typed.only_value(flow), survey_within_margins.bounds[flow])
    })
  }

  Solution {
    links,
    links_as_typed,
    mismatches,
    figures,
    contradictions,
    gaps,
    is_doubtful,
    is_unsolved,
    example,
    survey_within_margins,
    survey_as_typed,
  }
}

// Returns the contradictions, and a filling that balances all the junctions that they don't name.
// A mismatch that's too large for its own margins is set aside first, since the search would
// otherwise pass its trouble on to its neighbors, and name them too.
fn beyond_the_margins(links: [Link], mismatches: [Mismatch]) -> (List<Mismatch>, List<Units>) {
  proved require every found in mismatches { are_joined_by(:loose_flows, links, found.group) }
  claim are_all_the_mismatches(links, result.0, result.1)

  plain = mismatches.filter(it => falls_short(links, it.group, it.short))
  is_named = List.filled_by(node_count, node => names(plain, node))
  rest = excusing(links, is_named)
  trial = Trial(rest)
  others = find_mismatches(rest, trial)

  prove every found in others {
    are_joined_by(:loose_flows, links, found.group) and is_short(links, found.group, found.short)
  } by {
    still_falls_short(rest, links, is_named, found.group, found.short)
  }

  prove every junction in 1..node_count {
    balances(links, trial.amounts, junction) or names(plain, junction) or names(others, junction)
  }

  (plain + others, trial.amounts)
}

fn gaps_among(mismatches: [Mismatch], contradictions: [Mismatch]) -> List<Mismatch> {
  claim are_the_gaps(result, mismatches, contradictions)

  mismatches.filter(it => not it.group.any(junction => names(contradictions, junction)))
}

fn excusing(links: [Link], is_excused: [Bool]) -> List<Link> {
  require is_excused.size == node_count
  claim excuses(result, links, is_excused)

  links.map(link => link.excusing(is_excused))
}

fn deduce(only_value: Int?, range: Bounds) -> Figure {
  if only_value is some(units) and range.allow(units) {
    :deduced(units, range)
  } else {
    :open(range)
  }
}

pub spec fn Figure.is_sound(
  self,
  links: [Link],
  flow: Size,
  as_typed: Survey,
  within_margins: Survey,
) -> Bool {
  require flow < links.size
    and as_typed.links.size == links.size
    and within_margins.links.size == links.size

  only_value = as_typed.only_value(flow)
  match self {
    :typed(units) => links[flow].typed == units
    :deduced(units, range) => links[flow].typed is none
      and range == within_margins.bounds[flow]
      and only_value == units
      and range.contain(units)
    :open(range) => links[flow].typed is none
      and range == within_margins.bounds[flow]
      and if only_value is some(units) { not range.contain(units) }
    :on_hold => links[flow].typed is none
  }
}
