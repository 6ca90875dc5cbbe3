// Finds the groups of junctions whose typed totals disagree by more than their margins. Given flows
// with no margins, it also finds those that turn out to be metering gaps.
import ./group { Crossing, Group, crossing, falls_short, is_short }
import ./network { Link, Node, are_joined_by, balances, is_filling, node_count, surplus }
import ./trial { Trial }

// Too little is typed on the `short` side of the group, and no blank there could make it up. It's
// either a contradiction or a metering gap.
pub data Mismatch { group: Group, short: Crossing }

pub fn Mismatch.disputes(self, link: Link) -> Bool {
  claim result == (link.typed is not none and @group.has(link.from) != @group.has(link.to))

  link.typed is not none and crossing(@group, link) is not none
}

pub fn names(mismatches: [Mismatch], junction: Node) -> Bool {
  claim result == any found in mismatches { found.group.has(junction) }

  mismatches.any(it => it.group.has(junction))
}

// Whether each group falls short, and the example balances every junction that's in none of them.
pub spec fn are_all_the_mismatches(links: [Link], mismatches: [Mismatch], example: [Int]) -> Bool {
  is_filling(links, example)
    and every found in mismatches { are_joined_by(:loose_flows, links, found.group) }
    and every found in mismatches { is_short(links, found.group, found.short) }
    and every junction in 1..node_count {
      balances(links, example, junction) or names(mismatches, junction)
    }
}

pub fn find_mismatches(links: [Link], trial: Trial) -> List<Mismatch> {
  proved require trial.links == links
  claim are_all_the_mismatches(links, result, trial.amounts)

  var found = List<Mismatch>()
  for junction in 1..node_count {
    excess = surplus(links, trial.amounts, junction)
    if excess == 0 or names(found, junction) { continue }

    short: Crossing = if excess > 0 { :leaves } else { :enters }
    members = trial.stuck_group(junction, short)
    if not falls_short(links, members, short) {
      panic("the trial gave up on a group that can balance")
    }

    found.push(Mismatch { group: members, short })
  }

  found
}
