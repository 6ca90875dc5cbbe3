// Finds the groups of junctions whose typed totals disagree.
import ./group { Crossing, Group, crossing, falls_short }
import ./network { Link, are_joined_by, balances, node_count, surplus }
import ./trial { Trial }

// Too little is typed on the `short` side of the group, and no blank there could make it up.
pub data Contradiction { group: Group, short: Crossing }

pub fn Contradiction.disputes(self, link: Link) -> Bool {
  claim result == (link.typed is not none and @group.has(link.from) != @group.has(link.to))

  link.typed is not none and crossing(@group, link) is not none
}

pub fn find_contradictions(links: [Link], trial: Trial) -> List<Contradiction> {
  proved require trial.links == links
  claim every found in result { are_joined_by(:loose_flows, links, found.group) }
  claim every found in result { falls_short(links, found.group, found.short) }
  claim every junction in 1..node_count {
    balances(links, trial.amounts, junction) or result.any(it => it.group.has(junction))
  }

  var found = List<Contradiction>()
  for junction in 1..node_count {
    excess = surplus(links, trial.amounts, junction)
    if excess == 0 or found.any(it => it.group.has(junction)) { continue }

    short: Crossing = if excess > 0 { :leaves } else { :enters }
    members = trial.stuck_group(junction, short)
    if not falls_short(links, members, short) {
      panic("the trial gave up on a group that can balance")
    }

    found.push(Contradiction { group: members, short })
  }

  found
}
