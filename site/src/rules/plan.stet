// Chooses the measurements that would settle the open flows.
//
// A flow is open because some amount could be shifted round a ring of open flows, which may pass
// through the outside, without upsetting a balance. Each measurement pins down one independent
// ring, so it takes as many measurements as there are rings. A junction in a gap counts as part of
// the outside, since nothing is deduced from its balance.
import ./pipes { Pipes }
import ./solution { Solution }

// `settles` lists the other flows that follow from this one, once those before it are measured.
pub data Measurement { flow: Size, settles: List<Size> }

type Ring = Set<Size>

pub fn plan_measurements(solved: Solution, is_hard: [Bool]) -> List<Measurement> {
  var rings = independent_rings(solved)
  var plan = List<Measurement>()
  while best_measurement(rings, is_hard) is some(next) {
    pin(edit rings, next.flow)
    plan.push(next)
  }

  plan
}

// A flow closes a new ring if its ends are already joined by the open flows before it.
fn independent_rings(solved: Solution) -> List<Ring> {
  links = solved.survey_as_typed.links
  open =
    Pipes(links, flow => solved.figures[flow] is :open(_) and solved.refused_value(flow) is none)
  var rings = List<Ring>()
  for flow, link in links {
    if solved.figures[flow] is not :open(_) { continue }

    // The readings already give this flow a value, so only its own measurement is sure to help.
    if solved.refused_value(flow) is not none {
      rings.push(Set.of([flow]))
      continue
    }

    path = open.explore(link.from, step => step.flow < flow).path_to(link.to) else continue
    rings.push(Set.of(path.map(step => step.flow) + [flow]))
  }

  rings
}

// Flows that lie on just the same rings settle each other. So this picks from the largest such set,
// though a flow that's hard to measure is only picked when there's no other.
fn best_measurement(rings: [Ring], is_hard: [Bool]) -> Measurement? {
  var rings_of = Map<Size, List<Size>>()
  for index, ring in rings {
    for flow in ring { rings_of.get_or_insert(flow, []).push(index) }
  }

  var peers_of = Map<List<Size>, List<Size>>()
  for flow, its_rings in rings_of { peers_of.get_or_insert(its_rings, []).push(flow) }

  choices = peers_of.map((_, peers) => {
    flow = peers.min_by(peer => (is_hard[peer], peer)) else panic("a flow is its own peer")
    Measurement { flow, settles: peers.filter(peer => peer != flow).sorted() }
  })

  choices.min_by(choice => (is_hard[choice.flow], -choice.settles.size, choice.flow))
}

// Leaves only the rings that avoid a measured flow. Two that both pass through it still make one
// that goes round it.
fn pin(edit rings: List<Ring>, flow: Size) {
  pinned =
    rings.remove(rings.find_where(ring => ring.has(flow)) else panic("the flow is on a ring"))
  for edit ring in rings {
    if not ring.has(flow) { continue }
    for member in pinned {
      if ring.has(member) { ring.swap_remove(member) } else { ring.add(member) }
    }
  }
}
