// Short ways to write a network in a test. Node 0 is the outside.
import ./accuracy { Accuracy }
import ./amount { Amount }
import ./diagram { Diagram, Kind, Place, Route }
import ./network { Link, Node, Units }

pub fn typed(from: Node, to: Node, units: Units) -> Link { Link { from, to, typed: units } }

pub fn metered(from: Node, to: Node, units: Units, margin: Units) -> Link {
  Link { from, to, typed: units, margin }
}

pub fn blank(from: Node, to: Node) -> Link { Link { from, to } }

// ## Generated sites

pub type SiteNode = Int where 0 <= it <= 9
pub type Load = Int where 0 <= it <= 1000

// Some amount that goes round a ring of nodes. Any sum of these balances everywhere.
pub data Round { through: List<SiteNode>, load: Load }

// A site whose true amounts are known, though only some of them are typed.
pub data Site { links: List<Link>, truth: List<Units> }

pub fn site_of(rounds: [Round], typed_bits: u64) -> Site {
  var loads = Map<(Node, Node), Units>()
  for round in rounds {
    for i, from in round.through {
      to = round.through[(i + 1) % round.through.size]
      if from != to { loads.get_or_insert((from, to), 0) += round.load }
    }
  }

  var links = loads.map(((from, to), units) => typed(from, to, units))
  for flow in 0..links.size {
    if (typed_bits >> (flow % 64)) & 1 == 0 { links[flow].typed = none }
  }

  Site { links, truth: loads.values() }
}

// ## Generated diagrams

pub type SketchPlace = Int where 1 <= it <= 6

// With so few small amounts to choose from, they often balance.
pub type SketchAmount = blank | one | two | other(Amount)

pub data Sketch { kinds: List<Kind>, flows: List<(SketchPlace, SketchPlace, SketchAmount)> }

// These are wide enough to excuse some of the mismatches between those amounts, but not all.
pub type SketchAccuracy = zero | quarter | half | other(Accuracy)

pub data Meters { usual: SketchAccuracy, own: List<SketchAccuracy?> }

fn SketchAccuracy.percent(self) -> Accuracy {
  match self {
    :zero => 0
    :quarter => 25
    :half => 50
    :other(accuracy) => accuracy
  }
}

pub fn Sketch.diagram_with(self, meters: Meters) -> Diagram {
  var diagram = @diagram()
  diagram.accuracy = meters.usual.percent()
  for i, route in diagram.flows.keys() {
    diagram.set_own_accuracy(route, (meters.own.get(i) else none).map(it => it.percent()))
  }

  diagram
}

pub fn Sketch.diagram(self) -> Diagram {
  var diagram = Diagram()
  for i, name in ["Well", "Hall, north", `6" main`, "-20 store", "Café; bar", "300"] {
    _ = diagram.add_place(Place { kind: @kinds.get(i) else :junction, name })
  }

  for (from, to, amount) in @flows {
    diagram.join(Route { from, to }) catch _ { continue }
    diagram.type_amount(Route { from, to }, match amount {
      :blank => none
      :one => some(1)
      :two => some(2)
      :other(typed) => some(typed)
    })
  }

  diagram
}
