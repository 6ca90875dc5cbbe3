// Short ways to write a network in a test. Node 0 is the outside.
import ./accuracy { Accuracy }
import ./amount { Amount }
import ./diagram { Diagram, Kind, Place, Route }
import ./network { Link, Node, Units }
import ./sheet { read_sheet }

pub fn typed(from: Node, to: Node, units: Units) -> Link { Link { from, to, typed: units } }

pub fn metered(from: Node, to: Node, units: Units, margin: Units) -> Link {
  Link { from, to, typed: units, margin }
}

pub fn blank(from: Node, to: Node) -> Link { Link { from, to } }

pub fn sheet_at(accuracy: Accuracy, rows: Str) -> Diagram {
  var diagram = read_sheet(rows) catch _ { panic("the test's rows are valid") }
  diagram.accuracy = accuracy
  diagram
}

// Its meters disagree in three places, each by less than 1%.
pub const dairy = """
  From,To,Amount
  Town mains,Site main,12480
  Borehole,Iron filter,6210
  Iron filter,Backwash to drain,190
  Iron filter,Site main,5985
  Site main,Softener,4120
  Site main,Process header,10350
  Site main,Amenities,640
  Site main,Cooling towers,3210
  Softener,Boiler feed tank,1480
  Softener,CIP station,2510
  Softener,Effluent plant,
  Boiler feed tank,Boilers,
  Boilers,Steam users,3900
  Boilers,Effluent plant,160
  Steam users,Boiler feed tank,2560
  Steam users,Steam losses,
  Process header,Pasteurisers,3340
  Process header,Cheese hall,4105
  Process header,Crate washer,
  Process header,Hoses,
  Pasteurisers,Effluent plant,
  Cheese hall,Product,420
  Cheese hall,Effluent plant,
  Crate washer,Effluent plant,
  Hoses,Effluent plant,
  CIP station,Effluent plant,
  Cooling towers,Evaporation,
  Cooling towers,Effluent plant,710
  Amenities,Foul sewer,
  Effluent plant,Trade sewer,13150
  Effluent plant,Sludge,
  """

// ## Generated sites

pub type SiteNode = Int where 0 <= it <= 9
pub type Load = Int where 0 <= it <= 1000

// Some amount that goes round a ring of nodes. Any sum of these balances everywhere.
pub data Round { through: List<SiteNode>, load: Load }

// A site whose true amounts are known, though only some of them are typed.
pub data Site { links: List<Link>, truth: List<Units> }

pub fn site_of(rounds: [Round], typed_bits: u64) -> Site {
  var loads = Map<(Node, Node), Units>()
  for round in rounds {
    for i, from in round.through {
      to = round.through[(i + 1) % round.through.size]
      if from != to { loads.get_or_insert((from, to), 0) += round.load }
    }
  }

  var links = loads.map(((from, to), units) => typed(from, to, units))
  for flow in 0..links.size {
    if (typed_bits >> (flow % 64)) & 1 == 0 { links[flow].typed = none }
  }

  Site { links, truth: loads.values() }
}

// ## Generated diagrams

pub type SketchPlace = Int where 1 <= it <= 6

// With so few small amounts to choose from, they often balance.
pub type SketchAmount = blank | one | two | other(Amount)

pub data Sketch { kinds: List<Kind>, flows: List<(SketchPlace, SketchPlace, SketchAmount)> }

// These are wide enough to excuse some of the mismatches between those amounts, but not all.
pub type SketchAccuracy = zero | quarter | half | other(Accuracy)

pub data Meters { usual: SketchAccuracy, own: List<SketchAccuracy?> }

fn SketchAccuracy.percent(self) -> Accuracy {
  match self {
    :zero => 0
    :quarter => 25
    :half => 50
    :other(accuracy) => accuracy
  }
}

pub fn Sketch.diagram_with(self, meters: Meters) -> Diagram {
  var diagram = @diagram()
  diagram.accuracy = meters.usual.percent()
  for i, route in diagram.flows.keys() {
    diagram.set_own_accuracy(route, (meters.own.get(i) else none).map(it => it.percent()))
  }

  diagram
}

pub fn Sketch.diagram(self) -> Diagram {
  var diagram = Diagram()
  for i, name in ["Well", "Hall, north", `6" main`, "-20 store", "Café; bar", "300"] {
    _ = diagram.add_place(Place { kind: @kinds.get(i) else :junction, name })
  }

  for (from, to, amount) in @flows {
    diagram.join(Route { from, to }) catch _ { continue }
    diagram.type_amount(Route { from, to }, match amount {
      :blank => none
      :one => some(1)
      :two => some(2)
      :other(typed) => some(typed)
    })
  }

  diagram
}
