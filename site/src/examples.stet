// Diagrams to start from. Their figures are made up.
import ./layout/tidy { tidy_up }
import ./rules/diagram { Diagram }
import ./rules/sheet { read_sheet }

// Two measurements short of complete, with a loop of reused water.
const brewery_rows = """
  Town mains, Storage tank, 820
  Borehole, Storage tank, 380
  Storage tank, Brewhouse, 540
  Storage tank, Bottle washer, 410
  Storage tank, Cooling tower
  Brewhouse, Beer, 360
  Brewhouse, Treatment
  Bottle washer, Treatment
  Cooling tower, Treatment
  Cooling tower, Evaporation
  Treatment, Sewer
  Treatment, Irrigation
  Treatment, Storage tank, 90
  """

// No junction is wrong by itself, but three of them can't all balance.
const hospital_rows = """
  Gas, CHP engine, 5200
  Gas, Boilers, 3100
  Grid, Switchboard
  CHP engine, Switchboard, 1850
  CHP engine, Heat main
  CHP engine, Flue losses, 950
  Boilers, Heat main
  Boilers, Flue losses, 420
  Switchboard, Equipment, 2900
  Switchboard, Lighting, 1150
  Heat main, Heating, 4100
  Heat main, Hot water, 1340
  """

// Five typed figures settle all the rest.
const foundry_rows = """
  Ingots, Furnace, 64.5
  Bought scrap, Furnace
  Furnace, Dross, 4.2
  Furnace, Casting
  Casting, Machining
  Casting, Scrap bin, 31
  Machining, Finished parts, 88.6
  Machining, Scrap bin, 12.4
  Scrap bin, Furnace
  """

pub table Example | title: Str        | unit: Str  | hint: Str                | rows: Str {
  brewery         | "Brewery water"   | "m³/day"   | "needs two measurements" | brewery_rows
  hospital        | "Hospital energy" | "MWh/year" | "has a contradiction"    | hospital_rows
  foundry         | "Foundry metal"   | "t/week"   | "fully solved"           | foundry_rows
}

pub fn Example.diagram(self) -> Diagram {
  var drawn = read_sheet(@rows) catch _ { panic("the examples are valid") }
  drawn.title = @title
  drawn.unit = @unit
  tidy_up(edit drawn)
  drawn
}
