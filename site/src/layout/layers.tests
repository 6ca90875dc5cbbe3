import ../rules/sheet { read_sheet }

fn columns(rows: Str, aligns_ends: Bool = false) -> List<Text> {
  diagram = read_sheet(rows)
  layers = Layers(diagram, aligns_ends)
  names = layers.cells.map(cell => cell.place.map(id => copy diagram.place(id).name) else "-")
  layers.columns.map(column => column.map(cell => copy names[cell]).join(""))
}

test "a long flow has room kept for it" { expect columns("A,B\nB,C\nA,C") == ["A", "B-", "C"] }

test "sources and destinations are beside their junctions, or else at the edges" {
  rows = "A,B\nB,C\nC,D\nB,E\nF,C"
  expect columns(rows) == ["A", "BF", "EC", "D"]
  expect columns(rows, aligns_ends: true) == ["AF", "B-", "-C", "ED"]
}

test "a flow that closes a loop doesn't push places to the right" {
  expect columns("C,B\nA,B\nB,C\nC,D") == ["A", "B", "C", "D"]
  expect columns("A,B\nB,A") == ["A", "B"]
  expect columns("").is_empty()
}

test "a loop keeps to the bottom, and out of the destinations' column" {
  expect columns("A,B\nB,C\nC,B\nB,D", aligns_ends: true) == ["A", "B", "-C", "D"]
}

test "flows that needn't cross don't" {
  expect Layers(read_sheet("A,X\nB,Y\nC,X\nC,Z\nB,Z")).crossings() == 0
}
