import ../rules/sheet { read_sheet }

test "a junction is level with its source, and midway between its destinations" {
  var diagram = read_sheet("A,B\nB,C\nB,D")
  tidy_up(edit diagram)
  spots = diagram.places.map((_, place) => (Int(place.spot.x), Int(place.spot.y)))
  expect spots == [(0, 180), (236, 180), (472, 90), (472, 270)]
}
