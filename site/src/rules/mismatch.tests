import ./network { Node }
import ./sketch { blank, metered, typed }

fn groups(links: [Link]) -> List<List<Node>> {
  find_mismatches(links, Trial(links)).map(found => found.group.sorted())
}

test "a junction whose typed flows disagree is named alone" {
  expect groups([typed(0, 1, 10), typed(1, 2, 9), typed(2, 0, 9)]) == [[1]]
  expect groups([typed(0, 1, 9), typed(1, 2, 9), typed(2, 0, 9)]).is_empty()
}

test "junctions that only disagree together are named together" {
  expect groups([typed(0, 1, 10), blank(1, 2), blank(2, 3), typed(3, 0, each(7, 13))])
    == [[1, 2, 3]]
}

test "a blank can't run backward to mend a balance" {
  expect groups([typed(0, 1, 10), typed(1, 0, 12), blank(1, 2), blank(2, 0)]) == [[1]]
}

test "two junctions that overfill a third make one contradiction" {
  links = [typed(0, 1, 10), typed(0, 2, 10), blank(1, 3), blank(2, 3), typed(3, 0, 5)]
  expect groups(links) == [[1, 2, 3]]
}

test "a wrong amount between two junctions upsets both" {
  expect groups([typed(0, 1, 10), typed(1, 2, 100), typed(2, 0, 10)]) == [[1], [2]]
}

test "a first guess is taken back when it blocks another junction" {
  supplies = [typed(0, 1, 5), typed(0, 2, 5), typed(3, 0, 5), typed(4, 0, 5)]
  expect groups(supplies + [blank(1, 3), blank(1, 4), blank(2, 3)]).is_empty()
}

test "a reading's margin can't be used in one way by a junction, and in another by the next" {
  start = [metered(0, 1, 100, 2), metered(1, 2, 97, 2)]
  expect groups(start + [metered(2, 0, 96, 2)]).is_empty()
  expect groups(start + [metered(2, 0, 95, 2)]) == [[1, 2]]
}
