import ./sketch { blank, metered, typed }

test "flows inside a group stay out of its totals" {
  links = [typed(0, 1, 100), typed(1, 2, 55), typed(2, 0, 70), typed(0, 0, 9)]
  expect typed_total(links, [1, 2], :enters) == 100
  expect typed_total(links, [1, 2], :leaves) == 70
  expect falls_short(links, [1, 2], :leaves) and not falls_short(links, [1, 2], :enters)
}

test "a blank only makes up a shortfall on its own side" {
  expect not falls_short([typed(0, 1, 10), typed(1, 0, 4), blank(1, 0)], [1], :leaves)
  expect falls_short([typed(0, 1, 10), typed(1, 0, 4), blank(0, 1)], [1], :leaves)
}

test "two blanks that share a remainder each have a ceiling, but no floor" {
  links = [typed(0, 1, 10), typed(1, 0, 4), blank(1, 0), blank(1, 0)]
  expect ceiling(links, [1], 2) == 6 and floor(links, [1], 2) is none
}

test "a blank that faces another has a floor, but no ceiling" {
  links = [typed(0, 1, 10), typed(1, 0, 4), blank(1, 0), blank(0, 1)]
  expect floor(links, [1], 2) == 6 and ceiling(links, [1], 2) is none
}

test "only the margins that cross a group's edge excuse it" {
  inside = metered(1, 2, 97, 50)
  expect margin_total([metered(0, 1, 100, 4), inside, metered(2, 0, 94, 2)], [1, 2]) == 6
  expect not falls_short([metered(0, 1, 100, 4), inside, metered(2, 0, 94, 2)], [1, 2], :leaves)
  expect falls_short([metered(0, 1, 100, 4), inside, metered(2, 0, 94, 1)], [1, 2], :leaves)
}

test "margins widen a blank's limits on both sides" {
  links = [metered(0, 1, 10, 2), metered(1, 0, 4, 1), blank(1, 0)]
  expect floor(links, [1], 2) == 3 and ceiling(links, [1], 2) == 9
}
