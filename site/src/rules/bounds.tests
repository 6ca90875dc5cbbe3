import ./sketch { blank, metered }

test "a blank's bounds take in the margins of readings that aren't beside it" {
  links = [metered(0, 1, 100, 2), metered(1, 2, 97, 2), blank(2, 0)]
  found = bounds_of(links, Trial(links), 2)
  expect found.least.units == 98 and found.least.group.sorted() == [1, 2]
  expect found.most == Limit { units: 99, group: [2] }
}
