import ./sketch { blank, metered, typed }

fn answers(links: [Link]) -> Text {
  solve(links).figures
    .map(figure => match figure {
      :typed(units) => "{units}"
      :deduced(units, _) => "={units}"
      :open(found) => "{found.least.units}..{found.most.map(most => "{most.units}") else ""}"
      :on_hold => "held"
    })
    .join(" ")
}

test "a junction's last blank takes what's left, and passes it on" {
  expect answers([typed(0, 1, 10), typed(1, 0, 4), blank(1, 2), blank(2, 0)]) == "10 4 =6 =6"
  expect answers([blank(0, 1), typed(1, 0, 4), typed(1, 0, 3)]) == "=7 4 3"
}

test "what leaves a split that joins up again is known, though its branches aren't" {
  links = [typed(0, 1, 10), blank(1, 2), blank(1, 3), blank(2, 3), blank(3, 0)]
  expect answers(links) == "10 0..10 0..10 0..10 =10"
}

test "two blanks with nothing left to share are both zero" {
  expect answers([typed(0, 1, 10), typed(1, 0, 10), blank(1, 0), blank(1, 0)]) == "10 10 =0 =0"
}

test "any amount can go round a loop" {
  expect answers([typed(0, 1, 10), blank(1, 2), blank(2, 1), blank(2, 0)]) == "10 10.. 0.. =10"
}

test "no balance limits a flow from a source straight to a destination" {
  expect answers([blank(0, 0), typed(0, 0, 3)]) == "0.. 3"
  expect answers([]) == ""
}

test "blanks that depend on a disputed figure wait, and the others don't" {
  disputed = [typed(0, 1, 10), typed(1, 2, 9), blank(2, 3), blank(3, 0)]
  expect answers(disputed + [typed(0, 4, 5), blank(4, 0)]) == "10 9 held held 5 =5"
}

test "a deduction is explained by the smaller group that shows it" {
  figures = solve([typed(0, 1, 8), blank(1, 2), blank(2, 3), typed(3, 0, 8)]).figures
  expect figures[1] is :deduced(8, first) and first.least.group == [1]
  expect figures[2] is :deduced(8, second) and second.least.group == [3]
}

test "a reading that's far out doesn't get its sound neighbors named" {
  solved = solve([metered(0, 1, 1000, 20), metered(1, 2, 900, 18), metered(2, 0, 890, 17)])
  expect solved.contradictions.map(it => it.group) == [[1]]
  expect solved.gaps.map(it => it.group) == [[2]]
}

test "a junction deep inside a contradiction is in doubt, though no disputed figure touches it" {
  chain = [metered(0, 1, 100, 2), metered(1, 2, 97, 9), metered(2, 3, 97, 9), metered(3, 0, 94, 2)]
  expect answers(chain + [blank(0, 2)]) == "100 97 97 94 held"
}
