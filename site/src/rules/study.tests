import ./amount { units_text }
import ./sheet { read_sheet }
import ./sketch { Meters, Sketch, dairy, sheet_at }

fn throughputs(rows: Str) -> List<Text> {
  study = Study(read_sheet(rows))
  study.diagram.places.map((id, _) => study.throughput(id).map(units_text) else "?")
}

test "each flow has a status, and only the figures round a contradiction are disputed" {
  study = Study(read_sheet("A,B,5\nB,C,4\nC,D\nA,E,3\nE,F\nF,D\nF,G"))
  expect study.findings.map(it => it.status)
    == [:disputed, :disputed, :on_hold, :typed, :deduced, :unknown, :unknown]
  expect study.findings.filter(it => it.step == 1).map(it => it.label) == ["F → D"]
}

test "a place's total is only given when a whole side of it is known" {
  expect throughputs("A,B,0.1\nC,B,0.2\nB,D\nB,E\nA,E,1") == ["1.1", "0.3", "0.2", "?", "?"]
  expect throughputs("A,B,5\nB,C,4") == ["5", "?", "4"]
}

test "a total is only given if it's the true one, and what comes in goes out" (sketch: Sketch) {
  study = Study(sketch.diagram())
  for id, place in study.diagram.places {
    total = study.throughput(id) else continue
    var expected = 0
    for flow, route in study.diagram.flows.keys() {
      end = if place.kind == :source { route.from } else { route.to }
      if end == id { expected += study.solution.survey_as_typed.example[flow] }
    }

    expect total == expected
  }

  (supplied, received) = (study.shares(:source), study.shares(:destination))
  if not study.solution.contradictions.is_empty() {
    expect supplied.is_empty() and received.is_empty()
  } else if study.count(:unknown) == 0 or not (supplied.is_empty() or received.is_empty()) {
    expect supplied.sum(it => it.units) == received.sum(it => it.units)
  }
}

test "beside a contradiction, a junction has a total only if both its sides give it" {
  expect throughputs("A,B,5\nB,C,4\nC,D") == ["5", "?", "?", "?"]
  expect throughputs("A,B,5\nB,C,4\nC,D,4") == ["5", "?", "4", "4"]
}

test "every unknown flow is suggested for measuring, or follows from one that is" (
  sketch: Sketch,
  meters: Meters,
) {
  study = Study(sketch.diagram_with(meters))
  covered = study.plan.flat_map(step => step.settles + [step.flow]).sorted()
  expect covered == List
    .filled_by(study.findings.size, flow => flow)
    .filter(flow => study.findings[flow].status == :unknown)
}

test "a blank that the readings would put outside its range is measured itself" {
  study = Study(sheet_at(2, "Well,Tank,100\nTank,Hall,97\nHall,Yard\nYard,Drain"))
  expect study.findings.map(it => it.status) == [:typed, :typed, :unknown, :unknown]
  expect study.findings.map(it => it.step) == [none, none, some(1), some(2)]
}

test "the dairy's small mismatches hold every blank until it has an accuracy" {
  exact = Study(sheet_at(0, dairy))
  expect exact.solution.contradictions.size == 3 and exact.count(:on_hold) == 13

  study = Study(sheet_at(2, dairy))
  expect study.solution.contradictions.is_empty()
    and study.solution.gaps == exact.solution.contradictions
  expect Status.all.map(status => study.count(status)) == [18, 8, 5, 0, 0]
}
