import ./amount { units_text }
import ./sheet { read_sheet }

fn throughputs(rows: Str) -> List<Text> {
  study = Study(read_sheet(rows))
  study.diagram.places.map((id, _) => study.throughput(id).map(units_text) else "?")
}

test "each flow has a status, and only the figures round a contradiction are disputed" {
  study = Study(read_sheet("A,B,5\nB,C,4\nC,D\nA,E,3\nE,F\nF,D\nF,G"))
  expect study.findings.map(it => it.status)
    == [:disputed, :disputed, :on_hold, :typed, :deduced, :unknown, :unknown]
  expect study.findings.filter(it => it.step == 1).map(it => it.label) == ["F → D"]
}

test "a place's total is only given when a whole side of it is known" {
  expect throughputs("A,B,0.1\nC,B,0.2\nB,D\nB,E\nA,E,1") == ["1.1", "0.3", "0.2", "?", "?"]
  expect throughputs("A,B,5\nB,C,4") == ["5", "?", "4"]
}
