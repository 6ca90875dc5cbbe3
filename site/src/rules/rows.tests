// These sheets are written from known amounts, without the help of the code that reads them.

table Mark  | text: Str {
  comma     | ","
  semicolon | ";"
  tab       | "\t"
  bar       | "|"
}

table Name       | text: Str {
  plain          | "Well"
  numbered       | "Tank 2"
  number         | "300"
  with_comma     | "Hall, north"
  with_semicolon | "Yard; east"
  with_quote     | `6" main`
}

table Extra | heading: Str | cell: Str {
  unnamed   | ""           | ""
  unused    | "Remarks"    | ""
  note      | "Note"       | "read by eye; twice, on 2 days"
  date      | "Date"       | "2027-01-08"
  year      | "Year"       | "2026"
  accuracy  | "Accuracy"   | "2%"
}

// How 1200.5 is written: 1200.5, 1,200.5, 1200,5 or 1.200,5.
type Notation = plain | grouped | decimal_comma | grouped_by_points

// What's written in an amount's cell, besides the number.
table Clutter | before: Str | after: Str {
  bare        | ""          | ""
  lined_up    | "\t"        | ""
  unit        | ""          | " kg"
  close_unit  | ""          | "m3"
  rate        | ""          | "/day"
}

type Thousands = Int where 0 <= it < 100_000_000
type ThreeDigits = Int where 0 <= it <= 999
type Digit = Int where 0 <= it <= 9
type Extras = List<Extra> where it.size <= 2

data Figure { thousands: Thousands, ones: ThreeDigits, tenths: Digit }
data Line { from: Name, to: Name, figure: Figure?, fills_extras: Bool, is_cut_short: Bool }
type Lines = List<Line> where 1 <= it.size <= 4

// The extra columns come before and after the amounts.
data Headings { before: Extras, after: Extras, is_shouted: Bool }

data Sheet { mark: Mark, headings: Headings?, lines: Lines, is_from_excel: Bool }

fn Figure.written(self, notation: Notation) -> Text {
  whole = @thousands * 1000 + @ones
  (digits, point) = match notation {
    :plain => ("{whole}", ".")
    :grouped => (whole.with_commas(), ".")
    :decimal_comma => ("{whole}", ",")
    :grouped_by_points => (whole.with_commas().replace(",", "."), ",")
  }

  if @tenths == 0 { digits } else { "{digits}{point}{@tenths}" }
}

fn Headings.cells(self) -> List<Text> {
  var cells: List<Text> = if @is_shouted { ["SOURCE", " TARGET"] } else { ["From", "To"] }
  for extra in @before { cells.push(extra.heading) }
  cells.push(if @is_shouted { " AMOUNT " } else { "Amount" })
  for extra in @after { cells.push(extra.heading) }
  cells
}

fn Line.cells(self, headings: Headings, notation: Notation, clutter: Clutter) -> List<Text> {
  var cells: List<Text> = [@from.text, @to.text]
  for extra in headings.before {
    cells.push(if @fills_extras { extra.cell } else { "" })
  }

  cells.push(@figure.map(it => "{clutter.before}{it.written(notation)}{clutter.after}") else "")
  for extra in headings.after {
    cells.push(if @fills_extras { extra.cell } else { "" })
  }

  while @is_cut_short and cells.last() == "" { _ = cells.pop() }
  cells
}

fn Sheet.text(
  self,
  notation: Notation,
  quotes_amounts: Bool = true,
  clutter: Clutter = :bare,
) -> Text {
  layout = @headings else Headings { before: [], after: [], is_shouted: false }
  var rows = @lines.map(line => line.cells(layout, notation, clutter))
  if @headings is some(headings) { rows.insert(0, headings.cells()) }
  for edit cells in rows {
    for column, edit cell in cells {
      if column == 2 + layout.before.size and not quotes_amounts { continue }
      if cell.contains(@mark.text) or cell.has('"') { cell = `"` + cell.replace(`"`, `""`) + `"` }
    }
  }

  lines = rows.map(cells => cells.join(@mark.text))
  if @is_from_excel { "\u{feff}{lines.join("\r\n")}\r\n" } else { lines.join("\n") }
}

fn Sheet.meaning(self) -> List<(Text, Text, Int?)> {
  @lines.map(
    line => (
      "{line.from.text}",
      "{line.to.text}",
      line.figure.map(it => it.thousands * 10_000_000 + it.ones * 10_000 + it.tenths * 1000),
    )
  )
}

fn flows_in(text: Str) -> List<(Text, Text, Int?)> {
  read_entries(text).map(entry => (copy entry.from, copy entry.to, entry.typed?.units))
}

test "a plainly written sheet is read exactly, whatever its columns and separator" (sheet: Sheet) {
  // "120,2026" is the one thing here that could be a single number.
  is_unclear = sheet.mark == :comma
    and sheet.headings is some(headings)
    and headings.after.first() == Extra.year
    and sheet.lines.any(line => line.fills_extras and line.figure?.tenths == 0)
  has_two_accuracies = sheet.headings is some(headings)
    and (headings.before + headings.after).count(it => it == :accuracy) > 1
  if is_unclear or has_two_accuracies {
    expect flows_in(sheet.text(:plain)) fails BadRow { .. }
  } else {
    expect flows_in(sheet.text(:plain)) == sheet.meaning()
  }
}

test "a carelessly written sheet is read as it was meant, or else refused" (
  sheet: Sheet,
  quotes_amounts: Bool,
) {
  for notation in Notation.all {
    // Only semicolons hint that 1.200 may not be what it says.
    if notation == :grouped_by_points and sheet.mark != :semicolon { continue }
    entries = flows_in(sheet.text(notation, quotes_amounts)) catch _ { continue }
    expect entries == sheet.meaning()
  }
}

test "clutter round the amounts never gets a sheet misread, whatever their heading" (
  sheet: Sheet,
  quotes_amounts: Bool,
  is_grouped: Bool,
) {
  for clutter in Clutter.all {
    // Between tabs, another tab begins another cell.
    if clutter == :lined_up and sheet.mark == :tab { continue }
    var text = sheet.text(if is_grouped { :grouped } else { :plain }, quotes_amounts, clutter)
    expect (flows_in(text) catch _ { sheet.meaning() }) == sheet.meaning()
    text = text.replace("Amount", "Volume")
    expect (flows_in(text) catch _ { sheet.meaning() }) == sheet.meaning()
  }
}

table Title | text: Str {
  nothing   | ""
  space     | " "
  amount    | "Amount"
  typed     | "typed"
  other     | "Tonnes"
}

test "amounts only come from the one column that's headed so, or a third with nothing after it" {
  titles = [each(Title.all), each(Title.all), each(Title.nothing, Title.amount, Title.other)]
  numbers: List<Int?> = [each(none, some(3)), each(none, some(4)), each(none, some(5))]
  for mark in Mark.all {
    headings = titles.map(it => "{it.text}").join(",")
    cells = numbers.map(number => number.map(it => "{it}.0") else "").join(",")
    text = "From,To,{headings}\nWell,Tank\nTank,Hall,{cells}".replace(",", mark.text)
    if titles[1..].all(it => it is :nothing | :space) and numbers[1..].all(it => it is none) {
      expect amounts(text) == [none, numbers[0]]
    } else if [0, 1, 2].filter(column => titles[column] is :amount | :typed) is [headed] {
      expect amounts(text) == [none, numbers[headed]]
    } else {
      expect amounts(text) fails BadRow { number: 1, .. }
    }
  }
}

// ## Particular sheets

fn amounts(text: Str) -> List<Int?> {
  read_entries(text).map(it => it.typed.map(typed => typed.units / 10_000))
}

test "an extra column can't swallow the end of an amount" {
  headings = each("From,To,Amount,Note", "From,To,Amount,,")
  amount = each("1,200", "1,5", "1,200.5", "1,200,", "1,200 kg")
  expect amounts("{headings}\nWell,Tank,{amount}") fails BadRow { number: 2, .. }
}

test "a number may follow an amount that it can't be part of" {
  row = each("Well, Tank, 120, 2026", "Well,Tank,120.0,2026")
  expect amounts("From,To,Amount,Year\n{row}") == [some(120)]
}

test "the amounts are under their heading, or else in the third column" {
  expect amounts("From,To,Year,{each("Amount", "typed")}\nWell,Tank,2026,5") == [some(5)]
  expect amounts("From,To,{each("Tonnes", "m³/day", "2026")}\nWell,Tank,120") == [some(120)]
  expect amounts("From,To,Tonnes,,\nWell,Tank,120,,") == [some(120)]
}

fn refusal(text: Str) -> Text {
  _ = read_entries(text) catch bad { return "{bad.number}: {bad.reason}" }
  "It opened."
}

test "a sheet with extra columns is told to head one of them Amount" {
  expect refusal("From,To,{each("Tonnes", "m³/day", "2026")},Note\nWell,Tank,120,new meter")
    == "1: It isn't clear which column has the amounts. Give just that one the heading Amount."
  expect refusal("Well,Tank,120,new meter").contains("a heading, such as From, To, Amount")
}

test "it's never guessed which of two columns has the amounts" {
  expect amounts("From\tTo\tYear\tTonnes\nWell\tTank\t2026\t5") fails BadRow { number: 1, .. }
  expect amounts("From\tTo\tAmount\tAmount\nWell\tTank\t4\t5") fails BadRow { number: 1, .. }
}

test "a first row with an amount isn't dropped as headings" {
  expect amounts("Source,Target,5\nTarget,Drain") fails BadRow { number: 1, .. }
  expect amounts("From,To,Amount\nSource,Target,5") == [some(5)]
}

test "between semicolons, a point that may mark thousands is refused" {
  expect amounts("Well;Tank;{each("1.200", "999.000")}") fails BadRow { number: 1, .. }
  expect amounts("Well;Tank;{each("0.125", "1.2000", "1200.125")}") succeeds
}

test "an amount isn't lost in a name because of another separator" {
  expect amounts("Well, north;Tank\nWell, north;Drain;5") == [none, some(5)]
  expect amounts("Well,Tank,5\nTank, big;Drain;5") fails BadRow { number: 2, .. }
  expect amounts("From,To,Amount\n\"Well\tnorth\",Tank,5") == [some(5)]
}

test "a unit or a stray tab doesn't hide an amount" {
  expect amounts("From,To,Amount,Note\nWell,Tank,1,200kg") fails BadRow { number: 2, .. }
  expect amounts("From\tTo\tMeter\tVolume\nWell\tTank\t17\t120m3") fails BadRow { number: 1, .. }
  expect amounts("Well, Tank,\t120") fails BadRow { number: 1, .. }
}

test "pasted cells may have an inch mark, and lines may end as an old Mac's do" {
  expect flows_in("Well\t6\" main\t5") == [("Well", `6" main`, some(50_000))]
  expect amounts("Well,Tank,5\rTank,Drain\r") == [some(5), none]
}

test "years aren't taken for amounts that haven't been filled in" {
  rows = "Well,Tank,2026,\nTank,Hall,2026,"
  expect amounts("From,To,Year,Tonnes\n{rows}") fails BadRow { number: 1, .. }
  expect amounts("From,To,Year,Amount\n{rows}") == [none, none]
}

const own_table = "From,To,Typed,Deduced,At least,At most,Status\nWell,Tank,120,,,,Typed"

test "a row of the page's own table is trusted if a status stands under Status" {
  status = each("Typed", "Deduced", "Unknown", "On hold", "Disputed")
  text = "{own_table}\nTank,Hall,118,120,,,{status}"
  expect amounts(each(text, text.upper_ascii(), "{text},by eye")) == [some(120), some(118)]
  expect amounts("{text.replace("Status", "Status,Year")},2026") == [some(120), some(118)]
}

test "no other row is trusted" {
  cells = each("1,200,120,,,Deduced", "1,200,,,", "1,200,,,Checked", "1,200,,Deduced")
  start = own_table.replace("Status", each("Status", "Status,Note", "Status,Status"))
  expect amounts("{start}\nTank,Hall,{cells}") fails BadRow { number: 3, .. }
}

test "a status counts for nothing under other headings, or against a semicolon's doubts" {
  renamed = own_table.replace("At most", "Meter")
  expect amounts("{renamed}\nTank,Hall,1,200,,,Deduced") fails BadRow { number: 3, .. }
  row = "Tank;Hall;{each("1,200", "1.200")};120;;;Deduced"
  expect refusal("{own_table.replace(",", ";")}\n{row}").starts_with("3: Between semicolons")
}

test "an amount that runs into a number is refused with the advice to paste it, which works" {
  text = "From,To,Amount,Year\nWell,Tank,120,2026"
  expect refusal(text).starts_with("2: “120,2026” could be one amount or two cells.")
  expect refusal(text).ends_with("Pasting the cells from the spreadsheet also works.")
  expect amounts(text.replace(",", "\t")) == [some(120)]
}

// ## Accuracies

fn accuracies(text: Str) -> List<Int?> { read_entries(text).map(it => it.accuracy?.units) }

test "a column headed Accuracy gives flows their own, wherever it stands" {
  text = each(
    "From,To,Amount,Accuracy\nWell,Tank,120,2%\nTank,Hall,45,\nTank,Yard,,10%",
    "From,To, ACCURACY ,Amount\nWell,Tank,2 %,120\nTank,Hall,,45\nTank,Yard,10.00%",
    "From,To,Amount,Accuracy,Year\nWell,Tank,120,2%,2026\nTank,Hall,45\nTank,Yard,,10%,2026",
  ).replace(",", each(Mark.all).text)
  expect amounts(text) == [some(120), some(45), none]
  expect accuracies(text) == [some(200), none, some(1000)]
}

test "a cell under Accuracy has to be empty, or a percentage with its sign" {
  start = "From,To,Amount,Accuracy\nWell,Tank"
  expect refusal("{start},1,200").starts_with("2: “1,200” could be one amount or two cells.")
  expect refusal("{start},120.5,0.02")
    .starts_with("2: “0.02” stands under Accuracy, but has no % sign.")
  expect refusal("{start},120,{each("101%", "-1%", "0.125%", "%", "200%")}")
    .starts_with("2: An accuracy is from 0 to 100%")
  expect refusal("{start},{each("1,200,2%", "120,2,5%")}")
    .starts_with("2: It has a comma in its amount")
}

test "a percentage only settles a comma if it stands under Accuracy" {
  expect refusal("From,To,Amount,{each("Note", "Note,Accuracy")}\nWell,Tank,120,2%")
    .starts_with("2: “120,2%” could be one amount or two cells.")
}

test "accuracies are never taken for amounts, or guessed from two columns" {
  expect amounts("From,To,Accuracy\nWell,Tank,2%") == [none]
  expect accuracies("From,To,Accuracy\nWell,Tank,2%") == [some(200)]
  expect amounts("From,To,Accuracy\nWell,Tank,2") fails BadRow { number: 2, .. }
  expect amounts("From,To,Amount,Accuracy,Accuracy\nWell,Tank,5,1%,2%") fails BadRow {
    number: 1,
    ..,
  }
}

test "a trusted row's accuracy is read as strictly as any other" {
  start = "{own_table.replace("Status", "Status,Accuracy")}\nTank,Hall,118,120,,,Deduced"
  expect accuracies("{start},0.5%") == [none, some(50)]
  expect accuracies("{start},{each("0.02", "2,5%", "by eye")}") fails BadRow { number: 3, .. }
}
