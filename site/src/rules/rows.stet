// Reads the flows that pasted rows or a CSV file list. A row is refused if its amount could be read
// in two ways, since a typed amount is never altered.
import csv
import unicode
import ./accuracy { Accuracy, read_accuracy }
import ./amount { Amount, is_digits, read_amount }
import ./study { Status }

pub data BadRow { number: Int, reason: Text }

// `number` is the one that a spreadsheet shows beside the row.
pub data Entry { number: Int, from: Text, to: Text, typed: Amount?, accuracy: Accuracy? }

data Row { number: Int, cells: List<Text> }

// One way to split a sheet into cells.
data Split { separator: csv.Separator, rows: List<Row> }

// Only the page's own table has a column for `status`. There's none for `amount` if the third and
// last has the accuracies.
data Columns {
  separator: csv.Separator,
  count: Size = 3,
  amount: Size? = 2,
  accuracy: Size? = none,
  status: Size? = none,
}

const separators: List<csv.Separator> = [',', ';', '|']

// The headings of the table that the page downloads.
pub const table_headings: List<Text> = [
  "From", "To", "Typed", "Deduced", "At least", "At most", "Status",
]

pub fn read_entries(text: Str) -> List<Entry> {
  separator = separator_of(text)
  (rows, broken_line) = split(text, separator)
  if broken_line is some(number) {
    fail BadRow { number, reason: "Its quotation marks don't pair up." }
  }

  if not starts_with_headings(rows) { return rows.map(row => row.entry(Columns { separator })) }
  columns = columns_under(rows[0], rows[1..], separator)
  rows[1..].map(row => row.entry(columns))
}

// Returns the rows that aren't blank, as far as any line that can't be split.
fn split(text: Str, separator: csv.Separator) -> (List<Row>, Int?) {
  // Pasted cells aren't always quoted. In a file, a stray quote may mean that a cell was cut in
  // two.
  leniency = csv.Leniency { quotes: if separator == '\t' { :allow_bare } else { :strict } }
  repaired = csv.repair(text, separator, leniency)
  var reader = csv.reader(repaired, separator)
  var rows = List<Row>()
  loop {
    has_row = reader.next() catch problem { return (rows, some(problem.line)) }
    if not has_row { return (rows, none) }
    if reader.row.all(cell => unicode.trim(cell).is_empty()) { continue }
    rows.push(Row { number: reader.row_number, cells: reader.row })
  }
}

// Under the wrong separator, an amount could pass for the end of a name. So this looks for the one
// that gives headings or amounts, and failing that, for one that isn't just punctuation.
fn separator_of(text: Str) -> csv.Separator {
  splits = separators.map(separator => Split { separator, rows: split(text, separator).0 })
  if splits.first_where(it => starts_with_headings(it.rows)) is some(headed) {
    return headed.separator
  }

  var likely = splits.filter(it => it.first_row_with_amount() is not none)
  if text.has('\t') {
    tabbed = Split { separator: '\t', rows: split(text, '\t').0 }
    if starts_with_headings(tabbed.rows) or tabbed.first_row_with_amount() is not none {
      return '\t'
    }

    likely.insert(0, tabbed)
  }

  match likely {
    [] => splits.min_by(it => it.oddness())?.separator else panic("there are separators")
    [only] => only.separator
    [_, rival, ..] => fail BadRow {
      number: rival.first_row_with_amount() else panic("it was chosen for having one"),
      reason: "It isn't clear whether tabs, commas, semicolons or bars separate its cells. Begin with the headings From, To and Amount.",
    }
  }
}

fn Split.first_row_with_amount(self) -> Int? {
  @rows.first_where(row => starts_with_number(row.cell(2)))?.number
}

// Fewer rows that split count against a separator, and then more spaces that follow it.
fn Split.oddness(self) -> (Int, Int) {
  (
    -@rows.count(row => row.cells.size > 1),
    @rows.sum(row => row.cells.count(cell => cell.starts_with(" "))),
  )
}

// This takes in numbers that aren't valid amounts, such as "1.200,5", "-3 kg" and "120m3", but not
// a date or a time.
fn starts_with_number(cell: Str) -> Bool {
  (number, rest) = unicode.split_prefix_where(
    cell.strip_prefix("-") else cell,
    char => char is '0'..='9' | '.' | ',',
  )
  number.bytes.any(byte => byte.is_digit()) and rest.bytes is not ['-' | '/' | ':', '0'..='9', ..]
}

fn columns_under(first: Row, rest: [Row], separator: csv.Separator) -> Columns {
  headings = first.headings()
  if headings[0] == "source" and starts_with_number(first.cell(2)) {
    fail first.refusal(
      "It could be a flow or the headings. Begin with the headings From, To and Amount."
    )
  }

  columns = Columns { separator, count: headings.size }
  has_extras = first.has_more_cells_than(3) or rest.any(row => row.has_more_cells_than(3))
  if has_extras and headings.count(is_amount_heading) != 1 {
    fail first.refusal(
      "It isn't clear which column has the amounts. Give just that one the heading Amount."
    )
  }

  if headings.count(heading => heading == "accuracy") > 1 {
    fail first.refusal(
      "It isn't clear which column has the accuracies. Give just that one the heading Accuracy."
    )
  }

  accuracy = headings.find("accuracy")
  headed = headings.find_where(is_amount_heading)
  is_own_table = headings.starts_with(table_headings.map(it => unicode.name_key(it)))
  Columns {
    ..columns,
    amount: if headed is none and accuracy != columns.amount { columns.amount } else { headed },
    accuracy,
    status: if is_own_table { headings.find("status") } else { none },
  }
}

fn is_amount_heading(heading: Text) -> Bool { heading is "amount" | "typed" }

fn starts_with_headings(rows: [Row]) -> Bool {
  rows.first() is some(first) and first.headings() is ["from", "to", ..] | ["source", "target", ..]
}

fn Row.headings(self) -> List<Text> { @cells.map(cell => unicode.name_key(cell)) }

// A row may leave off its last cells, and a sheet may have no such column.
fn Row.cell(self, column: Size?) -> Str {
  if column is some(at) and at < @cells.size { unicode.trim(@cells[at]) } else { "" }
}

// Empty cells at the end of a row don't count.
fn Row.has_more_cells_than(self, count: Size) -> Bool {
  @cells.size > count and @cells[count..].any(cell => not unicode.trim(cell).is_empty())
}

fn Row.refusal(self, reason: Str) -> BadRow { BadRow { number: @number, reason } }

fn Row.entry(self, columns: Columns) -> Entry {
  if @doubt_about_amount(columns) is some(reason) { fail @refusal(reason) }

  if @cell(0).is_empty() or @cell(1).is_empty() {
    fail @refusal("It needs the names of two places.")
  }

  typed = read_amount(@cell(columns.amount)) catch mistake { fail @refusal(mistake.message) }
  Entry {
    number: @number,
    from: csv.unescape_formula(@cell(0)),
    to: csv.unescape_formula(@cell(1)),
    typed,
    accuracy: @accuracy(columns),
  }
}

fn Row.accuracy(self, columns: Columns) -> Accuracy? {
  cell = @cell(columns.accuracy)
  if not cell.is_empty() and not cell.ends_with("%") {
    fail @refusal(
      "“{cell}” stands under Accuracy, but has no % sign. Write it like 2%, since 0.02 could mean 2% too."
    )
  }

  read_accuracy(cell) catch mistake { fail @refusal(mistake.message) }
}

fn is_status(cell: Str) -> Bool {
  Status.all.any(status => unicode.name_key(status.label) == unicode.name_key(cell))
}

fn Row.doubt_about_amount(self, columns: Columns) -> Text? {
  // A comma in the amount would have pushed the status out of its column.
  is_trusted = is_status(@cell(columns.status))
  if not is_trusted and @has_more_cells_than(columns.count) {
    return "It has a comma in its amount, or too many cells. Take out that comma, or give every column a heading, such as From, To, Amount and Note."
  }

  amount = @cell(columns.amount)
  next_column = (try columns.amount) + 1
  next = @cells.get(next_column) else ""
  is_before_accuracy = columns.accuracy == next_column and @cell(next_column).ends_with("%")
  if not is_trusted
      and not is_before_accuracy
      and columns.separator == ','
      and is_digits(amount)
      and starts_with_number(next) {
    return "“{amount},{next}” could be one amount or two cells. Write an amount with no comma, or put a space between two cells. Pasting the cells from the spreadsheet also works."
  }

  // Semicolons are used where "1,200" is a little over one, and "1.200" is over a thousand.
  if columns.separator == ';' and (amount.has(',') or may_have_thousands_point(amount)) {
    return "Between semicolons, “{amount}” could be read in two ways. Write it like 1200 or 1.2000."
  }

  none
}

fn may_have_thousands_point(amount: Str) -> Bool {
  (whole, some(rest)) = amount.cut('.') else return false
  1 <= whole.size <= 3 and whole[0] != '0' and rest.size == 3
}
