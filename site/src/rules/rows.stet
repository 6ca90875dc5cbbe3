// Reads the flows that pasted rows or a CSV file list. A row is refused if its amount could be read
// in two ways, since a typed amount is never altered.
import csv
import unicode
import ./amount { Amount, read_amount }

pub data BadRow { number: Int, reason: Text }

// `number` is the one that a spreadsheet shows beside the row.
pub data Entry { number: Int, from: Text, to: Text, typed: Amount? }

data Row { number: Int, cells: List<Text> }
data Columns { separator: csv.Separator, count: Size = 3, amount: Size = 2 }

pub fn read_entries(text: Str) -> List<Entry> {
  separator = separator_of(text)
  (rows, broken_line) = split(text, separator)
  if broken_line is some(number) {
    fail BadRow { number, reason: "Its quotation marks don't pair up." }
  }

  has_headings = starts_with_headings(rows)
  columns = Columns { separator, count: if has_headings { rows[0].cells.size } else { 3 } }
  rows[if has_headings { 1 } else { 0 }..].map(row => row.entry(columns))
}

// Returns the rows that aren't blank, as far as any line that can't be split.
fn split(text: Str, separator: csv.Separator) -> (List<Row>, Int?) {
  var reader = csv.reader(text, separator)
  var rows = List<Row>()
  loop {
    has_row = reader.next() catch problem { return (rows, some(problem.line)) }
    if not has_row { return (rows, none) }
    if reader.row.all(cell => unicode.trim(cell).is_empty()) { continue }
    rows.push(Row { number: reader.row_number, cells: reader.row })
  }
}

fn separator_of(text: Str) -> csv.Separator {
  if text.has('\t') { '\t' } else { csv.guess_separator(text) }
}

fn starts_with_headings(rows: [Row]) -> Bool {
  rows.first() is some(first) and first.headings() is ["from", "to", ..] | ["source", "target", ..]
}

fn Row.headings(self) -> List<Text> { @cells.map(cell => unicode.name_key(cell)) }

// A row may leave off its last cells.
fn Row.cell(self, column: Size) -> Str {
  if column < @cells.size { unicode.trim(@cells[column]) } else { "" }
}

fn Row.refusal(self, reason: Str) -> BadRow { BadRow { number: @number, reason } }

fn Row.entry(self, columns: Columns) -> Entry {
  if @has_stray_comma(columns) {
    fail @refusal("It has a comma in its amount, or too many cells.")
  }

  if @cell(0).is_empty() or @cell(1).is_empty() {
    fail @refusal("It needs the names of two places.")
  }

  typed = read_amount(@cell(columns.amount)) catch mistake { fail @refusal(mistake.message) }
  Entry {
    number: @number,
    from: csv.unescape_formula(@cell(0)),
    to: csv.unescape_formula(@cell(1)),
    typed,
  }
}

// In "Well, Tank, 1,200" the comma cuts the amount short, and in "Well;Tank;1,200" it's likely to
// be a decimal mark. Either would be read as a different amount from the one that was meant.
fn Row.has_stray_comma(self, columns: Columns) -> Bool {
  if columns.separator == ';' and @cell(columns.amount).has(',') { return true }
  @cells.size > columns.count and @cells[columns.count..].any(cell => not cell.is_blank())
}
