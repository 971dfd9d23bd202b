// Reads a spreadsheet's text, as CSV or tab-separated, into its headings and rows.
import csv
import unicode
import ./tabs { is_tab_separated, quote_strictly }

// The page works everything out again after each change, which has been timed up to this size.
const max_rows = 2000

// Every row has a cell for each heading.
pub data Sheet { headings: List<Text>, rows: List<Row> }
pub data Row { line: Int, cells: List<Text> }
pub data SheetError { message: Text }

pub fn read_sheet(text: Str) -> Sheet {
  var rows = read_rows(text) catch error {
    fail SheetError { message: "That couldn't be read as CSV: {error}" }
  }

  if rows.size < 2 {
    fail SheetError { message: "It needs a row of headings, and then a row for each person." }
  }

  headings = rows.remove(0).cells
  if rows.size > max_rows {
    fail SheetError { message: "It can have up to {max_rows.with_commas()} people." }
  }

  for edit row in rows {
    if row.cells.size > headings.size {
      fail SheetError { message: "Line {row.line} has more cells than there are headings." }
    }

    row.cells.grow_by(headings.size - row.cells.size, "")
  }

  Sheet { headings, rows }
}

fn read_rows(text: Str) -> List<Row> {
  separator = separator_of(text)
  strict = if separator == '\t' { quote_strictly(text) } else { Text(text) }
  var reader = csv.reader(strict, separator), rows = List<Row>()
  while reader.next() {
    cells = reader.row.map(cell => Text(unicode.trim(csv.unescape_formula(cell))))
    if cells.any(it => not it.is_empty()) { rows.push(Row { line: reader.line, cells }) }
  }

  rows
}

fn separator_of(text: Str) -> csv.Separator {
  if is_tab_separated(text) { return '\t' }

  // The usual guess allows for a title above the headings, and so can take the lines of a long cell
  // for rows. Here the headings come first, so it only stands if it splits them.
  guess = csv.guess_separator(text)
  choices: List<csv.Separator> = [guess, ',', ';', '\t', '|']
  choices.first_where(it => splits_first_row(text, it)) else guess
}

fn splits_first_row(text: Str, separator: csv.Separator) -> Bool {
  var reader = csv.reader(text, separator)
  (reader.next() catch _ { false }) and reader.row.size > 1
}

// The different answers in a column.
pub fn Sheet.answers(self, column: Int) -> List<Text> {
  Set.of(@rows.map(row => row.cells[column]).filter(it => not it.is_empty())).keys()
}
