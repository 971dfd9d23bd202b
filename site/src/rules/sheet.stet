// Reads a spreadsheet's text, as CSV or tab-separated, into its headings and rows.
import csv
import unicode
import ./tabs { has_tab_in_headings, read_tabbed_rows }

// The page works everything out again after each change, which has been timed up to this size.
const max_rows = 2000

// Every row has a cell for each heading.
pub data Sheet { headings: List<Text>, rows: List<Row> }
pub data Row { line: Int, cells: List<Text> }
pub data SheetError { message: Text }

pub fn read_sheet(text: Str) -> Sheet {
  var rows = read_rows(text) catch error {
    fail SheetError { message: "That couldn't be read as CSV: {error}" }
  }

  if rows.size < 2 {
    fail SheetError { message: "It needs a row of headings, and then a row for each person." }
  }

  headings = rows.remove(0).cells
  if rows.size > max_rows {
    fail SheetError { message: "It can have up to {max_rows.with_commas()} people." }
  }

  for edit row in rows {
    if row.cells.size > headings.size {
      fail SheetError { message: "Line {row.line} has more cells than there are headings." }
    }

    row.cells.grow_by(headings.size - row.cells.size, "")
  }

  Sheet { headings, rows }
}

// The rows that aren't blank, with their cells trimmed.
fn read_rows(text: Str) -> List<Row> {
  separator = separator_of(text)
  var rows = if separator == '\t' { read_tabbed_rows(text) } else { read_csv_rows(text, separator) }
  for edit row in rows {
    for edit cell in row.cells { cell = unicode.trim(csv.unescape_formula(cell)) }
  }

  rows.retain(row => row.cells.any(it => not it.is_empty()))
  rows
}

fn read_csv_rows(text: Str, separator: csv.Separator) -> List<Row> {
  var reader = csv.reader(text, separator), rows = List<Row>()
  while reader.next() { rows.push(Row { line: reader.line, cells: reader.row }) }

  rows
}

fn separator_of(text: Str) -> csv.Separator {
  if is_tab_separated(text) { '\t' } else { likeliest_separator(text) }
}

// A spreadsheet copies an empty row as just tabs. So a first row like that tells as much as the
// headings do, though the search for them passes over it.
fn is_tab_separated(text: Str) -> Bool { has_tab_in_headings(text) or splits_first_row(text, '\t') }

// The library's guess allows for a title above the headings, and so can take the lines of a long
// cell for rows. Here the headings come first, so it gives way to a separator that splits them.
fn likeliest_separator(text: Str) -> csv.Separator {
  guess = csv.guess_separator(text)
  choices: List<csv.Separator> = [guess, ',', ';', '|']
  choices.first_where(it => splits_first_row(text, it)) else guess
}

fn splits_first_row(text: Str, separator: csv.Separator) -> Bool {
  var reader = csv.reader(text, separator)
  (reader.next() catch _ { false }) and reader.row.size > 1
}

// The different answers in a column.
pub fn Sheet.answers(self, column: Int) -> List<Text> {
  Set.of(@rows.map(row => row.cells[column]).filter(it => not it.is_empty())).keys()
}
