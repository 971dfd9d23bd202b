// Reads tab-separated text, as a spreadsheet copies it. Unlike CSV, it leaves most quote marks as
// they are.

import csv
import unicode
import ./sheet { Row }

const cell_ends = ascii_set("\t\r\n")
const csv_cell_ends = ascii_set(",;|\t\r\n")

// Whether the row of headings has a tab outside quotes. Only a whole cell counts as quoted, so the
// mark in 27" hides nothing.
pub fn has_tab_in_headings(text: Str) -> Bool {
  var rest = from_first_row(text)
  loop {
    if quoted_size(rest) is some(size) and (size == rest.size or csv_cell_ends.has(rest[size])) {
      rest = rest[size..]
    }

    end = rest.bytes.find_in(csv_cell_ends) else return false
    if cell_ends.has(rest[end]) { return rest[end] == '\t' }
    rest = rest[end + 1..]
  }
}

fn from_first_row(text: Str) -> Str {
  var rest = without_byte_order_mark(text)
  while rest.cut('\n') is (line, some(below)) and unicode.trim(line).is_empty() { rest = below }
  rest
}

fn without_byte_order_mark(text: Str) -> Str { text.strip_prefix("\u{feff}") else text }

// Reads every row, even a blank one. A lone carriage return is refused, as it is in CSV.
pub fn read_tabbed_rows(text: Str) -> List<Row> {
  var rest = without_byte_order_mark(text), rows = List<Row>(), line: Size = 1

  // A file that has been saved twice may have a second mark. A cell with a quote mark keeps it.
  if not first_cell(rest).has('"') { rest = without_byte_order_mark(rest) }
  while not rest.is_empty() {
    var row = Row { line, cells: [] }
    loop {
      cell = first_cell(rest)
      row.cells.push(unquoted(cell))
      line += cell.bytes.count(it => it == '\n')
      rest = rest[cell.size..]
      rest = rest.strip_prefix("\t") else break
    }

    rows.push(row)
    rest = after_line_end(rest) else fail csv.ParseError { line, kind: :bare_cr }
    line += 1
  }

  rows
}

// As in CSV, up to two carriage returns may come before a line feed or the end of the text.
fn after_line_end(text: Str) -> Str? {
  (returns, below) = text.cut('\n')
  if returns is "" | "\r" | "\r\r" { below else "" } else { none }
}

fn unquoted(cell: Str) -> Text {
  if quoted_size(cell) != cell.size { return cell }
  cell[1..cell.size - 1].replace("\"\"", "\"")
}

// A tab always ends a cell, and so does the end of the line unless the whole cell is quoted.
fn first_cell(text: Str) -> Str {
  if quoted_size(text) is some(size)
      and not text[..size].has('\t')
      and (size == text.size or cell_ends.has(text[size])) {
    return text[..size]
  }

  text[..text.bytes.find_in(cell_ends) else text.size]
}

// If the text starts with a quote mark, how far it is to the end of the next that isn't doubled.
fn quoted_size(text: Str) -> Size? {
  if not text.starts_with("\"") { return none }
  var size: Size = 1
  loop {
    size += (try text.bytes[size..].find('"')) + 1
    if text.bytes.get(size) != '"' { return size }
    size += 1
  }
}
