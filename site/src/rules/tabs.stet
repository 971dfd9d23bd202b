// Tab-separated text, as a spreadsheet copies it. Unlike CSV, it leaves most quote marks as they
// are.

import unicode

const cell_ends = ascii_set("\t\r\n")
const csv_cell_ends = ascii_set(",;|\t\r\n")

// Whether the row of headings has a tab outside quotes. Only a whole cell counts as quoted, so the
// mark in 27" hides nothing.
pub fn is_tab_separated(text: Str) -> Bool {
  var rest = from_first_row(text)
  loop {
    if quoted_size(rest) is some(size) and (size == rest.size or csv_cell_ends.has(rest[size])) {
      rest = rest[size..]
    }

    end = rest.bytes.find_in(csv_cell_ends) else return false
    if cell_ends.has(rest[end]) { return rest[end] == '\t' }
    rest = rest[end + 1..]
  }
}

fn from_first_row(text: Str) -> Str {
  var rest = without_mark(text)
  while rest.cut('\n') is (line, some(below)) and unicode.trim(line).is_empty() { rest = below }
  rest
}

fn without_mark(text: Str) -> Str { text.strip_prefix("\u{feff}") else text }

// Rewrites the text so that a CSV reader gets its cells right. Its lines keep their numbers.
pub fn quote_strictly(text: Str) -> Text {
  var strict = "", rest = without_mark(text)
  loop {
    cell = first_cell(rest)
    strict.add(
      if cell.has('"') and quoted_size(cell) != cell.size {
        "\"{cell.replace("\"", "\"\"")}\""
      } else {
        cell
      }
    )
    if cell.size == rest.size { return strict }
    strict.add(rest[cell.size..cell.size + 1])
    rest = rest[cell.size + 1..]
  }
}

// A tab always ends a cell, and so does the end of the line unless the whole cell is quoted.
fn first_cell(text: Str) -> Str {
  if quoted_size(text) is some(size)
      and not text[..size].has('\t')
      and (size == text.size or cell_ends.has(text[size])) {
    return text[..size]
  }

  text[..text.bytes.find_in(cell_ends) else text.size]
}

// If the text starts with a quote mark, how far it is to the end of the next that isn't doubled.
fn quoted_size(text: Str) -> Size? {
  if not text.starts_with("\"") { return none }
  var size: Size = 1
  loop {
    size += (try text.bytes[size..].find('"')) + 1
    if text.bytes.get(size) != '"' { return size }
    size += 1
  }
}

test is_tab_separated {
  "\tName, in full\n1\tLee, Ann"  => true
  "Screen 27\"\tLaptop 13\""      => true
  "\"Big\tName\tScreen 27\" wide" => true
  "\"Two\nlines\"\tName"          => true
  "\"a\tb\",Name"                 => false
  "Name;\"a\"\"\tb\""             => false
  "Name,Notes\nAnn,a\tb"          => false
  "\t\nName,OS"                   => false
  ""                              => false
}
