// Tab-separated text, as a spreadsheet copies it. Unlike CSV, it leaves most quote marks as they
// are.

const cell_ends = ascii_set("\t\r\n")

// Rewrites the text so that a CSV reader gets its cells right. Its lines keep their numbers.
pub fn quote_strictly(text: Str) -> Text {
  var strict = "", rest = text.strip_prefix("\u{feff}") else text
  loop {
    cell = first_cell(rest)
    strict.add(
      if cell.has('"') and quoted_size(cell) != cell.size {
        "\"{cell.replace("\"", "\"\"")}\""
      } else {
        cell
      }
    )
    if cell.size == rest.size { return strict }
    strict.add(rest[cell.size..cell.size + 1])
    rest = rest[cell.size + 1..]
  }
}

// A tab always ends a cell, and so does the end of the line unless the whole cell is quoted.
fn first_cell(text: Str) -> Str {
  if quoted_size(text) is some(size)
      and not text[..size].has('\t')
      and (size == text.size or cell_ends.has(text[size])) {
    return text[..size]
  }

  text[..text.bytes.find_in(cell_ends) else text.size]
}

// If the text starts with a quote mark, how far it is to the end of the next that isn't doubled.
fn quoted_size(text: Str) -> Size? {
  if not text.starts_with("\"") { return none }
  var size: Size = 1
  loop {
    size += (try text.bytes[size..].find('"')) + 1
    if text.bytes.get(size) != '"' { return size }
    size += 1
  }
}
