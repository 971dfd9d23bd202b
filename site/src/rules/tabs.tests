import ./sheet { Row, read_sheet }

// The rows below two tab-separated headings, with bars between their cells.
fn below_headings(text: Str) -> List<Text> {
  read_sheet("\u{feff}\"Name\"\tNotes\n{text}").rows.map(it => it.cells.join("|"))
}

test below_headings {
  "\"Ann\tLee\""             => ["\"Ann|Lee\""]
  "\"\"\t\"\"\""             => ["|\"\"\""]
  "Ann\t\"a\nBob\tb\""       => ["Ann|\"a", "Bob|b\""]
  "Ann\t\"a\nBob \"B\" Lee"  => ["Ann|\"a", "Bob \"B\" Lee|"]
  "Ann\t\"a\" "              => ["Ann|\"a\""]
  "Ann\t\"a\r\nBob 27\"\r\n" => ["Ann|a\r\nBob 27"]
}

table Stroke | text: Str {
  letter     | "a"
  quote      | "\""
  space      | " "
  line_break | "\n"
}

// A cell of tab-separated text, which is either put in quotes or written just as it is.
data Typed { strokes: List<Stroke>, is_quoted: Bool }

fn Typed.written(self) -> Text {
  text = @strokes.map(it => it.text).join("")
  if @is_quoted { "\"{text.replace("\"", "\"\"")}\"" } else { text.replace("\n", "") }
}

// A cell that wasn't put in quotes may still look just as if it had been.
fn Typed.meant(self) -> Text {
  text = @written()
  inside = text.strip_prefix("\"")?.strip_suffix("\"") else return text.trim()
  if inside.replace("\"\"", "").has('"') {
    text.trim()
  } else {
    inside.replace("\"\"", "\"").trim()
  }
}

test "in tab-separated text, each cell keeps its text, row and line, whatever quote marks it has" (
  rows: List<(Typed, Typed)>,
) {
  ending = each("\n", "\r\n")
  var text = "Name\tOS\tNotes{ending}Ann"
  var expected: List<Row> = [Row { line: 2, cells: ["Ann", "", ""] }]
  for (system, note) in rows {
    text.add(ending)
    line = text.bytes.count(it => it == '\n') + 1
    text.add("Bob\t{system.written()}\t{note.written()}")
    expected.push(Row { line, cells: ["Bob", system.meant(), note.meant()] })
  }

  expect read_sheet(text).rows == expected
}
