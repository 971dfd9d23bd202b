import ./sheet { read_sheet }

test has_tab_in_headings {
  "\tName, in full\n1\tLee, Ann"  => true
  "Screen 27\"\tLaptop 13\""      => true
  "\"Big\tName\tScreen 27\" wide" => true
  "\"Two\nlines\"\tName"          => true
  "\"a\tb\",Name"                 => false
  "Name;\"a\"\"\tb\""             => false
  "Name,Notes\nAnn,a\tb"          => false
  "\t\nName,OS"                   => false
  ""                              => false
}

// The rows below two tab-separated headings, with bars between their cells.
fn below_headings(text: Str) -> List<Text> {
  read_sheet("\u{feff}\"Name\"\tNotes\n{text}").rows.map(it => it.cells.join("|"))
}

test below_headings {
  "\"Ann\tLee\""             => ["\"Ann|Lee\""]
  "\"\"\t\"\"\""             => ["|\"\"\""]
  "Ann\t\"a\nBob\tb\""       => ["Ann|\"a", "Bob|b\""]
  "Ann\t\"a\nBob \"B\" Lee"  => ["Ann|\"a", "Bob \"B\" Lee|"]
  "Ann\t\"a\" "              => ["Ann|\"a\""]
  "Ann\t\"a\r\nBob 27\"\r\n" => ["Ann|a\r\nBob 27"]
}

// The line that each row below the headings starts on.
fn lines_in(text: Str) -> List<Int> {
  read_tabbed_rows("Name\tNotes\n{text}")[1..].map(it => it.line)
}

test lines_in {
  "Ann\r\nBob\r\r\nCy\r"    => [2, 3, 4]
  "\nAnn\t\"a\nb\rc\"\nBob" => [2, 3, 5]
}

test "a lone carriage return is refused, with the line that it's on" {
  text = each("Ann\nBob\rCy", "Ann\nBob\r\r\r\n", "\"Ann\nLee\"\tAway\rBob")
  expect lines_in(text) fails csv.ParseError { line: 3, kind: :bare_cr }
}

test "a second byte order mark isn't part of the first heading" {
  expect read_sheet("\u{feff}\u{feff}Name\tOS\nAnn").headings == ["Name", "OS"]
}

table Stroke | text: Str {
  letter     | "a"
  quote      | "\""
  space      | " "
  line_break | "\n"
}

// A cell of tab-separated text, which is either put in quotes or written just as it is.
data Typed { strokes: List<Stroke>, is_quoted: Bool }

fn Typed.written(self) -> Text {
  text = @strokes.map(it => it.text).join("")
  if @is_quoted { "\"{text.replace("\"", "\"\"")}\"" } else { text.replace("\n", "") }
}

// A cell that wasn't put in quotes may still look just as if it had been.
fn Typed.meant(self) -> Text {
  text = @written()
  inside = text.strip_prefix("\"")?.strip_suffix("\"") else return text.trim()
  if inside.replace("\"\"", "").has('"') {
    text.trim()
  } else {
    inside.replace("\"\"", "\"").trim()
  }
}

test "in tab-separated text, each cell keeps its text, row and line, whatever quote marks it has" (
  rows: List<(Typed, Typed)>,
) {
  ending = each("\n", "\r\n")
  var text = "Name\tOS\tNotes{ending}Ann"
  var expected: List<Row> = [Row { line: 2, cells: ["Ann", "", ""] }]
  for (system, note) in rows {
    text.add(ending)
    line = text.bytes.count(it => it == '\n') + 1
    text.add("Bob\t{system.written()}\t{note.written()}")
    expected.push(Row { line, cells: ["Bob", system.meant(), note.meant()] })
  }

  expect read_sheet(text).rows == expected
}
