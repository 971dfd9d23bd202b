test separator_of {
  "Name;OS\nLee, Ann;Mac"       => ';'
  "Name|OS\nAnn|Mac"            => '|'
  "Name\nAnn"                   => ','
  "Name, in full\tOS\nLee, Ann" => '\t'
  "\t\nName\nAnn"               => '\t'
  "\t\nName,OS\nAnn,Mac"        => '\t'
  "Name\nAnn\tMac\nBob\tLinux"  => '\t'
}

// Each of these means something in CSV.
table Mark  | text: Str {
  comma     | ","
  semicolon | ";"
  tab       | "\t"
  bar       | "|"
  quote     | "\""
}

test "a sheet reads back the same with any separator, whatever is in its cells" (
  notes: List<List<Mark>>,
) {
  separator = ",;\t"[each(0..3)]
  var writer = csv.Writer.for_people(separator)
  var rows: List<List<Text>> = [["Name", "Note"], ["Ann", ""]]
  for marks in notes {
    // In tab-separated text, a tab always ends a cell.
    held = marks.filter(it => it != :tab or separator != '\t')
    rows.push(["Bob", held.map(it => "a{it.text}b").join("\n")])
  }

  for row in rows { writer.write_row(row) }
  read = read_sheet(writer.take_text())
  expect [read.headings] + read.rows.map(it => it.cells) == rows
}

type Marks = List<Mark> where it.size <= 4

fn marked(marks: [Mark]) -> Text { "a" + marks.map(it => "{it.text}b").join("") }

test "a tab between headings makes it the only separator, whatever else the cells have" (
  headings: (Marks, Marks),
  cells: List<(Marks, Marks)>,
) {
  rows = ([headings, headings] + cells).map(((one, other)) => {
    [one, other].map(marks => marked(marks.filter(it => it != :tab)))
  })

  read = read_sheet(each("", "\u{feff}", " \r\n\n") + rows.map(it => it.join("\t")).join("\n"))
  expect [read.headings] + read.rows.map(it => it.cells) == rows
}

test "a tab that's quoted in a CSV file's heading separates nothing" (one: Marks, other: Marks) {
  var writer = csv.Writer.for_people(",;|"[each(0..3)])
  var headings: List<Text> = ["Name"]
  headings.insert(each(0, 1), "{marked(one)}\t{marked(other)}")
  for _ in 0..2 { writer.write_row(headings) }
  expect read_sheet(each("", "\u{feff}") + writer.take_text()).headings == headings
}
