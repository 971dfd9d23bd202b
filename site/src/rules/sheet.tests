import csv

// Each of these means something in CSV.
table Mark  | text: Str {
  comma     | ","
  semicolon | ";"
  tab       | "\t"
  bar       | "|"
  quote     | "\""
}

test "a sheet reads back the same with any separator, whatever is in its cells" (
  notes: List<List<Mark>>,
) {
  separator = ",;\t"[each(0..3)]
  var writer = csv.Writer.for_people(separator)
  var rows: List<List<Text>> = [["Name", "Note"], ["Ann", ""]]
  for marks in notes {
    // In tab-separated text, a tab always ends a cell.
    held = marks.filter(it => it != :tab or separator != '\t')
    rows.push(["Bob", held.map(it => "a{it.text}b").join("\n")])
  }

  for row in rows { writer.write_row(row) }
  read = read_sheet(writer.take_text())
  expect [read.headings] + read.rows.map(it => it.cells) == rows
}

type Marks = List<Mark> where it.size <= 4

fn marked(marks: [Mark]) -> Text { "a" + marks.map(it => "{it.text}b").join("") }

test "a tab between headings makes it the only separator, whatever else the cells have" (
  headings: (Marks, Marks),
  cells: List<(Marks, Marks)>,
) {
  rows = ([headings, headings] + cells).map(((one, other)) => {
    [one, other].map(marks => marked(marks.filter(it => it != :tab)))
  })

  read = read_sheet(each("", "\u{feff}", " \r\n\n") + rows.map(it => it.join("\t")).join("\n"))
  expect [read.headings] + read.rows.map(it => it.cells) == rows
}

test "a tab that's quoted in a CSV file's heading separates nothing" (one: Marks, other: Marks) {
  var writer = csv.Writer.for_people(",;|"[each(0..3)])
  var headings: List<Text> = ["Name"]
  headings.insert(each(0, 1), "{marked(one)}\t{marked(other)}")
  for _ in 0..2 { writer.write_row(headings) }
  expect read_sheet(each("", "\u{feff}") + writer.take_text()).headings == headings
}

// Guesses the use of a column whose cells are separated by bars. The board has OS, with the trait
// "Mac, Linux" that used to be "Mac; Linux", and Editor, which allows several answers.
fn guess(heading: Str, cells: Str) -> Purpose {
  var catalog = Catalog()
  catalog.rename_trait(catalog.add_trait(catalog.add_category("OS"), "Mac; Linux"), "Mac, Linux")
  _ = catalog.add_category("Editor", allows_several: true)
  rows = cells.split('|').list().map(cell => Row { line: 0, cells: [cell] })
  Sheet { headings: [heading], rows }.guess_purposes(catalog)[0]
}

test guess {
  "Shell", "sh, zsh|SH|zsh;zsh"                        => :several
  "Shell", "sh, zsh, fish|sh|fish"                     => :several
  "Shell", "sh, zsh|sh|zsh, fish"                      => :category
  "Shell", "sh, sh|sh"                                 => :category
  "Shell", "a|b|a, b|c, d, e, f, g, h, i, j, k, l|A;B" => :several
  "Shell", "a|b|a, b|c, d, e, f, g, h, i, j, k, l, m"  => :ignored
  "Shell", "a|b|c|d|a,b|a,c|a,d|b,c|b,d|c,d|a,b,c|a,b,d|b,c,d" => :several
  "Date", "a|b|a, b"                                   => :ignored
  "Beta", "waiting|declined|waiting, declined"         => :stage
  "OS", "Mac|Linux|mac, linux|Mac; Linux"              => :category
  "OS", "Mac|Linux|Linux, Mac"                         => :several
  "OS", "a|b|a, b|c, d, e, f, g, h, i, j, k, l, m"     => :several
  "Editor", "Vim"                                      => :several
}
