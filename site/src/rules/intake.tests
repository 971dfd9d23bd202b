import ./export { write_sheet }
import ./helpers { board_of, category_id, import_text, names_of, pair_of }
import ./intake/report { Mention, Switch }
import ./intake/rows { too_many_traits }
import ./roster { Stage }
import ./sample { clear_sample, sample_board }
import ./sheet { SheetError, read_sheet }

fn rows_of(board: Board) -> List<Text> {
  if board.roster.volunteers.is_empty() { return [] }
  read_sheet(write_sheet(board)).rows.map(it => it.cells.join(","))
}

fn refusal(text: Str) -> Text {
  var board = board_of([])
  _ = import_text(edit board, text) catch error { return error.message }
  "accepted"
}

test "a sign-up form's answers join the traits that are already there" {
  var board = board_of([])
  report = import_text(
    edit board,
    "Timestamp\tFull name\tos\tShell\n9:00\t Ann \tLINUX\tfish\n9:01\tBob\tBSD\n",
  )
  expect report == Report { added: 2 }
  expect rows_of(board) == ["Ann,,Waiting,,Linux,,,fish", "Bob,,Waiting,,BSD,,,"]
}

test "a file updates known people's traits and records refusals, but undoes none" {
  var board =
    board_of([("Ann", :declined, "Mac Vim"), ("Bob", :waiting, "Mac"), ("Cy", :active, "Mac")])
  text = "Name,Email,Status,OS\nAnnie,ANN@example.com,waiting,Linux\nbob,,declined,\nCy,,declined,"
  expect import_text(edit board, text) == Report {
    known: 3,
    moves: [Refusal { line: 3, name: "Bob", stage: :waiting }],
    unheeded: [Refusal { line: 4, name: "Cy", stage: :active }],
  }

  expect rows_of(board) == [
    "Ann,ann@example.com,Declined,,Linux,Vim,",
    "Bob,bob@example.com,Declined,,Mac,,",
    "Cy,cy@example.com,Active,,Mac,,",
  ]
}

test "the report names the card that moves, whatever the row calls its owner" {
  var board = board_of([("Robert", :invited, "Mac")])
  expect import_text(edit board, "Name,Email,Stage\nBob,robert@example.com,declined").moves
    == [Refusal { line: 2, name: "Robert", stage: :invited }]
}

test "someone who signed up twice gets one card, and a namesake gets their own" {
  var board = Board()
  expect import_text(edit board, "Name,Email\nAnn,a@x.org\nAnn,b@x.org\nAnn B,b@x.org")
    == Report { added: 2, known: 1 }
}

test "a row that could be either of two namesakes changes neither, and is reported" {
  var board = board_of([])
  _ = import_text(edit board, "Name,Email,Stage,OS\nAnn,a@x.org,active,Mac\nAnn,b@x.org,,Linux")
  before = copy board
  expect import_text(edit board, "Name,Stage,OS\nAnn,declined,Linux").left_out
    == [LeftOut { line: 2, problem: :in_doubt(:several, "Ann") }]
  expect board == before
}

test "a namesake's address can't bring back someone who declined without giving one" {
  var board = board_of([])
  _ = import_text(edit board, "Name,Stage\nAnn,declined")
  report = import_text(edit board, "Name,Email\nAnn,namesake@x.org\nAnn,ann@x.org")
  expect rows_of(board) == ["Ann,,Declined,,,,"]
  expect report.left_out
    == [2, 3].map(line => LeftOut { line, problem: :in_doubt(:refusal, "Ann") })
}

test "the order of namesakes' rows can decide who gets a refusal" {
  var between = Board(), last = Board()
  _ = import_text(edit between, "Name,Email,Stage\nSam,a@x.io,\nSam,,declined\nSam,b@x.io,")
  expect rows_of(between) == ["Sam,a@x.io,Declined,", "Sam,b@x.io,Waiting,"]
  report = import_text(edit last, "Name,Email,Stage\nSam,a@x.io,\nSam,b@x.io,\nSam,,declined")
  expect rows_of(last) == ["Sam,a@x.io,Waiting,", "Sam,b@x.io,Waiting,"]
  expect report.left_out == [LeftOut { line: 4, problem: :in_doubt(:several, "Sam") }]
}

test "rows that share an address become one card, with the first name and the last traits" {
  var board = Board()
  _ = import_text(edit board, "Name,Email,OS\nAnn,qa@x.io,Mac\nBob,qa@x.io,Linux")
  expect rows_of(board) == ["Ann,qa@x.io,Waiting,,Linux"]
}

test "a doubtful row is left out and named" {
  var board = Board()
  expect import_text(
    edit board,
    "Name,Email,Stage\n,a@x.org,\n\nBob,bob,\nCy,,opted out\n,,\nDi,,quiet",
  ).left_out
    == [
      LeftOut { line: 2, problem: :no_name },
      LeftOut { line: 4, problem: :bad_address("bob") },
      LeftOut { line: 5, problem: :unknown_stage("opted out") },
    ]
  expect rows_of(board) == ["Di,,Gone quiet,"]
}

test "a row with no name is reported under its card's name, and as nameless if it has no card" {
  var board = board_of([("Ann", :active, "Mac"), ("Bob", :waiting, "Mac")])
  text = """
    Name,Email,Stage,Notes
    ,ann@example.com,declined,
    ,bob@example.com,,declined
    ,bob@example.com,opted out,
    ,zoe@x.org,opted out,
    ,zoe,,
    """
  expect import_text(edit board, text) == Report {
    known: 2,
    unheeded: [Refusal { line: 2, name: "Ann", stage: :active }],
    mentions: [Mention { line: 3, name: "Bob", columns: [3] }],
    left_out: [
      LeftOut { line: 4, problem: :unknown_stage("opted out") },
      LeftOut { line: 5, problem: :no_name },
      LeftOut { line: 6, problem: :no_name },
    ],
  }
}

test "an address with a letter that isn't ASCII is refused" {
  var board = Board()
  address = each("zoë@x.org", "zoe@bücher.org")
  expect import_text(edit board, "Name,Email\nZoë,{address}")
    == Report { left_out: [LeftOut { line: 2, problem: :bad_address(address) }] }
}

test "a file that can't be used is refused with the reason" {
  expect refusal(each("", "Name")) == "It needs a row of headings, and then a row for each person."
  expect refusal("Who\nAnn") == "Choose the column that has the names."
  expect refusal("Name,Size\nAnn,Small\nLee, Bob,Small")
    == "Line 3 has more cells than there are headings."
  expect refusal("Name\n\"Ann").starts_with("That couldn't be read as CSV")
  expect refusal("Name\n" + "Ann\n".repeat(2001)) == "It can have up to 2,000 people."
  many = List.filled_by(75, n => "Person {n},Editor {n}").join("\n")
  expect refusal("Name,Editor\n{many}").starts_with("That makes more than 80 traits.")
}

// With so few values, generated rows are often about the same person.
type Pick = blank | first | second
type Ticks = blank | first | second | both
data Entry { name: Pick, address: Pick, stage: Stage, system: Ticks, editor: Pick }

fn Entry.line(self) -> Text {
  name = ["", "Ann", "Bob"][Int(@name)]
  address = ["", "a@x.org", "b@x.org"][Int(@address)]
  system = ["", "Mac", "Linux", "Mac; Linux"][Int(@system)]
  editor = ["", "Vim", "Xcode"][Int(@editor)]
  "{name},{address},{@stage.label},,{system},{editor},"
}

// The rules for an import, as README.md gives them.
fn plainly_enter(edit cards: List<Entry>, row: Entry) {
  by_address = cards.find_where(it => row.address != :blank and it.address == row.address)
  by_name = List.filled_by(cards.size, at => at).filter(at => {
    cards[at].name == row.name and (cards[at].address == :blank or row.address == :blank)
  })

  may_be_refusal = row.address != :blank and by_name.any(at => cards[at].stage == :declined)
  if by_address is none and (row.name == :blank or by_name.size > 1 or may_be_refusal) { return }
  at = (by_address else by_name.first()) else {
    cards.push(row)
    return
  }

  edit card = cards[at]
  if card.address == :blank { card.address = row.address }
  if row.system != :blank { card.system = row.system }
  if row.editor != :blank { card.editor = row.editor }
  if row.stage == :declined and card.stage != :active { card.stage = :declined }
}

test "a run of imports leaves the cards that a plain list would" (files: List<List<Entry>>) {
  var board = board_of([]), cards = List<Entry>()
  if files.any(rows => rows.any(it => it.system == :both)) {
    board.allow_several(category_id(board, "OS"))
  }

  for rows in files {
    if rows.is_empty() { continue }
    lines = rows.map(it => it.line()).join("\n")
    _ = import_text(edit board, "Name,Email,Stage,Note,OS,Editor,Size\n{lines}")
    for row in rows { plainly_enter(edit cards, row) }
    expect rows_of(board) == cards.map(it => it.line())
  }
}

fn import_as(edit board: Board, text: Str, purposes: [Purpose]) -> Report {
  take_in(edit board, read_sheet(text), purposes, Clock.now())
}

test "a row's answers replace a person's, and a row with none leaves them" {
  var board = board_of([("Ann", :active, "Mac Vim"), ("Bob", :active, "Mac")])
  board.allow_several(category_id(board, "OS"))
  text = "Name,OS\nAnn,\"linux, BSD\"\nBob,\" ; ,\""
  purposes = [Purpose.person, each(Purpose.category, Purpose.several)]
  expect import_as(edit board, text, purposes) == Report { known: 2 }
  expect rows_of(board)
    == ["Ann,ann@example.com,Active,,Linux; BSD,Vim,", "Bob,bob@example.com,Active,,Mac,,"]
}

test "two columns add up if either is for several answers, and new categories keep their order" {
  var board = Board()
  (first, second) = each((Purpose.category, Purpose.several), (Purpose.several, Purpose.category))
  text = "Name,Size,OS,os,Shell\nAnn,Small;ish,Mac;BSD,Linux;mac,"
  expect import_as(edit board, text, [:person, :category, first, second, :several]).switches
    == [Switch { category: "OS", compounds: [] }]
  expect rows_of(board) == ["Ann,,Waiting,,Small;ish,Mac; BSD; Linux"]
}

test "a split or a cell that would pass eighty traits refuses the file" {
  var board = board_of([])
  many = List.filled_by(75, n => "BSD {n}").join(";")
  is_split = each(true, false)
  if is_split { _ = board.add_trait(category_id(board, "OS"), many) }
  text = "Name,OS\nAnn,{if is_split { "Mac" } else { many }}"
  expect import_as(edit board, text, [:person, :several]) fails SheetError {
    message: too_many_traits,
  }
}

test "someone who signed up twice only loses a strike if the whole file takes its trait" {
  var board = board_of([("Ann", :active, "Mac Vim Small")])
  board.allow_several(category_id(board, "OS"))
  for names in ["Mac Vim", "Vim Small"] { board.set_struck(1, pair_of(board, names), true) }
  _ = import_text(edit board, "Name,OS,Size\nAnn,Linux,Large\nAnn,Mac;Linux,")
  expect names_of(board, board.roster.volunteers[0].struck) == ["Mac + Vim"]
}

test "an import keeps the pins, and clearing the sample only takes the made-up people's" {
  var board = sample_board(Clock.now())
  _ = import_text(edit board, "Name\nAnn\nBob")
  for id in [242, 240, 241] { board.set_pinned(id, true) }
  clear_sample(edit board)
  expect board.pins == [242, 241]
  _ = import_text(edit board, "Name,Stage,Editor\nAnn,active,Zed\nBob,declined,")
  expect board.pins == [242, 241]
}
