import ./helpers { board_of, names_of, pair_of }

fn mixed_board() -> Board {
  board_of([
    ("Ann", :active, "Mac Vim Small"),
    ("Bob", :active, "Mac Vim Large"),
    ("Cy", :invited, "Linux Vim Large"),
    ("Di", :waiting, "Mac Xcode Small"),
    ("Ed", :quiet, "Mac Xcode Large"),
    ("Flo", :declined, "Linux Vim Small"),
  ])
}

fn pairs_that_are(board: Board, status: Status) -> List<Text> {
  names_of(board, tally(board).filter(it => it.status() == status).map(it => it.pair))
}

test "only active testers confirm a pair, and invited ones are kept apart" {
  board = mixed_board()
  expect pairs_that_are(board, :covered) == ["Mac + Vim"]
  expect pairs_that_are(board, :fragile)
    == ["Mac + Small", "Mac + Large", "Vim + Small", "Vim + Large"]
  expect pairs_that_are(board, :invited) == ["Linux + Vim", "Linux + Large"]
  expect pairs_that_are(board, :open)
    == ["Mac + Xcode", "Linux + Xcode", "Linux + Small", "Xcode + Small", "Xcode + Large"]
  expect names_of(board, open_gaps(board)) == pairs_that_are(board, :open)
}

test "an invited backup doesn't stop someone from being the only tester" {
  board = mixed_board()
  people = board.roster.volunteers
  expect names_of(board, sole_pairs(board, people[1])) == ["Mac + Large", "Vim + Large"]
  expect sole_pairs(board, people[2]) == []
}

test "an impossible pair counts for nothing, even if someone says that they have it" {
  var board = board_of([("Ann", :active, "Linux Xcode")])
  board.set_impossible(pair_of(board, "Linux Xcode"), true)
  expect tally(board).size == 11 and open_gaps(board).size == 11
  expect sole_pairs(board, board.roster.volunteers[0]) == []
}
