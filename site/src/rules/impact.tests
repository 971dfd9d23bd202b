import ./helpers { add_person, board_of, names_of, pair_of }

test "the best backup has the most of a tester's pairs, and hasn't declined or gone quiet" {
  board = board_of([
    ("Ann", :active, "Mac Vim Small"),
    ("Bob", :declined, "Mac Vim Small"),
    ("Cy", :quiet, "Mac Vim Small"),
    ("Di", :invited, "Mac Vim Large"),
    ("Ed", :waiting, "Mac Vim Small"),
  ])
  people = board.roster.volunteers
  expect best_backup(board, sole_pairs(board, people[0])) == (people[4], 3)
  expect best_backup(board, []) is none
}

test "each person is listed with the pairs that only they test, or the gaps that they'd fill" {
  board = board_of([
    ("Ann", :active, "Mac Vim Small"),
    ("Bob", :active, "Mac Vim"),
    ("Cy", :invited, "Mac Vim Large"),
    ("Di", :waiting, "Mac Xcode Large"),
    ("Ed", :quiet, "Linux Vim Small"),
    ("Flo", :declined, "Linux Xcode Large"),
  ])
  expect impacts(board).values().map(pairs => names_of(board, pairs).join(", ")) == [
    "Mac + Small, Vim + Small",
    "",
    "Mac + Large, Vim + Large",
    "Mac + Xcode, Xcode + Large",
    "Linux + Vim, Linux + Small",
    "",
  ]
}

fn flagged(setup: Str, marks: [Str]) -> List<Text> {
  var board = board_of([])
  for category in copy board.catalog.categories { board.allow_several(category.id) }
  for mark in marks { board.set_impossible(pair_of(board, mark), true) }
  add_person(edit board, "Ann", :active, setup)
  names_of(board, conflicts(board, board.roster.volunteers[0]))
}

test flagged {
  "Linux Xcode", ["Linux Xcode"]                      => ["Linux + Xcode"]
  "Mac Linux Xcode", ["Linux Xcode"]                  => ["Linux + Xcode"]
  "Linux Vim Xcode", ["Linux Xcode"]                  => ["Linux + Xcode"]
  "Mac Linux Xcode Small", ["Linux Xcode"]            => ["Linux + Xcode"]
  "Mac Linux Vim Xcode", ["Linux Xcode"]              => []
  "Mac Linux Vim Xcode", ["Linux Xcode", "Mac Vim"]   => []
  "Mac Linux Vim Xcode", ["Linux Xcode", "Mac Xcode"] => ["Linux + Xcode", "Mac + Xcode"]
}
