import ./helpers { board_of }

test "the best backup has the most of a tester's pairs, and hasn't declined or gone quiet" {
  board = board_of([
    ("Ann", :active, "Mac Vim Small"),
    ("Bob", :declined, "Mac Vim Small"),
    ("Cy", :quiet, "Mac Vim Small"),
    ("Di", :invited, "Mac Vim Large"),
    ("Ed", :waiting, "Mac Vim Small"),
  ])
  people = board.roster.volunteers
  expect best_backup(board, sole_pairs(board, people[0])) == (people[4], 3)
  expect best_backup(board, []) is none
}
