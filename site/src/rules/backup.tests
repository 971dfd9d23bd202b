import ./roster { Profile, Stage }
import ./sample { sample_board }

// Each card is Ann's, with this address.
fn anns(cards: [(Str, Stage)]) -> Board {
  var board = Board()
  for (email, stage) in cards {
    board.add_volunteer(Profile { name: "Ann", email }, stage, Clock.now())
  }

  board
}

fn is_forgotten(address: Str, backup: [(Str, Stage)]) -> Bool {
  not forgotten_refusals(anns([(address, :declined)]), anns(backup)).is_empty()
}

test is_forgotten {
  "a@x.org", []                                        => true
  "a@x.org", [("A@x.org", :declined)]                  => false
  "a@x.org", [("a@x.org", :active)]                    => true
  "a@x.org", [("b@x.org", :declined)]                  => true
  "a@x.org", [("", :declined)]                         => false
  "a@x.org", [("", :declined), ("a@x.org", :waiting)]  => true
  "a@x.org", [("", :waiting), ("a@x.org", :declined)]  => false
  "", [("a@x.org", :declined)]                         => false
  "", [("a@x.org", :declined), ("b@x.org", :waiting)]  => true
  "", [("a@x.org", :declined), ("b@x.org", :declined)] => false
}

test "a real person's refusal counts on the sample, though the made-up ones don't" {
  var board = sample_board(Clock.now())
  board.add_volunteer(Profile { name: "Ivy" }, :declined, Clock.now())
  expect forgotten_refusals(board, Board()).map(it => it.profile.name) == ["Ivy"]
}
