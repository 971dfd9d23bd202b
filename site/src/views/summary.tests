import test_tabs { css }
import ../rules/board { Board }
import ../rules/helpers { at_every_stage }
import ../testing { open_board, places }

with test_tabs

test "only active testers are confirmed, and invited ones have a figure of their own" {
  tab = open_board(at_every_stage())
  expect tab.texts(css("#confirmed .headline"))
    == ["45% confirmed 5 of 11 pairs with an active tester"]
  expect tab.texts(css("#confirmed li"))
    == ["Two or more testers 1", "One tester 4", "Invited only 2", "Open gap 4"]
  expect tab.attribute(css("#confirmed .meter .is-invited"), "style") == "flex-grow: 2;"
  expect places(tab) == "2 free 3 of 5 places held"
  expect tab.texts(css("#places li")) == ["Active 2", "Invited 1"]
  expect ["span", ".is-covered", ".is-invited"].map(it => tab.count(css(".seats {it}")))
    == [5, 2, 1]
}

test "an overfull board says so" {
  var board = at_every_stage()
  board.set_places(1)
  tab = open_board(board)
  expect places(tab) == "2 too many 3 of 1 place held"
  expect tab.count(css(".seats .over")) == 2
}

test "an empty board has no percentage" {
  expect open_board(Board()).texts(css("#confirmed .headline")) == ["No pairs to test yet"]
}
