import test_tabs { css, role }
import ../rules/helpers { board_of, pair_of }
import ../testing { figures, open_board, places, small_beta, square, squares, suggested }

with test_tabs

test "a sole tester is marked, with the pairs at stake and their best backup" {
  tab = open_board(small_beta())
  expect tab.texts(css("#hard-to-lose .name")) == ["Ann", "Bob"]
  expect tab.texts(css("#hard-to-lose .badge"))
    == ["Only tester of 2 pairs", "Only tester of 2 pairs"]
  tab.hover("Bob")
  expect squares(tab, "lit") == ["Mac + Large", "Vim + Large"]
  tab.click("Bob")
  expect tab.texts(css(".facts dd"))[..3] == ["Mac", "Vim", "Large"]
  expect tab.texts(css("#impact .chips button")) == ["Mac + Large", "Vim + Large"]
  expect tab.texts(css("#backup")) == ["The best backup is Cy (invited), who has 1 of these."]
}

test "going quiet opens just the pairs that were marked, and frees a place" {
  tab = open_board(small_beta())
  tab.click("Ann")
  tab.click("Gone quiet")
  tab.click("Close")
  expect figures(tab) == "0 3 2 6" and places(tab) == "3 free 2 of 5 places held"
  expect tab.texts(css("#hard-to-lose .badge")) == ["Only tester of 3 pairs"]
}

test "an invited person's gaps are only confirmed once they're active" {
  tab = open_board(small_beta())
  tab.click(square("Linux + Vim"))
  tab.click("Cy")
  expect tab.texts(css("#impact .chips button")) == ["Linux + Vim", "Linux + Large"]
  tab.click(role(:button, "Active"))
  tab.click("Close")
  expect figures(tab) == "2 5 0 4"
}

test "someone who declines isn't suggested, and can't be invited by hand" {
  tab = open_board(small_beta())
  tab.click("Flo")
  tab.click("Declined")
  expect tab.is_disabled("Invited") and tab.is_disabled("Active") and tab.is_enabled("Waiting")
  tab.reload()
  expect suggested(tab) == ["Ed"]
}

test "testers who back each other up aren't marked" {
  tab = open_board(board_of([("Ann", :active, "Mac Vim"), ("Bob", :active, "Mac Vim")]))
  expect tab.is_visible("No pair rests on one person.")
}

test "a setup that's marked impossible is pointed out" {
  var board = small_beta()
  board.set_impossible(pair_of(board, "Mac Small"), true)
  tab = open_board(board)
  tab.click("Ann")
  expect tab.texts(css("#conflicts button")) == ["Mac + Small"]
  expect tab.texts(css("#impact .chips button")) == ["Vim + Small"]
}
