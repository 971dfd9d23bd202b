import test_tabs { css, open_tab }
import ../rules/helpers { at_every_stage }
import ../testing { figures, open_board, places, square, squares, suggested }

with test_tabs

test "a square lists the people who have its pair, with the most useful first" {
  tab = open_board(at_every_stage())
  tab.click(square("Mac + Small"))
  expect tab.texts(css("#pair-status")) == ["One tester It would go untested if that person left."]
  expect tab.texts(css("dialog h3")) == ["Active (1)", "Waiting (2)"]
  expect tab.texts(css("dialog .name")) == ["Ann", "Flo", "Di"]
  expect tab.texts(css("dialog .people .badge")) == ["Only tester of 2 pairs", "Would fill 2 gaps"]
}

test "only those who are waiting can be invited from a square" {
  tab = open_board(at_every_stage())
  tab.click(square("Mac + Xcode"))
  expect tab.texts(css("dialog .name")) == ["Flo", "Gus", "Hal"]
  tab.click(css("dialog button", text: "Invite"))
  expect tab.texts(css("dialog h3")) == ["Invited (1)", "Gone quiet (1)", "Declined (1)"]
}

test "an invitation by hand can overfill the board, with a warning" {
  var board = at_every_stage()
  board.set_places(3)
  tab = open_board(board)
  tab.click(square("Mac + Xcode"))
  tab.click("Invite Flo")
  expect tab.has_text(css(".toast"), "Moved Flo to Invited, though no place was free.")
  tab.press("escape")
  expect places(tab) == "1 too many 4 of 3 places held"
}

test "a gap that's marked impossible leaves the figures and the suggestions, and can come back" {
  tab = open_board(at_every_stage())
  tab.click(square("Linux + Small"))
  tab.click("This combination is impossible")
  tab.click("Close")
  expect squares(tab, "is-impossible") == ["Linux + Xcode", "Linux + Small"]
  expect figures(tab) == "1 4 2 3" and suggested(tab) == ["Flo"]
  tab.click(square("Linux + Small"))
  tab.click("This combination is impossible")
  tab.click("Close")
  expect figures(tab) == "1 4 2 4" and suggested(tab) == ["Flo", "Ed"]
}

test "a pair whose trait another tab removes isn't shown as impossible" {
  tab = open_board(at_every_stage())
  other = open_tab("/")
  tab.click(square("Mac + Small"))
  other.click("Setup")
  other.click("Remove Small")
  other.click("Remove")
  expect tab.count(css("dialog")) == 0
}
