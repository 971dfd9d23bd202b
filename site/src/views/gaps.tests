import test_tabs
import ../rules/helpers { at_every_stage }
import ../testing { column, open_board }

with test_tabs

test "every gap is listed with its outlook, until it's marked impossible" {
  var board = at_every_stage()
  board.set_places(4)
  tab = open_board(board)
  tab.click("Gaps")
  expect tab.is_visible("6 pairs have no active tester")
  expect column(tab, 1)
    == "Mac + Xcode|Linux + Vim|Linux + Small|Xcode + Small|Linux + Large|Xcode + Large"
  expect column(tab, 2) == "Open gap|Invited only|Open gap|Open gap|Invited only|Open gap"
  expect column(tab, 3) == "1|1|1|1|0|0"
  expect column(tab, 4)
    == "Flo is suggested|Waiting to hear from Cy|Someone on the list could fill it|"
      + "Flo is suggested|Waiting to hear from Cy|Nobody on the list has it"
  tab.click("Mark Mac + Xcode impossible")
  expect column(tab, 1) == "Linux + Vim|Linux + Small|Xcode + Small|Linux + Large|Xcode + Large"
}
