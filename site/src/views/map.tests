import test_tabs { css }
import ../rules/helpers { at_every_stage }
import ../testing { open_board, square, squares }

with test_tabs

test "each square is under its own traits, with its count of active testers" {
  tab = open_board(at_every_stage())
  expect tab.texts(css(".map [scope=col]")) == ["Mac", "Linux", "Vim", "Xcode"]
  expect tab.texts(css(".map [scope=row]")) == ["Vim", "Xcode", "Small", "Large"]
  expect tab.texts(css(".map button")).join(",") == "2,,,,1,,1,,1,,1,"
  last_row = ".map tbody:last-child tr:last-child"
  expect [1, 2, 3, 4].map(n => tab.name_of(css("{last_row} td:nth-of-type({n}) button"))) == [
    "Mac + Large: 1 active, 0 invited, 0 waiting",
    "Linux + Large: 0 active, 1 invited, 0 waiting",
    "Vim + Large: 1 active, 1 invited, 0 waiting",
    "Xcode + Large: 0 active, 0 invited, 0 waiting",
  ]
  expect tab.name_of(square("Vim + Small")) == "Vim + Small: 1 active, 0 invited, 2 waiting"
}

test "each square has the color of its status, and an impossible one isn't a gap" {
  tab = open_board(at_every_stage())
  expect squares(tab, "is-covered") == ["Mac + Vim"]
  expect squares(tab, "is-fragile") == ["Mac + Small", "Mac + Large", "Vim + Small", "Vim + Large"]
  expect squares(tab, "is-invited") == ["Linux + Vim", "Linux + Large"]
  expect squares(tab, "is-open")
    == ["Mac + Xcode", "Linux + Small", "Xcode + Small", "Xcode + Large"]
  expect squares(tab, "is-impossible") == ["Linux + Xcode"]
}

test "the arrow keys move between squares, and stop at the edge" {
  tab = open_board(at_every_stage())
  tab.focus(square("Mac + Vim"))
  for key in ["up", "left", "right", "right", "down", "down", "right"] { tab.press(key) }
  expect tab.is_focused(square("Vim + Small"))
  expect tab.is_focused(css(`.map [tabindex="0"]`))
}
