import test_tabs { css, open_tab }
import ./rules/board { Board }
import ./testing { open_board, places, small_beta }

with test_tabs

test "a first visit shows the sample" {
  expect places(open_tab("/")) == "6 free 24 of 30 places held"
}

test "shortcuts undo, change the screen and open the help, but leave typing alone" {
  tab = open_board(small_beta())
  tab.click("Invite all 2")
  tab.press("ctrl+z")
  expect places(tab) == "2 free 3 of 5 places held"
  tab.press("g")
  tab.press("b")
  tab.press_in("Search the cards", "n")
  expect tab.count(css("dialog")) == 0
  tab.press_in("Board", "?")
  expect tab.texts(css("dialog h2")) == ["How it works"]
}

test "every screen has something to say about a board with nothing on it" {
  tab = open_board(Board())
  for (screen, words) in [
    ("Coverage", "The map needs two categories that have traits."),
    ("Board", "Nobody is waiting."),
    ("Gaps", "There are no gaps."),
    ("People", "Nobody is on the board yet."),
    ("Setup", "None is marked."),
  ] {
    tab.click(screen)
    expect tab.is_visible(words)
  }
}

test "every screen fits a phone" {
  set_time_limit(120s)
  tab = open_tab("/")
  tab.resize(375, 800)
  for screen in Screen.all {
    tab.click(screen.label)
    expect not tab.overflows_horizontally(css("html"))
  }
}

test "random use never breaks the page" {
  set_time_limit(120s)
  tab = open_board(small_beta())
  tab.click(each("Coverage", "Board", "Gaps", "People", "Setup"))
  tab.run_random_steps(40)
}
