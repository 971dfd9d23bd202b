import test_tabs { css }
import ../rules/helpers { board_of }
import ../testing { open_board }

test "the three with the most at stake come first, and the rest can be shown" with test_tabs {
  tab = open_board(board_of([
    ("Ann", :active, "Mac Vim"),
    ("Bob", :active, "Mac Xcode Large"),
    ("Cy", :active, "Linux Vim Large"),
    ("Di", :active, "Linux Xcode Small"),
    ("Ed", :active, "Mac Xcode"),
  ]))
  expect tab.texts(css("#hard-to-lose .name")) == ["Cy", "Di", "Bob"]
  tab.click("Show all 4")
  expect tab.texts(css("#hard-to-lose .name")) == ["Cy", "Di", "Bob", "Ann"]
}
