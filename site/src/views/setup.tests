import test_tabs { BrowserTab, css, open_tab }
import ../rules/helpers { ann_and_bob, at_every_stage }
import ../testing { enter, exported, figures, import_rows, open_board, places, suggested, verdict }

with test_tabs

fn open_setup() -> BrowserTab {
  tab = open_board(at_every_stage())
  tab.click("Setup")
  tab
}

test "the number of places can be changed, but not to nonsense" {
  tab = open_setup()
  for text in ["8", "-1", ""] { enter(tab, "Number of places", text) }
  expect places(tab) == "5 free 3 of 8 places held"
}

test "a new category's trait opens a gap with each of the others" {
  tab = open_setup()
  expect tab.texts(css(".line small"))
    == ["6 people", "2 people", "5 people", "3 people", "4 people", "4 people"]
  enter(tab, "New category", "Shell")
  enter(tab, "New trait for Shell", "fish")
  expect figures(tab) == "1 4 2 10" and tab.value("New trait for Shell") == ""
  enter(tab, "New trait for Shell", "Fish")
  expect tab.is_visible("That name is already in use.") and figures(tab) == "1 4 2 10"
}

test "a renamed trait keeps its people and its impossible pairs" {
  tab = open_setup()
  enter(tab, "Rename Linux", " ")
  expect tab.value("Rename Linux") == "Linux"
  enter(tab, "Rename Linux", "Ubuntu")
  expect tab.texts(css("#impossible button")) == ["Ubuntu + Xcode"] and figures(tab) == "1 4 2 4"
}

test "a category can take any name but another's" {
  tab = open_setup()
  enter(tab, "Rename the category Size", "editor")
  enter(tab, "Rename the category Size", "Scale")
  expect tab.is_visible("New trait for Scale")
}

test "merging two traits pools their testers" {
  tab = open_setup()
  enter(tab, "Rename Small", "Large")
  tab.click("Merge")
  expect figures(tab) == "3 0 2 2"
}

test "an impossible pair doesn't become a gap when its trait is merged into another name" {
  tab = open_setup()
  enter(tab, "New trait for OS", "GNU/Linux")
  enter(tab, "Rename Linux", "GNU/Linux")
  tab.click("Merge")
  expect tab.texts(css("#impossible button")) == ["GNU/Linux + Xcode"] and figures(tab) == "1 4 2 4"
}

test "removing a trait or a category takes its pairs with it" {
  tab = open_setup()
  tab.click("Remove Xcode")
  tab.click("Remove")
  expect figures(tab) == "1 4 2 1" and tab.is_visible("None is marked.")
  tab.click("Remove the category Size")
  tab.click("Remove")
  expect figures(tab) == "1 0 1 0"
}

test "a merge is refused if another tab has removed the trait that it was to keep" {
  tab = open_setup()
  other = open_tab("/")
  enter(tab, "Rename Small", "Large")
  other.click("Setup")
  other.click("Remove Large")
  other.click("Remove")
  tab.click("Merge")
  expect tab.texts(css(".line small")).last() == "4 people" and figures(tab) == "1 2 1 3"
  expect tab.is_visible("The board changed while you were deciding, so nothing was done.")
}

test "a merge leaves each card's stage, address, note and pin" {
  tab = open_board(ann_and_bob())
  import_rows(tab, "Name,Notes\nAnn,Found the crash\nBob,Away in May")
  for label in ["Bob", "Pin", "Close", "Setup"] { tab.click(label) }
  enter(tab, "Rename Linux", "Mac")
  tab.click("Merge")
  expect exported(tab)[1..]
    == ["Ann,ann@x.io,Waiting,Found the crash,Mac,Vim", "Bob,bob@x.io,Waiting,Away in May,Mac,Vim"]
  tab.click("Coverage")
  expect suggested(tab) == ["Bob"] and tab.texts(css("#suggested .badge")) == ["+1 pair", "Pinned"]
  expect verdict(tab).starts_with("1 invitation would fill 1 of 2 open gaps.")
}
