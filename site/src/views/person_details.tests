import test_tabs { BrowserTab, css, open_tab, role }
import ../rules/helpers { ann_and_bob, at_every_stage, board_of, pair_of }
import ../testing {
  figures, import_rows, open_board, open_with_several, open_with_strike, places, restore_elsewhere,
  square, squares, suggested, verdict,
}

with test_tabs

test "a sole tester is marked, with the pairs at stake and their best backup" {
  tab = open_board(at_every_stage())
  expect tab.texts(css("#hard-to-lose .name")) == ["Ann", "Bob"]
  expect tab.texts(css("#hard-to-lose .badge"))
    == ["Only tester of 2 pairs", "Only tester of 2 pairs"]
  tab.hover("Bob")
  expect squares(tab, "lit") == ["Mac + Large", "Vim + Large"]
  tab.click("Bob")
  expect tab.texts(css(".facts dd"))[..3] == ["Mac", "Vim", "Large"]
  expect tab.texts(css("#impact .chips button")) == ["Mac + Large", "Vim + Large"]
  expect tab.texts(css("#backup")) == ["The best backup is Cy (invited), who has 1 of these."]
}

test "a tester has no backup until someone who's waiting has one of their pairs" {
  tab = open_board(ann_and_bob())
  for label in ["Ann", role(:button, "Active")] { tab.click(label) }
  expect tab.texts(css("#backup")) == ["Nobody who's waiting or invited could take over."]
  for label in ["Close", "Bob", "Gone quiet", "Close"] { tab.click(label) }
  import_rows(tab, "Name,OS,Editor\nCy,Mac,Vim")
  expect verdict(tab) == "Nobody on the waiting list would fill an open gap."
  tab.click("Ann")
  expect tab.texts(css("#backup")) == ["The best backup is Cy (waiting), who has 1 of these."]
}

test "going quiet opens just the pairs that were marked, and frees a place" {
  tab = open_board(at_every_stage())
  tab.click("Ann")
  tab.click("Gone quiet")
  tab.click("Close")
  expect figures(tab) == "0 3 2 6" and places(tab) == "3 free 2 of 5 places held"
  expect tab.texts(css("#hard-to-lose .badge")) == ["Only tester of 3 pairs"]
}

test "an invited person's gaps are only confirmed once they're active" {
  tab = open_board(at_every_stage())
  tab.click(square("Linux + Vim"))
  tab.click("Cy")
  expect tab.texts(css("#impact .chips button")) == ["Linux + Vim", "Linux + Large"]
  tab.click(role(:button, "Active"))
  tab.click("Close")
  expect figures(tab) == "2 5 0 4"
}

test "someone who declines isn't suggested, and can't be invited by hand" {
  tab = open_board(at_every_stage())
  tab.click("Flo")
  tab.click("Declined")
  expect tab.is_disabled("Invited") and tab.is_disabled("Active") and tab.is_enabled("Waiting")
  tab.reload()
  expect suggested(tab) == ["Ed"]
}

test "testers who back each other up aren't marked" {
  tab = open_board(board_of([("Ann", :active, "Mac Vim"), ("Bob", :active, "Mac Vim")]))
  expect tab.is_visible("No pair rests on one person.")
}

test "a setup that's marked impossible is pointed out" {
  var board = at_every_stage()
  board.set_impossible(pair_of(board, "Mac Small"), true)
  tab = open_board(board)
  tab.click("Ann")
  expect tab.texts(css("#conflicts button")) == ["Mac + Small"]
  expect tab.texts(css("#impact .chips button")) == ["Vim + Small"]
}

test "after an import, a person's gaps and pairs are in Setup's order" {
  tab = open_tab("/")
  import_rows(tab, """
    Name,OS,Editor,Size
    Ann,Mac,Vim,Small
    Bob,Linux,Zed,Small
    Cy,"Mac, Linux","Vim, Zed",Small
    """)
  tab.click("Cy")
  for list in ["#impact", "#pairs"] {
    expect tab.texts(css("{list} .chips button")) == [
      "Mac + Vim", "Mac + Zed", "Mac + Small", "Linux + Vim", "Linux + Zed", "Linux + Small",
      "Vim + Small", "Zed + Small",
    ]
  }
}

test "so are their impossible pairs, whichever was marked first" {
  var board = at_every_stage()
  for names in ["Vim Small", "Mac Small", "Mac Vim"] {
    board.set_impossible(pair_of(board, names), true)
  }

  tab = open_board(board)
  tab.click("Board")
  tab.click("Ann")
  expect tab.texts(css("#conflicts button")) == ["Mac + Vim", "Mac + Small", "Vim + Small"]
}

fn struck(tab: BrowserTab) -> List<Text> { tab.texts(css("#pairs .struck")) }

test "a struck pair counts nowhere, after a reload or in another browser too" {
  var tab = open_with_strike()
  match each("now", "reload", "backup") {
    "reload" => tab.reload()
    "backup" => tab = restore_elsewhere(tab)
    else => {}
  }

  expect figures(tab) == "0 2 0 2"
  expect tab.texts(css("#hard-to-lose .badge")) == ["Only tester of 2 pairs"]
  expect suggested(tab) == ["Di"] and tab.texts(css("#suggested .badge")) == ["+2 pairs"]
  expect tab.attribute(square("Mac + Vim"), "aria-label")
    == "Mac + Vim: 0 active, 0 invited, 1 waiting"
  tab.click(square("Mac + Vim"))
  expect tab.texts(css("dialog .name")) == ["Di"]
  expect tab.is_visible("It's struck out for 1 volunteer who has both traits.")
}

test "a person's possible pairs are listed, and a strike can be brought back or undone" {
  tab = open_with_strike()
  tab.click("Ann")
  expect tab.texts(css("#pairs button")) == ["Mac + Vim", "Mac + Xcode", "Linux + Vim"]
  expect struck(tab) == ["Mac + Vim"]
  tab.click("Bring back Mac + Vim")
  expect struck(tab) == [] and figures(tab) == "0 3 0 1"
  tab.click("Close")
  tab.click("Undo the last change")
  expect figures(tab) == "0 2 0 2"
}

test "a strike lasts through a move and an edit, but not the loss of its trait" {
  tab = open_with_strike()
  for label in ["Ann", "Gone quiet", role(:button, "Active"), "Edit", "Windows", "Save", "Ann"] {
    tab.click(label)
  }

  expect struck(tab) == ["Mac + Vim"]
  for _ in 0..2 {
    for label in ["Edit", role(:checkbox, "Mac"), "Save", "Ann"] { tab.click(label) }
  }

  expect struck(tab) == [] and figures(tab) == "0 4 0 0"
}

test "a form that was open keeps a strike from another tab" {
  tab = open_with_several()
  other = open_tab("/")
  for label in ["Ann", "Edit"] { tab.click(label) }
  for label in ["Ann", "Strike out Mac + Vim"] { other.click(label) }
  tab.type("Note", "Away")
  tab.click("Save")
  expect struck(other) == ["Mac + Vim"] and other.is_visible("Away")
}

test "striking out a waiting person's pair changes the suggestions and the best backup" {
  tab = open_board(at_every_stage())
  for label in ["Flo", "Strike out Mac + Xcode", "Strike out Xcode + Small", "Close"] {
    tab.click(label)
  }

  expect suggested(tab) == ["Ed"]
  tab.click(square("Mac + Small"))
  for label in ["Di", "Strike out Vim + Small", "Close", "Ann"] { tab.click(label) }
  expect tab.texts(css("#backup")) == ["The best backup is Di (waiting), who has 1 of these."]
}
