import json
import test_tabs { css, open_tab, role }
import ../rules/helpers { add_person, ann_and_bob, at_every_stage, board_of, three_by_two }
import ../testing {
  add_by_ticks, choose_backup, column, exported, figures, import_rows, open_board,
  open_with_several, places, squares, suggested,
}

with test_tabs

const alert = "form [role=alert]"

test "a new volunteer who fills more gaps is suggested first" {
  tab = open_board(at_every_stage())
  tab.click("Add volunteer")
  for (field, text) in [("Name", " Ivy "), ("OS", "Mac"), ("Editor", "Xcode"), ("Size", "Large")] {
    tab.type(field, text)
  }

  tab.click("Save")
  tab.click("Skip Flo")
  expect suggested(tab) == ["Ivy", "Ed"] and figures(tab) == "1 4 2 4"
}

test "mistakes are explained, and a canceled form leaves nothing behind" {
  tab = open_board(at_every_stage())
  tab.click("Add volunteer")
  tab.click("Save")
  expect tab.texts(css(alert)) == ["Type a name first."]
  tab.type("Name", "Ivy")
  tab.type("Email", each("ivy at home", "zoë@x.org"))
  tab.click("Save")
  expect tab.texts(css(alert)) == ["That isn't an email address."]
  tab.click("Cancel")
  expect tab.is_disabled("Undo the last change")
  tab.click("Add volunteer")
  expect tab.value("Name") == ""
}

test "someone who declined can't be added again, though a namesake can" {
  (name, address) = each(("hal", ""), ("Harold", "HAL@example.com"))
  tab = open_board(at_every_stage())
  tab.click("Add volunteer")
  tab.type("Name", name)
  tab.type("Email", address)
  tab.click("Save")
  expect tab.has_text(css(alert), "Hal is already on the board, under Declined.")
  tab.type("Email", "another@example.com")
  tab.click("Save")
  expect tab.has_text(css(".toast"), "Added {name} to Waiting.")
}

test "changing a tester's traits replaces the old ones" {
  tab = open_board(at_every_stage())
  tab.click("Ann")
  tab.click("Edit")
  expect tab.value("Name") == "Ann"
  tab.type("Editor", "Xcode")
  tab.type("Size", "Not given")
  tab.click("Save")
  expect squares(tab, "is-fragile") == ["Mac + Vim", "Mac + Xcode", "Mac + Large", "Vim + Large"]
}

test "removing a tester asks first, and closes their form in another tab" {
  tab = open_board(at_every_stage())
  other = open_tab("/")
  other.click("Ann")
  other.click("Edit")
  tab.click("Ann")
  tab.click("Remove")
  tab.click("Cancel")
  expect other.is_visible("Save")
  tab.click("Remove")
  tab.click("Remove the card")
  expect places(tab) == "3 free 2 of 5 places held" and not other.is_visible("Save")
}

test "a form can't save two editors, though another tab removes one and brings it back" {
  tab = open_board(at_every_stage())
  other = open_tab("/")
  tab.click("Flo")
  tab.click("Edit")
  other.click("Setup")
  other.click("Remove Xcode")
  other.click("Remove")
  tab.type("Editor", "Vim")
  other.click("Undo")
  tab.click("Save")
  expect tab.texts(css("#suggested small")) == ["Linux · Vim · Small"]
}

test "a form that was left open doesn't erase a note from another tab, or what's typed in it" {
  tab = open_board(at_every_stage())
  other = open_tab("/")
  for it in [tab, other] {
    it.click("Ann")
    it.click("Edit")
  }

  other.type("Note", "Away until March")
  other.click("Save")
  tab.type("Name", "Ann Lee")
  tab.click("Save")
  expect (tab.stored(:local, "board") else "").contains("Away until March")
  expect tab.has_text(css(alert), "This card has changed") and tab.value("Name") == "Ann Lee"
}

test "saying yes to removing Ann doesn't remove whoever has her id on a restored board" {
  tab = open_board(at_every_stage())
  tab.click("Ann")
  tab.click("Remove")
  restored = json.encode(board_of([("Zed", :declined, "Mac Vim")]))
  tab.store(:local, "board", restored, is_heard: false)
  tab.click("Remove the card")
  expect tab.stored(:local, "board") == restored
}

test "someone with several answers has every pair of them, and holds one place" {
  tab = open_with_several()
  expect figures(tab) == "0 3 0 1" and places(tab) == "1 free 1 of 2 places held"
  expect tab.texts(css("#lane-active .traits li")) == ["Mac", "Linux", "Vim", "Xcode"]
  expect tab.texts(css(".person:has(.danger) .name")) == ["Cy"]
  tab.click("Cy")
  expect tab.texts(css(".facts dd"))[..2] == ["Mac, Linux", "Xcode"]
  expect tab.texts(css("#conflicts button")) == ["Linux + Xcode"]
  tab.click("Close")
  tab.click("Coverage")
  expect tab.texts(css("#hard-to-lose .badge")) == ["Only tester of 3 pairs"]
  expect suggested(tab) == ["Bob"] and tab.texts(css("#suggested .badge")) == ["+1 pair"]
  expect tab.texts(css("#suggested small")) == ["Linux · Windows · Vim"]
  tab.click("Gaps")
  expect column(tab, 1) == "Windows + Vim"
}

test "the form shows a card's ticks, and the export has them in Setup's order" {
  tab = open_board(three_by_two())
  add_by_ticks(tab, "Ann", "Vim Windows Linux")
  tab.click("Ann")
  tab.click("Edit")
  expect ["Mac", "Linux", "Windows"].map(it => tab.is_checked(role(:checkbox, it)))
    == [false, true, true]
  for name in ["Linux", "Mac", "Vim"] { tab.click(role(:checkbox, name)) }
  tab.click("Save")
  expect exported(tab)[1] == "Ann,,Waiting,,Mac; Windows,"
}

test "a form can't save two systems once another tab has switched several answers off" {
  tab = open_board(three_by_two())
  other = open_tab("/")
  tab.click("Add volunteer")
  tab.type("Name", "Ann")
  for name in ["Mac", "Linux"] { tab.click(role(:checkbox, name)) }
  other.click("Setup")
  other.click("Several answers for OS")
  tab.click("Save")
  expect exported(tab)[1] == "Ann,,Waiting,,Linux,"
}

test "an older backup keeps a card for each spacing of a name, and each can still be edited" {
  var board = ann_and_bob()
  for (name, setup) in [("Ann Lee", "Mac"), ("Ann  Lee", "Linux"), ("ann\u{a0}lee", "Xcode")] {
    add_person(edit board, name, :waiting, setup)
  }

  tab = open_tab("/")
  choose_backup(tab, json.encode(board).bytes)
  tab.click("Replace")
  expect exported(tab).size == 6
  import_rows(tab, tab.downloads()[0].text())
  expect tab.stored(:local, "board") == json.encode(board)

  tab.click("Board")
  tab.click(css("#lane-waiting .name", text: "ann lee"))
  tab.click("Edit")
  tab.type("Email", "lee@x.io")
  tab.click("Save")
  expect exported(tab)[5] == "ann\u{a0}lee,lee@x.io,Waiting,,,Xcode"
}
