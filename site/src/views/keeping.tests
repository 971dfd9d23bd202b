import json
import test_tabs { open_tab }
import ../rules/helpers { add_person, ann_and_bob, at_every_stage, two_by_two }
import ../testing {
  choose_backup, figures, open_board, open_keeping, places, question, saved_board, suggested,
  verdict,
}

with test_tabs

test "a backup carries the whole board to another browser" {
  tab = open_board(at_every_stage())
  open_keeping(tab)
  tab.click("A full backup")
  tab.click("The volunteers as CSV")
  files = tab.downloads()
  expect files[1].text().contains(`"Hal","hal@example.com","Declined","","Mac","Xcode","Large"`)

  other = open_tab("/", browser: "laptop")
  choose_backup(other, files[0].body)
  other.click("Replace")
  expect figures(other) == "1 4 2 4" and suggested(other) == ["Flo", "Ed"]
}

test "restoring a backup first names the refusals that it would forget" {
  var board = two_by_two()
  add_person(edit board, "Hal", :waiting, "")
  add_person(edit board, "Jo", :declined, "")
  tab = open_board(board)
  open_keeping(tab)
  tab.click("A full backup")
  tab.click("Close")
  backup = copy tab.downloads()[0]

  tab.click("Add volunteer")
  tab.type("Name", "Ivy")
  tab.click("Save")
  tab.click("Board")
  for name in ["Hal", "Ivy"] {
    tab.click("Change the stage of {name}")
    tab.click("Move to Declined")
  }

  latest = tab.stored(:local, "board")
  choose_backup(tab, backup.body)
  expect question(tab)
    == "Hal, Ivy declined, but not in this backup. Their refusals will be forgotten, so they could be suggested again. You can undo this until you reload or close the page."
  tab.click("Cancel")
  tab.click("Close")
  expect tab.stored(:local, "board") == latest
  choose_backup(tab, backup.body)
  tab.click("Replace")
  expect tab.stored(:local, "board") == backup.text()

  other = open_tab("/", browser: "laptop")
  choose_backup(other, backup.body)
  expect question(other) == "You can undo this until you reload or close the page."
}

test "a file that isn't a backup changes nothing" {
  tab = open_board(at_every_stage())
  choose_backup(tab, `{"name": "package"}`.bytes)
  expect tab.is_visible("That file isn't a backup of a board.")
  tab.click("Close")
  expect figures(tab) == "1 4 2 4"
}

test "starting from scratch keeps the usual traits, and says what to do next" {
  tab = open_tab("/")
  tab.click("Start from scratch")
  tab.click("Cancel")
  expect places(tab) == "6 free 24 of 30 places held"
  tab.click("Start from scratch")
  tab.click("Replace")
  expect figures(tab) == "0 0 0 199" and not tab.is_visible("Start from scratch")
  expect tab.is_visible("Nobody is on the waiting list. Add or import some volunteers.")
}

test "loading the sample asks first, and one Undo brings the board back" {
  tab = open_board(ann_and_bob())
  open_keeping(tab)
  tab.click("Load the sample")
  expect tab.is_visible("Replace this board with the sample?")
  tab.click("Replace")
  expect places(tab) == "6 free 24 of 30 places held"
  expect verdict(tab).starts_with("6 invitations would fill 26 of 70 open gaps.")
  tab.click("Undo the last change")
  expect saved_board(tab).roster.volunteers.map(it => it.profile.name) == ["Ann", "Bob"]
  expect suggested(tab) == ["Ann", "Bob"]
}

// In this, Ann has both editors, which would make her the tester of Mac + Xcode too.
fn with_two_editors() -> Text {
  json.encode(at_every_stage()).replace(
    `"note":"","traits":[2,5,8]},"stage":"active"`,
    `"note":"","traits":[2,6,5,8]},"stage":"active"`,
  )
}

test "a backup's card with two traits in one category is pointed out, and keeps one" {
  tab = open_tab("/")
  choose_backup(tab, with_two_editors().bytes)
  expect tab.screen().contains("1 card has two traits in one category")
  tab.click("Replace")
  expect figures(tab) == "1 4 2 4"
}

test "such a card in the browser's own save doesn't lose the board" {
  tab = open_tab("/")
  tab.store(:local, "board", with_two_editors())
  tab.reload()
  expect figures(tab) == "1 4 2 4"
}
