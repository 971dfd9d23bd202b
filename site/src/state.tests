import json
import test_tabs { BrowserTab, css, open_tab }
import ./rules/helpers { ann_and_bob, at_every_stage, board_of, category_id, trait_id }
import ./rules/roster { Profile }
import ./testing { enter, open_board, places, suggested }

with test_tabs

test "changes are undone and redone one at a time, and only the latest has a toast" {
  tab = open_board(at_every_stage())
  expect tab.is_disabled("Undo the last change")
  tab.click("Invite Ed")
  tab.click("Invite Flo")
  expect tab.count(css(".toast")) == 1 and tab.has_text(css(".toast"), "Moved Flo to Invited.")
  tab.click("Undo")
  expect suggested(tab) == ["Flo"]
  tab.click("Undo the last change")
  expect suggested(tab) == ["Flo", "Ed"]
  tab.click("Redo")
  tab.reload()
  expect suggested(tab) == ["Flo"]
}

test "only the last hundred changes can be undone" {
  set_time_limit(120s)
  tab = open_board(ann_and_bob())
  tab.click("Setup")
  for count in 31..=131 { enter(tab, "Number of places", "{count}") }
  for _ in 0..100 { tab.click("Undo the last change") }
  expect places(tab) == "31 free 0 of 31 places held" and tab.is_disabled("Undo the last change")
}

test "a toast goes once its change has been undone in another way" {
  tab = open_board(at_every_stage())
  tab.click("Invite Ed")
  tab.click("Undo the last change")
  expect tab.count(css(".toast")) == 0
}

test "two tabs share the board, and neither can undo the other's work" {
  first = open_board(at_every_stage())
  second = open_tab("/")
  first.click("Invite Ed")
  second.click("Invite Flo")
  expect places(first) == "0 free 5 of 5 places held"
  expect first.is_disabled("Undo the last change") and first.count(css(".toast")) == 0
}

test "a suggestion isn't acted on if another tab has just recorded a refusal" {
  var beta = at_every_stage()
  tab = open_board(beta)
  beta.move(6, :declined, Clock.now())
  tab.store(:local, "board", json.encode(beta), is_heard: false)
  tab.click("Invite all 2")
  expect places(tab) == "1 free 4 of 5 places held" and suggested(tab) == []
}

test "undo doesn't erase what another tab saved at the same moment" {
  var beta = at_every_stage()
  tab = open_board(beta)
  tab.click("Invite Ed")
  beta.set_places(9)
  tab.store(:local, "board", json.encode(beta), is_heard: false)
  tab.click("Undo the last change")
  expect places(tab) == "6 free 3 of 9 places held"
}

// Each change that waits for the person, and the button that finishes it.
table Pending     | last_step: Str {
  edit_card       | "Save"
  remove_card     | "Remove the card"
  remove_trait    | "Remove"
  remove_category | "Remove"
  merge           | "Merge"
  replace         | "Replace"
}

fn begin(tab: BrowserTab, pending: Pending) {
  clicks: List<Text> = match pending {
    :edit_card => ["Ann", "Edit"]
    :remove_card => ["Ann", "Remove"]
    :remove_trait => ["Setup", "Remove Small"]
    :remove_category => ["Setup", "Remove the category Size"]
    :merge => ["Setup"]
    :replace => ["More", "Export and back up", "Start an empty board"]
  }

  for label in clicks { tab.click(label) }
  if pending == :edit_card { tab.type("Name", "Ann Lee") }
  if pending == :merge {
    tab.type("Rename Small", "Large")
    tab.press("enter")
  }
}

// Ann's card as another tab might leave it, and a restored board whose ids mean other things.
fn changed_boards() -> List<Board> {
  var noted = at_every_stage(), restored = board_of([("Zed", :declined, "Mac Vim Small")])
  noted.update_volunteer(1, Profile { ..noted.roster.volunteers[0].profile, note: "Away" })
  restored.rename_category(category_id(restored, "Size"), "Shell")
  restored.rename_trait(trait_id(restored, "Small"), "fish")
  [noted, restored]
}

test "a change that waits for an answer never overwrites what the person hasn't seen" {
  pending = each(Pending.all)
  theirs = json.encode(changed_boards()[each(0, 1)])
  tab = open_board(at_every_stage())
  begin(tab, pending)
  tab.store(:local, "board", theirs, is_heard: each(true, false))
  tab.click(pending.last_step)
  expect tab.stored(:local, "board") == theirs
}

test "when the browser can't save, a form or a question doesn't lose the changes before it" {
  tab = open_board(at_every_stage())
  tab.set_storage_full(true)
  tab.click("Invite Ed")
  pending = each(Pending.edit_card, :remove_card)
  begin(tab, pending)
  tab.click(pending.last_step)
  expect tab.texts(css("#places .is-invited b")) == ["2"] and tab.count(css("dialog")) == 0
  expect not tab.texts(css("#hard-to-lose .name")).has("Ann")
}
