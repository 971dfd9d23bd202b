// A trait that's been chosen, in the Board's filter, a form or a pair's details, while the board
// changes under it.

import json
import test_tabs { BrowserTab, becomes_true, css, open_tab, role }
import ../rules/board { Board }
import ../rules/helpers { ann_and_bob }
import ../rules/roster { Profile }
import ../testing { choose_backup, enter, exported, import_rows, open_board, saved_board, square }

with test_tabs

fn filter_by(tab: BrowserTab, name: Str) {
  tab.click("Board")
  tab.type("Filter by traits", name)
  tab.click(role(:option, name))
}

fn filters(tab: BrowserTab) -> List<Text> {
  tab.texts(css(".filters .chip")).map(it => it.replace(" ×", ""))
}

fn shown(tab: BrowserTab) -> List<Text> { tab.texts(css(".lane .name")).sorted() }

// Over the sample, this gives Windows's id to Vim.
const three_people = """
  Name,Email,OS,Editor
  Ann,ann@x.io,macOS,Vim
  Bob,bob@x.io,Windows,Zed
  Cy,cy@x.io,Linux,Vim
  """

test "an import drops a filter whose trait has gone" {
  tab = open_tab("/")
  filter_by(tab, "Windows")
  expect filters(tab) == ["Windows"]
  import_rows(tab, three_people)
  expect filters(tab) == [] and shown(tab) == ["Ann", "Bob", "Cy"]
  tab.click("Copy the addresses in Waiting")
  expect (tab.copied() else "").split_text(", ").list().sorted()
    == ["ann@x.io", "bob@x.io", "cy@x.io"]
}

test "an import in another tab doesn't give a form a trait that wasn't chosen" {
  tab = open_tab("/")
  tab.click("Add volunteer")
  tab.type("Name", "Di")
  tab.type("Operating system", "Windows")
  import_rows(open_tab("/"), three_people)
  notice = "The board's traits have changed, so this form has dropped Windows."
  expect becomes_true(5s, () => tab.is_visible(notice))
  tab.click("Save")
  expect exported(tab).last() == "Di,,Waiting,,,"
}

test "a filter is dropped when Undo takes its trait, and doesn't come back with the id" {
  tab = open_board(ann_and_bob())
  import_rows(tab, "Name,OS\nCy,BSD")
  filter_by(tab, "BSD")
  expect shown(tab) == ["Cy"]
  tab.click("Undo the last change")
  import_rows(tab, each("Name,OS\nDi,Windows\nCy,BSD", "Name,OS\nDi,\nCy,BSD"))
  expect filters(tab) == [] and shown(tab) == ["Ann", "Bob", "Cy", "Di"]
}

test "a filter keeps its trait through an import, a restore, renames and their undoing" {
  tab = open_board(ann_and_bob())
  filter_by(tab, "Mac")
  import_rows(tab, "Name,OS\nCy,Mac\nDi,BSD")
  expect filters(tab) == ["Mac"] and shown(tab) == ["Ann", "Cy"]
  choose_backup(tab, json.encode(ann_and_bob()).bytes)
  tab.click("Replace")
  expect filters(tab) == ["Mac"] and shown(tab) == ["Ann"]

  other = open_tab("/")
  other.click("Setup")
  enter(other, "Rename the category OS", "System")
  enter(other, "Rename Mac", "macOS")
  expect becomes_true(5s, () => filters(tab) == ["macOS"])
  enter(other, "Rename Linux", "Mac")
  expect filters(tab) == ["macOS"] and shown(tab) == ["Ann"]
  for _ in 0..3 { other.click("Undo the last change") }
  expect becomes_true(5s, () => filters(tab) == ["Mac"]) and shown(tab) == ["Ann"]
}

// The same cards and ids, but the id that was Mac's is now BSD's.
fn with_bsd_for_mac() -> Text { json.encode(ann_and_bob()).replace("Mac", "BSD") }

test "a form shows a trait that was dropped just before Save, and keeps its others" {
  tab = open_board(ann_and_bob())
  tab.click("Add volunteer")
  for (field, text) in [("Name", "Di"), ("OS", "Mac"), ("Editor", "Vim")] { tab.type(field, text) }
  tab.store(:local, "board", with_bsd_for_mac(), is_heard: false)
  tab.click("Save")
  expect tab.is_visible("The board's traits have changed, so this form has dropped Mac.")
  expect tab.value("OS") == "" and tab.stored(:local, "board") == with_bsd_for_mac()
  tab.click("Save")
  expect exported(tab).last() == "Di,,Waiting,,,Vim"
}

test "a form won't save over a card whose ids have come to mean other traits" {
  tab = open_board(ann_and_bob())
  tab.click("Ann")
  tab.click("Edit")
  tab.store(:local, "board", with_bsd_for_mac())
  tab.click("Save")
  expect tab.has_text(css("form [role=alert]"), "This card has changed")
  expect tab.stored(:local, "board") == with_bsd_for_mac()
}

type Topic = docker | proxy | vpn
type Reply = yes | no

// The traits that a board was given, in order. With so few words, another board often has
// the same id, name or category for something else.
type Layout = List<(Topic, Reply)> where it.size <= 3

// Each trait has one person, who's named after it.
fn laid_out(layout: [(Topic, Reply)]) -> Board {
  var board = Board()
  for (topic, reply) in layout {
    category = board.catalog.category_named(topic.name) else board.add_category(topic.name)
    traits = [board.add_trait(category, reply.name) catch _ { continue }]
    board.add_volunteer(
      Profile { name: "{topic.name}: {reply.name}", traits },
      :waiting,
      Clock.now(),
    )
  }

  board
}

type Chooser = filter | form | pair_details
type Layouts = List<Layout> where it.size <= 3

// To the page, an import, a restore and Undo each just put another board in place of this one.
test "whatever boards take this one's place, a chosen trait stays itself or is dropped" (
  chooser: Chooser,
  layouts: Layouts,
) {
  set_time_limit(120s)
  tab = open_board(laid_out([(:docker, :yes), (:proxy, :no)]))
  match chooser {
    :filter => filter_by(tab, "docker: yes")
    :form => {
      tab.click("Add volunteer")
      tab.type("Name", "Di")
      tab.type("docker", "yes")
    }
    :pair_details => tab.click(square("docker: yes + proxy: no"))
  }

  for layout in layouts {
    board = laid_out(layout)
    tab.store(:local, "board", json.encode(board))
    if chooser == :filter {
      everyone = board.roster.volunteers.map(it => it.profile.name).sorted()
      expect (filters(tab), shown(tab)) is ([], _) | (["docker: yes"], ["docker: yes"])
      expect shown(tab) == everyone or not filters(tab).is_empty()
    }

    if chooser == :pair_details {
      expect tab.texts(css("dialog h2")).all(it => it == "docker: yes + proxy: no")
    }
  }

  if chooser == :form {
    tab.click("Save")
    saved = saved_board(tab)
    di = saved.roster.volunteers.last() else panic("the form was saved")
    expect di.profile.name == "Di"
    expect saved.catalog.labels(di.profile.traits).all(it => it == "docker: yes")
  }
}

test "a name that's half typed in Setup doesn't rename whichever trait gets that id" {
  tab = open_board(ann_and_bob())
  tab.click("Setup")
  tab.type("Rename Mac", "macOS")
  tab.store(:local, "board", with_bsd_for_mac())
  tab.press("enter")
  expect tab.stored(:local, "board") == with_bsd_for_mac()
  expect tab.has_text(css(".toast"), "That trait has been removed.")
  expect tab.value("Rename BSD") == "BSD"
  enter(tab, "Rename BSD", "FreeBSD")
  expect exported(tab)[1] == "Ann,ann@x.io,Waiting,,FreeBSD,Vim"
}
