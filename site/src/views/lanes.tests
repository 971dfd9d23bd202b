import test_tabs { BrowserTab, css, open_tab, role }
import ../rules/helpers { at_every_stage }
import ../testing { figures, open_board }

with test_tabs

fn open_lanes() -> BrowserTab {
  tab = open_board(at_every_stage())
  tab.click("Board")
  tab
}

fn cards(tab: BrowserTab) -> Text {
  Lane.all.map(lane => tab.texts(css("#lane-{lane.name} .name")).join(" ")).join(" | ")
}

const at_first = "Flo Ed Di | Cy | Ann Bob | Gus"

test "each card is in its lane, with its traits and what depends on it" {
  tab = open_lanes()
  expect cards(tab) == at_first
  expect tab.texts(css(".count")) == ["3", "1", "2", "1"]
  expect tab.texts(css("#lane-invited .traits li")) == ["Linux", "Vim", "Large"]
  expect Lane.all.map(lane => tab.texts(css("#lane-{lane.name} .badge")).join(", ")) == [
    "Suggested, Would fill 2 gaps, Suggested, Would fill 1 gap",
    "Would fill 2 gaps",
    "Only tester of 2 pairs, Only tester of 2 pairs",
    "Would fill 2 gaps",
  ]
}

test "dragging a card to Active confirms its pairs" {
  tab = open_lanes()
  tab.drag(css("#lane-invited .traits"), css("#lane-active .cards"))
  expect cards(tab) == "Flo Ed Di |  | Ann Cy Bob | Gus"
  expect figures(tab) == "2 5 0 4" and tab.is_visible("No invitations are out.")
}

test "a drag that's called off moves nobody" {
  tab = open_lanes()
  tab.point_at(css("#lane-invited .traits"), 5.0, 5.0)
  tab.pointer_down()
  tab.point_at(css("#lane-active .cards"), 60.0, 60.0)
  tab.press("escape")
  tab.pointer_up()
  expect cards(tab) == at_first and figures(tab) == "1 4 2 4"
}

test "a card's menu records a refusal, which reopens its gaps" {
  tab = open_lanes()
  tab.click("Change the stage of Cy")
  tab.click("Move to Declined")
  expect cards(tab) == "Ed Flo Di |  | Ann Bob | Gus" and figures(tab) == "1 4 0 6"
}

test "filters narrow the cards and the addresses that are copied, but not the coverage" {
  tab = open_lanes()
  for name in ["Mac", "Small"] {
    tab.type("Filter by traits", name)
    tab.click(role(:option, name))
  }

  expect cards(tab) == "Flo Di |  | Ann | " and figures(tab) == "1 4 2 4"
  expect tab.texts(css("#lane-waiting .count")) == ["2 of 3"]
  tab.click("Copy the addresses in Waiting")
  expect tab.copied() == "flo@example.com, di@example.com"
  tab.type("Search the cards", " ANN")
  expect cards(tab) == " |  | Ann | "
}

test "a long lane is shown thirty cards at a time" {
  tab = open_tab("/")
  tab.click("Board")
  tab.click("Show more (172 left)")
  expect tab.count(css("#lane-waiting .name")) == 60
}

test "a suggested card comes before one that was skipped" {
  tab = open_board(at_every_stage())
  tab.click("Skip Flo")
  tab.click("Board")
  expect cards(tab) == "Ed Flo Di | Cy | Ann Bob | Gus"
}
