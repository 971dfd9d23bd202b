import test_tabs { role }
import ../rules/helpers { at_every_stage }
import ../testing { column, open_board, suggested }

with test_tabs

test "everyone is listed, with what depends on them" {
  tab = open_board(at_every_stage())
  tab.click("People")
  expect column(tab, 1) == "Ann|Bob|Cy|Di|Ed|Flo|Gus|Hal"
  expect column(tab, 2) == "Active|Active|Invited|Waiting|Waiting|Waiting|Gone quiet|Declined"
  expect column(tab, 5) == "2|2||||||"
  expect column(tab, 6) == "||2|0|1|2|2|"
}

test "someone who declined can be suggested once they've volunteered again" {
  tab = open_board(at_every_stage())
  tab.click("Skip Flo")
  expect suggested(tab) == ["Ed"]
  tab.click("People")
  tab.click("Hal")
  tab.click(role(:button, "Waiting"))
  tab.click("Close")
  tab.click("Coverage")
  expect suggested(tab) == ["Hal", "Ed"]
}
