import test_tabs { open_tab }
import ./testing { places }

with test_tabs

test "a first visit shows the sample" {
  expect places(open_tab("/")) == "6 free 24 of 30 places held"
}
