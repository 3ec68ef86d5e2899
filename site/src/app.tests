import test_tabs { css, open_tab, role }

with test_tabs

test "the help gives the tolerance and the limit on passes" {
  tab = open_tab("/")
  tab.click("How it works")
  expect tab.has_text(role(:dialog), "0.01% of the feed")
    and tab.has_text(role(:dialog), "in 100 passes")
  tab.click("Close")
  expect tab.count(css("dialog")) == 0
}
