import test_tabs { css, open_tab, role }
import ./pages { settle }

with test_tabs

test "the help gives the tolerance and the limit on passes" {
  tab = open_tab("/")
  tab.click("How it works")
  expect tab.has_text(role(:dialog), "0.01% of the feed")
    and tab.has_text(role(:dialog), "in 100 passes")
  tab.click("Close")
  expect tab.count(css("dialog")) == 0
}

test "the page fits a phone, a tablet and a laptop" {
  tab = open_tab("/")
  settle()
  for width in [360, 800, 1280, 1366] {
    tab.resize(width, 800)
    expect not tab.overflows_horizontally(css("html"))
    expect not tab.overflows_horizontally(css(".duty-scavenger li:first-child .work"))
  }
}

test "clicking and typing at random never breaks the page" {
  set_time_limit(120s)
  tab = open_tab("/")

  // The whole page fits this window. An open menu follows a scroll a frame later, and the random
  // steps can click within that frame, as no person could.
  tab.resize(1440, 2600)
  tab.run_random_steps(50)
}
