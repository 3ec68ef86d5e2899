import test_tabs { BrowserTab, css, open_tab, role }
import ./pages { choose, open_sample, promised, set_limits }

with test_tabs

fn limits_of(tab: BrowserTab) -> Text {
  tab.click("Pumps")
  shown = "{tab.value("Scavenger froth, t/h")}|{tab.value("Cleaner tail, t/h")}"
  tab.click("Cancel")
  shown
}

test "the limits start blank, can be undone, and outlast a reload" {
  tab = open_tab("/")
  expect limits_of(tab) == "|"
  set_limits(tab, "45", "20.5")
  tab.click("Undo")
  expect limits_of(tab) == "|"
  tab.click("Redo")
  tab.reload()
  expect limits_of(tab) == "45.0|20.5"
}

test "a limit is in tenths from 0.1 to 100,000, and anything else is refused" {
  set_time_limit(120s)
  tab = open_tab("/")
  tab.click("Pumps")
  for entry in ["0", "-5", "−5", "0.04", "45.05", "100000.1", "abc", "NaN"] {
    tab.type("Cleaner tail, t/h", entry)
    tab.click("Save")
    expect tab.count(role(:dialog)) == 1 and tab.count(css(".field-error")) == 1
  }

  tab.click("Cancel")
  expect tab.is_disabled("Undo")
  set_limits(tab, "0.1", "100000")
  expect limits_of(tab) == "0.1|100000.0"
  set_limits(tab, "100,000", "")
  expect limits_of(tab) == "100000.0|"
}

test "an example ore, a move and a suggestion leave the limits alone, and the sample has none" {
  tab = open_sample("27.0")
  set_limits(tab, "45", "")
  tab.click("Apply suggestion A")
  choose(tab, "Tank 1", "Take out of service")
  tab.click("Ore and rates")
  tab.click("Rich")
  tab.click("Save")
  expect limits_of(tab) == "45.0|"
  tab.click("More")
  tab.click("Go back to the sample plant")
  tab.click("Replace them")
  expect limits_of(tab) == "|"
}

test "a limit changes the suggestions, and clearing it brings the old ones back" {
  tab = open_sample("27.0")
  set_limits(tab, "45.0", "")
  expect promised(tab) == "27.8% 89.2%"
  expect tab.count(css("#advice .moves li")) == 2
  set_limits(tab, "", "")
  expect promised(tab) == "28.2% 89.0% 27.8% 89.2%"
}
