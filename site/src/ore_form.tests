// The figures here come from the Python reference.
import test_tabs { css, open_tab, role }
import ./pages { headline, open_sample, results, settle }

with test_tabs

test "every field of the form reaches the balance, and is saved" {
  tab = open_tab("/")
  tab.click("Ore and rates")
  tab.type("Dry tonnes an hour", "450")
  tab.type("Copper in the ore, %", "1.2")
  tab.type("Copper in the mineral, %", "63.3")
  tab.type("Most that a cleaner's froth carries, t/h per m²", "0.5")
  for (duty, mineral, rock, solids) in [
    ("rougher", "0.2", "0.002", "30"),
    ("scavenger", "0.3", "0.01", "28"),
    ("cleaner", "0.1", "0.02", "15"),
  ] {
    tab.type(css("fieldset.duty-{duty} .mineral"), mineral)
    tab.type(css("fieldset.duty-{duty} .rock"), rock)
    tab.type(css("fieldset.duty-{duty} .solids"), solids)
  }

  tab.click("Save")
  expect headline(tab) == "41.5 | 92.9 | 9.2 | Settled"
  tab.reload()
  expect headline(tab) == "41.5 | 92.9 | 9.2 | Settled"
}

test "each example fills the form" {
  tab = open_tab("/")
  for (example, figures) in [
    ("Rich", "30.3 | 88.2 | 25.5"),
    ("Weathered", "24.5 | 70.6 | 38.1"),
    ("Full of talc", "19.5 | 86.1 | 18.0"),
    ("Usual ore", "26.4 | 88.7 | 14.6"),
  ] {
    tab.click("Ore and rates")
    tab.click(example)
    tab.click("Save")
    expect headline(tab) == "{figures} | Settled"
  }
}

test "a figure that's blank, not a number or out of range stops the form" {
  tab = open_tab("/")
  tab.click("Ore and rates")
  for entry in ["", "lots", "NaN", "-5"] {
    tab.type("Dry tonnes an hour", entry)
    tab.click("Save")
    expect tab.count(role(:dialog)) == 1 and tab.count(css(".field-error")) == 1
  }

  expect tab.is_visible("Enter from 1 to 20,000.")
  tab.click("Cancel")
  expect tab.is_disabled("Undo")
}

test "a click that just misses the form doesn't throw away what's typed" {
  tab = open_tab("/")
  tab.resize(1440, 1000)
  tab.click("Ore and rates")
  tab.type("Dry tonnes an hour", "450")
  tab.point_at(css("dialog"), -10.0, 200.0)
  tab.pointer_down()
  tab.pointer_up()
  expect tab.count(css("dialog")) == 1 and tab.value("Dry tonnes an hour") == "450"
}

test "suggestions for the old ore go at once, and new ones follow" {
  tab = open_sample("27.0")
  before = results(tab)
  tab.click("Ore and rates")
  tab.click("Weathered")
  tab.click("Save")
  expect results(tab) == []
  settle()
  after = results(tab)
  expect not after.is_empty() and after != before
}
