// The figures here come from the Python reference.
import test_tabs { BrowserTab, css, open_tab }
import ./ore { FeedGrade, FeedRate }
import ./pages { choose, unsettle_the_board, set_rock_rates }

with test_tabs

test "a settled balance shows what entered and left, and the tolerance that they're within" {
  tab = open_tab("/")
  expect tab.texts(css("#settling .caption"))
    == ["Settled in 8 passes. The tolerance is 0.01% of the feed."]
  expect tab.texts(css("#settling dd")) == [
    "5.400000 in, 5.399478 out, t/h", "0.0097% apart",
    "584.3931 in, 584.3929 out, t/h", "0.0000% apart",
  ]
  expect tab.count(css("#settling .badge.success")) == 2
}

// The copper that enters and leaves, and then the rock, each with the gap that's shown beside them.
fn closures(tab: BrowserTab) -> List<(F64, F64, F64)> {
  tab.texts(css("#settling dd")).chunks(2).map(pair => {
    [entered, _, gone, ..] = pair[0].words().list()[..] else panic("it says what's in and out")
    (number(entered), number(gone), number(pair[1].cut('%').0))
  })
}

fn number(shown: Str) -> F64 { shown.to_float() else panic("it's a number") }

test "a small plant's copper, as it's shown, is within the tolerance too" {
  tab = open_tab("/")
  tab.click("Ore and rates")
  tab.type("Dry tonnes an hour", "80")
  tab.click("Save")
  (entered, gone, _) = closures(tab)[0]
  expect tab.has_text(css("#settling .caption"), "Settled in")
  expect (entered - gone).abs() <= 0.0001 * entered
}

test "the smallest feed's gap shows in its figures" {
  tab = open_tab("/")
  tab.click("Ore and rates")
  tab.type("Dry tonnes an hour", "1")
  tab.type("Copper in the ore, %", "0.01")
  tab.click("Save")
  expect closures(tab)[1] == (0.999711, 0.9997025, 0.0009)
}

test "for any feed, the figures give the gap that's beside them" (
  rate: FeedRate,
  grade: FeedGrade,
) {
  set_time_limit(120s)
  tab = open_tab("/")
  tab.click("Ore and rates")
  tab.type("Dry tonnes an hour", "{rate}")
  tab.type("Copper in the ore, %", "{grade}")
  tab.click("Save")
  shown = closures(tab)
  expect shown[0].0.is_near(rate * grade / 100.0, 1e-7 * rate * grade)
  for (entered, gone, percent) in shown {
    // This leaves room for the rounding of each one's last digit.
    expect (100.0 * (entered - gone).abs() / entered).is_near(percent, 0.0002)
  }
}

test "the line of what's sent back rises from an empty plant to 2.07 t/h" {
  tab = open_tab("/")
  expect tab.texts(css("#settling .up")) == ["0", "1", "2", "3"]
  points = tab.attribute(css("#settling polyline"), "points") else ""
  expect points.starts_with("38,142 ")
    and points.ends_with(" 392,59.1")
    and points.words().list().size == 9
}

test "a balance that doesn't settle shows the copper that's missing" {
  tab = open_tab("/")
  unsettle_the_board(tab)
  expect tab.has_text(css("#settling .caption"), "Not settled after 100 passes.")
  expect tab.texts(css("#settling div:first-child > .badge.danger")) == ["0.0345% apart"]
}

fn explanation(tab: BrowserTab) -> Text { tab.texts(css("#advice .alert")).join("") }
fn chart_title(tab: BrowserTab) -> Text { tab.texts(css("#settling .title")).join("") }

test "when only the rock is still changing, the flag names it and the chart draws it" {
  tab = open_tab("/")
  set_rock_rates(tab, "2", "20", "0.1")
  expect explanation(tab).contains("rock") and not explanation(tab).contains("copper")
  expect chart_title(tab) == "Rock sent back at each pass, t/h"
  expect tab.name_of(css("#settling svg")) == "Rock sent back at each pass"

  // The line ends at 21,727 t/h.
  expect tab.texts(css("#settling .up")) == ["0", "10000", "20000", "30000"]
  expect tab.attribute(css("#settling polyline"), "points")?.ends_with(" 392,55.1") == true
}

test "when only the copper is still changing, the flag names it and the chart draws it" {
  tab = open_tab("/")
  choose(tab, "Tank 3", "Move to rougher")
  choose(tab, "Tank 7", "Move to scavenger")
  choose(tab, "Tank 8", "Move to scavenger")
  expect explanation(tab)
    == "This arrangement doesn't settle. The copper that's sent back is still changing. "
      + "The cleaner's froth is full, so what it can't lift keeps coming back."
  expect chart_title(tab) == "Copper sent back at each pass, t/h"

  // The line ends at 40.7 t/h.
  expect tab.texts(css("#settling .up")) == ["0", "20", "40", "60"]
  expect tab.attribute(css("#settling polyline"), "points")?.ends_with(" 392,60.6") == true
}

test "when copper and rock are still changing, the flag names both and the chart draws the copper" {
  tab = open_tab("/")
  set_rock_rates(tab, "20", "20", "0.1")
  expect explanation(tab).contains("The copper and the rock that are sent back")
  expect chart_title(tab) == "Copper sent back at each pass, t/h"
}
