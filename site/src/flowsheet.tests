// The figures here come from the Python reference.
import test_tabs { css, open_tab }
import ./pages { choose, open_piped_north_line, overload_the_cleaner, set_limits }

with test_tabs

test "each pipe is labelled with the copper that it carries, or the rock" {
  tab = open_tab("/")
  expect tab.texts(css(".pipe text")) == [
    "Cleaner tail 0.401",
    "Scavenger froth 1.67",
    "Rougher tail 2.28",
    "Rougher froth 5.19",
    "Feed 5.40",
  ]
  expect tab.texts(css(".outlet text"))
    == ["Concentrate 4.79", "26.4% copper", "Tailings 0.607", "0.104% copper"]
  tab.click("Rock")
  expect tab.texts(css(".flowsheet tspan"))
    == ["12.7", "45.8", "625.9", "17.0", "584.4", "4.31", "580.1"]
}

test "a pipe is as wide as its share of the feed" {
  tab = open_tab("/")
  widths = ["feed", "concentrate", "scavenger_froth"].map(
    name => tab.attribute(css(".pipe-{name} .stream"), "stroke-width") else ""
  )
  expect widths == ["14", "12.4", "4.3"]
}

test "each bank gives its volume and how long it holds the pulp" {
  tab = open_tab("/")
  expect tab.texts(css(".vessel text:not(.name)"))
    == ["260 m³ · 9.0 min", "190 m³ · 6.4 min", "70 m³ · 26 min"]
}

test "the drawing shows a cleaner that's overloaded, and one that's bypassed" {
  tab = open_tab("/")
  overload_the_cleaner(tab)
  expect tab.texts(css(".vessel.duty-cleaner .full")) == ["Froth is full"]
  expect tab.is_visible("Not a result: this is pass 100, and the red streams are still changing.")
  choose(tab, "Tank 9", "Take out of service")
  expect tab.texts(css(".vessel.duty-cleaner text")) == ["Cleaner", "Bypassed"]
  expect tab.count(css(".pipe-cleaner_tail.dry")) == 1
}

test "just the stream that's over its limit is marked" {
  tab = open_tab("/")
  set_limits(tab, "50.5", "13.9")
  expect tab.texts(css(".pipe.overloaded text")) == ["Scavenger froth 1.67", "Overloaded"]
  set_limits(tab, "50.6", "13.8")
  expect tab.texts(css(".pipe.overloaded text")) == ["Cleaner tail 0.401", "Overloaded"]
  expect tab.count(css(".flowsheet .overload")) == 1
}

// The rock's figures are the longest, and both warnings are showing.
test "every word of the drawing can be read on a phone, with no scrolling sideways" {
  set_time_limit(120s)
  tab = open_piped_north_line()
  set_limits(tab, "1", "1")
  tab.click("Rock")
  var unreadable = List<Text>()
  for width in [360, 390, 760, 761, 1280] {
    tab.resize(width, 800)
    (words, boxes) = (tab.texts(css(".flowsheet text")), tab.bounding_boxes(css(".flowsheet text")))
    expect ["Feed", "Concentrate", "Tailings"].all(name => words.any(it => it.starts_with(name)))
    for i, box in boxes {
      is_on_screen = box.x >= 0.0 and box.x + box.width <= F64(width)
      is_tiny = width <= 760 and box.height < 12.0
      if not is_on_screen or is_tiny or boxes[..i].any(other => other.overlaps(box)) {
        unreadable.push("{words[i]} at {width}")
      }
    }
  }

  expect unreadable == []
}
