// The figures here come from the Python reference.
import test_tabs { BrowserTab, css, open_tab }
import ./helpers { plant_of, with_limits }
import ./ore { Conditions, Ore }
import ./pages {
  choose, headline, open_piped_north_line, open_plant, unsettle_the_board, set_limits,
}
import ./pumps { Limits }
import ./sample { sample_ore }

with test_tabs

test "each pipe is labelled with the copper that it carries, or the rock" {
  tab = open_tab("/")
  expect tab.texts(css(".pipe text")) == [
    "Cleaner tail 0.401",
    "Scavenger froth 1.67",
    "Rougher tail 2.28",
    "Rougher froth 5.19",
    "Feed 5.40",
  ]
  expect tab.texts(css(".outlet text"))
    == ["Concentrate 4.79", "26.4% copper", "Tailings 0.607", "0.104% copper"]
  tab.click("Rock")
  expect tab.texts(css(".flowsheet tspan"))
    == ["12.7", "45.8", "625.9", "17.0", "584.4", "4.31", "580.1"]
}

test "a pipe is as wide as its share of the feed" {
  tab = open_tab("/")
  widths = ["feed", "concentrate", "scavenger_froth"].map(
    name => tab.attribute(css(".pipe-{name} .stream"), "stroke-width") else ""
  )
  expect widths == ["14", "12.4", "4.3"]
}

test "each bank gives its volume and how long it holds the pulp" {
  tab = open_tab("/")
  expect tab.texts(css(".vessel text:not(.name)"))
    == ["260 m³ · 9.0 min", "190 m³ · 6.4 min", "70 m³ · 26 min"]
}

test "the drawing shows a cleaner whose froth is full, and one that's bypassed" {
  tab = open_tab("/")
  unsettle_the_board(tab)
  expect tab.texts(css(".vessel.duty-cleaner .full")) == ["Froth is full"]
  expect tab.is_visible("Not a result: this is pass 100, and the red streams are still changing.")
  choose(tab, "Tank 9", "Take out of service")
  expect tab.texts(css(".vessel.duty-cleaner text")) == ["Cleaner", "Bypassed"]
  expect tab.count(css(".pipe-cleaner_tail.dry")) == 1
}

test "just the stream that's over its limit is marked" {
  tab = open_tab("/")
  set_limits(tab, "50.5", "13.9")
  expect tab.texts(css(".pipe.overloaded text"))
    == ["Scavenger froth 1.67", "Overloaded: 50.6 t/h of solids, limit 50.5"]
  set_limits(tab, "50.6", "13.8")
  expect tab.texts(css(".pipe.overloaded text"))
    == ["Cleaner tail 0.401", "Overloaded: 13.9 t/h of solids, limit 13.8"]
  expect tab.count(css(".flowsheet .overload")) == 1
}

// The words that are cut off, too small or on top of others, at any of these widths.
fn unreadable_words(tab: BrowserTab) -> List<Text> {
  var unreadable = List<Text>()
  for width in [360, 390, 760, 761, 1280] {
    tab.resize(width, 800)
    (words, boxes) = (tab.texts(css(".flowsheet text")), tab.bounding_boxes(css(".flowsheet text")))
    expect ["Feed", "Concentrate", "Tailings"].all(name => words.any(it => it.starts_with(name)))
    for i, box in boxes {
      is_on_screen = box.x >= 0.0 and box.x + box.width <= F64(width)
      is_tiny = width <= 760 and box.height < 12.0
      if not is_on_screen or is_tiny or boxes[..i].any(other => other.overlaps(box)) {
        unreadable.push("{words[i]} at {width}")
      }
    }
  }

  unreadable
}

// The rock's figures are the longest, and both warnings are showing.
test "every word of the drawing can be read on a phone, with no scrolling sideways" {
  set_time_limit(120s)
  tab = open_piped_north_line()
  set_limits(tab, "1", "1")
  tab.click("Rock")
  expect unreadable_words(tab) == []
}

test "each mark gives its stream's solids and its limit, whether copper or rock is drawn" {
  set_time_limit(120s)
  tab = open_tab("/")
  set_limits(tab, "45.0", "")
  choose(tab, "Tank 6", "Take out of service")
  expect tab.count(css(".overload, #overloads")) == 0
  choose(tab, "Tank 6", "Back in service")
  expect headline(tab) == "26.4 | 88.7 | 14.6 | Overloaded"
  froth_mark = "Overloaded: 50.6 t/h of solids, limit 45.0"
  expect tab.texts(css(".overload")) == [froth_mark]

  set_limits(tab, "45.0", "10.0")
  for measure in ["Rock", "Copper"] {
    tab.click(measure)
    expect tab.texts(css(".overload")) == ["Overloaded: 13.9 t/h of solids, limit 10.0", froth_mark]
    expect unreadable_words(tab) == []
  }
}

// The most ore, the highest limits, and rates that send some 300,000 t/h back by each stream.
fn open_flooded() -> BrowserTab {
  pulp = Conditions { mineral_rate: 20.0, rock_rate: 0.0, solids: 60.0 }
  ore = Ore {
    ..sample_ore,
    feed_rate: 20_000.0,
    rougher: Conditions { ..pulp, rock_rate: 3.0 },
    scavenger: Conditions { ..pulp, rock_rate: 10.0 },
    cleaner: pulp,
    froth_load: 100.0,
  }

  plant = plant_of(List.filled_by(9, i => (1000, Duty.all[i / 3])))
  limits = Limits { scavenger_froth: 100_000.0, cleaner_tail: 100_000.0 }
  open_plant(with_limits(plant, limits), ore, "27.0")
}

test "the longest marks are clear of the other words, and of the banks" {
  set_time_limit(120s)
  tab = open_flooded()
  tab.click("Rock")
  expect tab.count(css(".overload")) == 2 and unreadable_words(tab) == []
  for width in [390, 1280] {
    tab.resize(width, 800)
    banks = tab.bounding_boxes(css(".vessel"))
    expect tab.bounding_boxes(css(".overload")).all(mark => not banks.any(it => it.overlaps(mark)))
  }
}
