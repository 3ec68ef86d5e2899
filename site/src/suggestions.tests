// The figures here come from the Python reference.
import test_tabs { BrowserTab, css, open_tab, role }
import ./helpers { ten_sizes }
import ./pages {
  board_of, choose, headline, offered, open_north_line, open_plant, open_sample, results, settle,
  summary_of, unsettle_the_board,
}
import ./sample { sample_ore }

with test_tabs

test "with a tank out, each suggestion says what to move and what comes of it" {
  tab = open_tab("/")
  expect summary_of(tab) == "Trying every arrangement…"
  settle()
  expect tab.texts(css("#advice h2")) == ["Suggestions while Tank 3 is out"]
  expect offered(tab) == [
    "Tank 9 from cleaner to rougher",
    "Tank 5 from scavenger to rougher Tank 9 from cleaner to scavenger",
  ]
  expect results(tab) == [
    "28.2% pure, 89.0% recovered, saves 0.4 t/day",
    "27.8% pure, 89.2% recovered, saves 0.6 t/day",
  ]
}

test "applying the best suggestion gives what it promised, and leaves nothing to suggest" {
  tab = open_sample("27.0")
  tab.click("Apply suggestion B")
  expect board_of(tab) == "125|469|78|3" and headline(tab) == "27.8 | 89.2 | 14.0 | Settled"
  expect offered(tab) == []
  expect summary_of(tab) == "Leave it as it is. Nothing that meets the 27.0% target recovers more."
}

test "a board that doesn't settle is explained, and offered a way out" {
  tab = open_sample("27.0")
  unsettle_the_board(tab)
  settle()
  expect tab.has_text(role(:alert), "The cleaner's froth is full")
  expect offered(tab) == ["Tank 6 from scavenger to cleaner Tank 9 from cleaner to scavenger"]
  tab.click("Apply suggestion A")
  expect headline(tab).starts_with("28.1 | 91.0 |") and tab.count(css("#advice .alert")) == 0
}

test "copper that hardly floats in the cleaner is flagged, and the way out gives its whole loss" {
  tab = open_sample("27.0")
  choose(tab, "Tank 3", "Move to rougher")
  tab.click("Ore and rates")
  tab.type(css("dialog .duty-cleaner .mineral"), "0.001")
  tab.click("Save")
  settle()
  expect tab.texts(css("#advice .alert")) == [
    "This arrangement doesn't settle. The copper that's sent back is still changing. "
      + "So little of what floats can leave as concentrate that it keeps going round.",
  ]
  expect results(tab) == ["28.1% pure, 88.4% recovered, loses 15.1 t/day"]
}

test "a board that has paid too much for its purity is offered a less pure one" {
  tab = open_sample("34.0")
  choose(tab, "Tank 7", "Move to scavenger")
  choose(tab, "Tank 8", "Move to scavenger")
  expect headline(tab).starts_with("33.6 | 64.2 |")
  expect offered(tab)[0] == "Tank 8 from scavenger to cleaner"
  expect results(tab)[0] == "29.5% pure, 88.8% recovered, saves 31.9 t/day"
}

test "making a suggestion's listed moves by hand gives the figures that it promised" {
  tab = open_sample(each("27.0", "32.0"))
  card = "#advice ol > li:nth-child({each(1, 2)})"
  given = tab.texts(css("{card} .result b")).map(figure => figure.replace("%", ""))
  names = tab.texts(css("{card} .moves b"))
  duties = tab.texts(css("{card} .moves span:last-child"))
  for i, name in names { choose(tab, name, "Move to {duties[i]}") }
  expect headline(tab).starts_with("{given[0]} | {given[1]} |")
  expect headline(tab).ends_with("Settled")
}

// What lies outside the list or its panel is cut off, or has to be scrolled to with no sign of it.
fn is_whole(tab: BrowserTab, part: Str) -> Bool {
  frames = ["#advice ol", "#advice"].map(frame => tab.bounding_box(css(frame)))
  tab.bounding_boxes(css(part)).all(box => frames.all(frame => {
    box.y >= frame.y - 0.5 and box.y + box.height <= frame.y + frame.height + 0.5
  }))
}

test "the last of four suggestions can be seen, with its figures and its Apply" {
  set_time_limit(120s)
  is_sample = each(true, false)
  tab = if is_sample { open_sample("34.0") } else { open_north_line() }
  tab.resize(1280, 800)
  last = "#advice ol > li:nth-child(4)"
  expect tab.texts(css("{last} .result b")).join(" ")
    == if is_sample { "32.4% 80.6%" } else { "30.0% 93.2%" }
  expect is_whole(tab, "{last} .result") and is_whole(tab, "{last} button")
}

// These targets give lists of up to seven, and the widths cover each of the page's layouts.
test "no suggestion is cut off, however many there are and whatever the width" {
  set_time_limit(120s)
  tab = open_plant(ten_sizes(), sample_ore, "27.0")
  var cut_off = List<Text>()
  for target in ["20.0", "27.0", "34.5"] {
    tab.type("Purity target", target)
    for width in [360, 800, 1280, 1920] {
      tab.resize(width, 800)
      if not is_whole(tab, "#advice ol > li") { cut_off.push("{target}% at {width}") }
    }
  }

  expect offered(tab).size == 7 and cut_off == []
}
