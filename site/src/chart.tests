// The figures here come from the Python reference.
import test_tabs { BrowserTab, css }
import ./helpers { ten_sizes }
import ./pages {
  open_north_line, open_piped_north_line, open_piped_sample, open_plant, open_sample, promised,
  set_limits, settle, spot, unsettle_the_board,
}
import ./sample { sample_ore, sample_plant }

with test_tabs

fn centre(tab: BrowserTab, selector: Str) -> (F64, F64) {
  [x, y] = ["cx", "cy"].map(name => tab.attribute(css(selector), name)?.to_float() else -1.0)[..]
    else panic("there are two")
  (x, y)
}

test "the axes give recovery, the copper that's lost at that recovery, and purity" {
  tab = open_sample("27.0")
  expect tab.texts(css("#tradeoff .recovery")).join(" ") == "60 65 70 75 80 85 90 95"
  expect tab.texts(css("#tradeoff .lost")).join(" ") == "51.8 45.4 38.9 32.4 25.9 19.4 13.0 6.48"
  expect tab.texts(css("#tradeoff .purity")).join(" ") == "10 15 20 25 30 35"
  expect tab.texts(css(".census"))
    == ["Tried 1,944 arrangements, and left out 8 that didn't settle."]
}

test "the board, the suggestions and the best trades are drawn where their figures say" {
  tab = open_sample("27.0")
  expect centre(tab, ".now") == spot(26.4, 88.7)
  expect centre(tab, "#tradeoff .letter:nth-of-type(1) .spot") == spot(28.2, 89.0)
  expect centre(tab, "#tradeoff .letter:nth-of-type(2) .spot") == spot(27.8, 89.2)
  expect tab.attribute(css(".target-line"), "x1") == "{spot(27.0, 0.0).0}"

  (purest, next, richest) = (spot(33.8, 64.5), spot(33.0, 69.0), spot(12.5, 94.4))
  line = tab.attribute(css(".frontier"), "d") else ""
  expect line.starts_with("M{purest.0} {purest.1}H{next.0}V{next.1}")
  expect line.ends_with("H{richest.0}V{richest.1}")

  (x, y) = spot(25.7, 89.2)
  expect (tab.attribute(css(".dots"), "d") else "").contains("M{x} {y}h0")
}

test "a board that doesn't settle isn't on the chart" {
  tab = open_sample("27.0")
  expect tab.count(css(".now")) == 1
  unsettle_the_board(tab)
  settle()
  expect tab.count(css(".now")) == 0 and tab.count(css("#tradeoff .letter")) == 1
}

test "the chart's count is of what the piping allows, and adds what was overloaded" {
  set_time_limit(120s)
  tab = open_sample("27.0")
  set_limits(tab, "45.0", "")
  expect tab.texts(css(".census"))
    == ["Tried 1,944 arrangements, and left out 8 that didn't settle and 986 that were overloaded."]
  expect open_piped_sample().texts(css(".census"))
    == ["Tried 18 arrangements that the piping allows."]
}

test "ten tanks with piping and a limit are counted and advised" {
  tab = open_piped_north_line()
  expect tab.texts(css(".census")) == [
    "Tried 1,024 arrangements that the piping allows, "
      + "and left out 381 that didn't settle and 354 that were overloaded.",
  ]
  expect promised(tab) == "30.6% 92.1% 30.6% 92.3%"
  expect [1, 2].map(at => tab.count(css("#advice ol > li:nth-child({at}) .moves li"))) == [2, 4]
}

fn dot_count(tab: BrowserTab) -> Int {
  (tab.attribute(css(".dots"), "d") else "").bytes.count(byte => byte == 'M')
}

test "what's overloaded has no dot and isn't on the line, and such a board is drawn hollow" {
  tab = open_piped_sample()
  expect dot_count(tab) > 0 and tab.count(css(".now.overloaded")) == 0
  set_limits(tab, "", "10.0")
  expect dot_count(tab) == 0 and (tab.attribute(css(".frontier"), "d") else "") == ""
  expect tab.count(css(".now.overloaded")) == 1
}

test "a tank that's held by the keys marks where it would put the board" {
  tab = open_sample("27.0")
  tab.press_in("Move Tank 4", "space")
  tab.press("left")
  expect centre(tab, "#tradeoff .ghost") == spot(25.7, 89.2)
    and centre(tab, ".now") == spot(26.4, 88.7)
  tab.press("escape")
  expect tab.count(css("#tradeoff .ghost")) == 0
}

// What the letters cover, of the axes' labels and titles and of each other.
fn covered(tab: BrowserTab) -> List<Text> {
  discs = tab.bounding_boxes(css("#tradeoff .letter circle:not(.spot)"))
  labels = css("#tradeoff :is(.recovery, .lost, .purity, .title)")
  (words, boxes) = (tab.texts(labels), tab.bounding_boxes(labels))
  var found = List<Text>()
  for i, disc in discs {
    for j, box in boxes {
      if disc.overlaps(box) { found.push("{figures.letter(i)} covers {words[j]}") }
    }

    for j in 0..i {
      if disc.overlaps(discs[j]) { found.push("{figures.letter(i)} covers {figures.letter(j)}") }
    }
  }

  found
}

test "four letters near the top right corner keep clear of the labels and of each other" {
  set_time_limit(120s)
  tab = open_north_line()
  expect tab.count(css("#tradeoff .letter")) == 4 and covered(tab) == []
}

// The targets take the letters from one side of the chart to the other, with up to seven at once.
test "no letter covers a label or another letter, wherever the target is" {
  set_time_limit(120s)
  tab = open_plant(if each(false, true) { ten_sizes() } else { sample_plant }, sample_ore, "27.0")
  var found = List<Text>()
  for target in ["0", "13", "20", "27", "30", "32", "33", "33.8", "34.5"] {
    tab.type("Purity target", target)
    found.extend(covered(tab).map(clash => "{clash} at {target}%"))
  }

  expect found == []
}
