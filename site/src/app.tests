import test_tabs { BrowserTab, css, open_tab, role }
import ./pages {
  board_of, choose, headline, offered, open_sample, outage_rows, sample_board, sample_headline,
  set_limits, settle, summary_of, target_field, unsettle_the_board,
}

with test_tabs

test "the README's example runs as it's shown" {
  tab = open_tab("/")
  settle()
  expect headline(tab) == sample_headline and tab.value(target_field) == "27.0"
  choose(tab, "Tank 9", "Move to scavenger")
  expect headline(tab) == "28.4 | 88.9 | 14.4 | Settled"
  tab.click("Undo")

  expect offered(tab)[1] == "Tank 5 from scavenger to rougher Tank 9 from cleaner to scavenger"
  tab.click("Apply suggestion B")
  expect headline(tab) == "27.8 | 89.2 | 14.0 | Settled"
  expect summary_of(tab).starts_with("Leave it as it is.")

  row = outage_rows(tab)[4]
  expect row.name == "Tank 6" and row.moves == "None does better" and row.cost == "+4.6"
  choose(tab, "Tank 6", "Take out of service")
  expect headline(tab) == "27.5 | 85.7 | 18.6 | Settled"
}

test "the help gives the tolerance, the limit on passes and the price of purity" {
  tab = open_tab("/")
  tab.click("How it works")
  expect tab.has_text(role(:dialog), "0.01% of the feed")
    and tab.has_text(role(:dialog), "in 100 passes")
    and tab.has_text(role(:dialog), "a point of purity is worth 5 points of recovery")
  tab.click("Close")
  expect tab.count(css("dialog")) == 0
}

test "the help explains piping, pumps and what can run" {
  tab = open_tab("/")
  tab.click("How it works")
  expect [
    "which duties it's piped for",
    "overloaded if either is over its limit",
    "can run if",
  ].all(words => tab.has_text(role(:dialog), words))
}

test "the help explains Back in service" {
  tab = open_tab("/")
  tab.click("How it works")
  expect tab.has_text(role(:dialog), "Back in service, at the top of its menu, puts it at the foot")
}

table Form | field: Str {
  ore      | "Dry tonnes an hour"
  pumps    | "Cleaner tail, t/h"
  new_tank | "Name"
  old_tank | "Volume, m³"
}

fn Form.open(self, tab: BrowserTab) {
  match self {
    :ore => tab.click("Ore and rates")
    :pumps => tab.click("Pumps")
    :new_tank => tab.click("Add a tank")
    :old_tank => choose(tab, "Tank 4", "Edit…")
  }
}

test "what's typed in any form outlasts a click outside, and a reload asks first" {
  set_time_limit(120s)
  form = each(Form.all)
  tab = open_tab("/")
  tab.resize(1440, 1000)
  form.open(tab)
  tab.type(form.field, "450")
  tab.point_at(css("dialog"), -10.0, 100.0)
  tab.pointer_down()
  tab.pointer_up()
  expect tab.count(role(:dialog)) == 1 and tab.value(form.field) == "450"
  tab.reload()
  expect tab.browser_messages() == ["Leave site?"]
}

test "a reload asks nothing if the form is untouched, cancelled or saved" {
  set_time_limit(120s)
  form = each(Form.all)
  tab = open_tab("/")
  form.open(tab)
  if each(none, some("Cancel"), some("Save")) is some(button) {
    tab.type(form.field, "450")
    tab.click(button)
  }

  tab.reload()
  expect tab.browser_messages().is_empty()
}

test "the page fits a phone, a tablet and a laptop" {
  tab = open_tab("/")
  settle()
  for width in [360, 800, 1280, 1366] {
    tab.resize(width, 800)
    expect not tab.overflows_horizontally(css("html"))
    expect not tab.overflows_horizontally(css(".duty-scavenger li:first-child .work"))
  }
}

test "the toolbar is one row on a small phone" {
  tab = open_tab("/")
  tab.resize(360, 800)
  expect tab.bounding_box("More").y < tab.bounding_box("Undo").y + 10.0
}

// The widths include those on each side of a change in the layout, where the tiles are narrowest.
test "no headline is cut off at any width, and no name makes the page spill over" {
  set_time_limit(120s)
  tab = open_tab("/")
  if each(false, true) {
    unsettle_the_board(tab)
  } else {
    if each(false, true) { set_limits(tab, "0.1", "0.1") }
    choose(tab, "Tank 3", "Edit…")
    tab.type("Name", "W".repeat(60))
    tab.click("Save")
  }

  settle()
  var too_wide = List<Text>()
  for width in [360, 390, 420, 760, 761, 800, 900, 901, 1024, 1260, 1261, 1330, 1331, 1440] {
    tab.resize(width, 800)
    for part in [".scoreboard dd", "html"] {
      if tab.overflows_horizontally(css(part)) { too_wide.push("{part} at {width}") }
    }
  }

  expect too_wide == []
}

// These are the parts that a finger can work.
const controls: List<Text> = [
  "#tradeoff svg",
  "#tradeoff [type=range]",
  "#typed-target",
  ".duty-scavenger li:first-child .tank",
  "#advice li:first-child button",
]

test "a finger that scrolls the page changes nothing, wherever it lands and however it slants" {
  set_time_limit(120s)
  tab = open_sample("27.0")

  // This is tall enough for the finger to stay on the screen, and shorter than the page.
  tab.resize(390, 2400)
  control = css(each(controls))
  tab.finger_down(control, 20.0, 8.0)
  (across, down) = each((0.0, -40.0), (60.0, -100.0), (-10.0, 100.0))
  tab.finger_move(control, 20.0 + across, 8.0 + down)
  tab.finger_up()
  expect tab.value(target_field) == "27.0" and board_of(tab) == sample_board
}

test "clicking and typing at random never breaks the page" {
  set_time_limit(120s)
  tab = open_tab("/")

  // The whole page fits this window. An open menu follows a scroll a frame later, and the random
  // steps can click within that frame, as no person could.
  tab.resize(1440, 2600)
  tab.run_random_steps(50)
}
