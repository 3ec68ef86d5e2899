// The figures here come from the Python reference.
import random
import test_tabs { BrowserTab, css }
import ./helpers { piped_sample }
import ./pages { open_piped_sample, open_plant, open_sample, promised, spot, target_field }
import ./sample { sample_ore }

with test_tabs

test "the slider sets the target, which changes the suggestions and is remembered" {
  tab = open_sample("27.0")
  tab.type("Purity target", "20")
  expect promised(tab) == "25.7% 89.2% 20.0% 91.6%"
  tab.reload()
  expect tab.value(target_field) == "20.0"
}

test "a typed target is taken at Enter or on leaving the field, and is remembered" {
  tab = open_piped_sample()
  tab.type(target_field, "33")
  expect tab.texts(css("#purity .note")) == ["0.6 short of the 27.0% target"]
  tab.press(each("enter", "tab"))
  expect tab.value("Purity target") == "33"
  expect promised(tab) == "28.4% 88.9% 32.2% 80.5%"
  tab.reload()
  expect tab.value(target_field) == "33.0"
}

test "a typed target can be beyond the chart" {
  tab = open_piped_sample()
  for (entry, note) in [
    ("100", "73.6 short of the 100.0% target"),
    ("0", "Meets the 0.0% target"),
  ] {
    tab.type(target_field, entry)
    tab.press("enter")
    expect tab.texts(css("#purity .note")) == [note]
  }
}

test "a typed target that isn't in tenths from 0 to 100 is refused, and the old one stays" {
  set_time_limit(120s)
  tab = open_plant(piped_sample(), sample_ore, "33.0")
  for entry in ["101", "abc", "100.1", "-1", "27.25"] {
    tab.type(target_field, entry)
    tab.press("enter")
    expect tab.has_text(css("#notices"), "in tenths from 0 to 100")

    // What was refused stays in the field to be mended, until the focus leaves.
    tab.press("tab")
    tab.click("Dismiss")
    expect tab.texts(css("#purity .note")) == ["6.6 short of the 33.0% target"]
    expect tab.value(target_field) == "33.0"
  }

  // A field that's left blank just goes back.
  tab.type(target_field, "")
  tab.press("tab")
  expect tab.value(target_field) == "33.0"
}

test "dragging on the chart sets the target, until the button is let go" {
  tab = open_sample("27.0")
  tab.resize(1440, 1000)
  chart = css("#tradeoff svg")
  tab.point_at(chart, spot(15.0, 0.0).0, 100.0)
  tab.pointer_down()
  tab.point_at(chart, spot(30.0, 0.0).0, 100.0)
  expect tab.value(target_field) == "30.0"
  tab.pointer_up()
  tab.point_at(chart, spot(20.0, 0.0).0, 100.0)
  expect tab.value(target_field) == "30.0"
}

test "a finger that scrolls the page from the chart leaves the target alone" {
  tab = open_sample("27.0")
  tab.resize(390, 800)
  chart = css("#tradeoff svg")
  tab.finger_down(chart, 80.0, 200.0)
  tab.finger_move(chart, 82.0, 100.0)
  tab.finger_up()
  expect tab.value(target_field) == "27.0"
}

test "a finger on the chart sets the target, by a tap or by sliding sideways" {
  tab = open_sample("27.0")
  tab.resize(1440, 1000)
  chart = css("#tradeoff svg")
  tab.finger_down(chart, spot(15.0, 0.0).0, 100.0)
  tab.finger_up()
  expect tab.value(target_field) == "15.0"
  tab.finger_down(chart, spot(20.0, 0.0).0, 100.0)
  tab.finger_move(chart, spot(30.0, 0.0).0, 104.0)
  tab.finger_up()
  expect tab.value(target_field) == "30.0"

  // A later scroll keeps that one.
  tab.finger_down(chart, spot(20.0, 0.0).0, 200.0)
  tab.finger_move(chart, spot(20.0, 0.0).0, 100.0)
  tab.finger_up()
  expect tab.value(target_field) == "30.0"
}

const slider = "Purity target"
const heading = css("#advice h2")

test "a typed target outlasts a scroll that starts on the chart or the slider" {
  tab = open_sample("27.0", device: :phone)
  tab.type(target_field, "30")
  start = each(css("#tradeoff svg"), slider)
  tab.finger_down(start, 60.0, 10.0)
  tab.finger_move(start, 60.0, -90.0)
  tab.finger_up()
  expect tab.value(target_field) == "30"
  tab.tap(heading)
  expect tab.stored(:local, "target") == "30.0"
  expect promised(tab) == "30.4% 86.8% 30.0% 87.9%"
}

test "a finger on the slider overrules a target that was typed before it" {
  tab = open_sample("27.0", device: :phone)
  tab.type(target_field, "30")
  tab.tap(slider)
  expect tab.value(target_field) == "17.5"
  tab.tap(heading)
  expect tab.value(target_field) == "17.5" and tab.stored(:local, "target") == "17.5"
  tab.reload()
  expect tab.value(target_field) == "17.5"
}

test "an arrow key on the slider steps from a target that was typed before it" {
  tab = open_sample("27.0")
  tab.type(target_field, "30")
  tab.press_in(slider, "right")
  expect tab.value(target_field) == "30.1"
  expect promised(tab) == "30.4% 86.8% 30.2% 87.4% 30.1% 87.8%"
}

test "a click on the chart overrules a target that was typed before it" {
  tab = open_sample("27.0")
  tab.type(target_field, "30")
  tab.point_at(css("#tradeoff svg"), spot(20.0, 0.0).0, 100.0)
  tab.pointer_down()
  tab.pointer_up()
  expect tab.value(target_field) == "20.0"
  tab.click(heading)
  expect tab.value(target_field) == "20.0"
  tab.reload()
  expect tab.value(target_field) == "20.0"
}

type Step =
  | enter
  | leave
  | tap_chart
  | slide_on_chart
  | slide_slider
  | scroll_from_chart
  | scroll_from_slider
  | scroll_from_caption

fn swipe(tab: BrowserTab, part: Str, from: (F64, F64), to: (F64, F64)) {
  tab.finger_down(part, from.0, from.1)
  tab.finger_move(part, to.0, to.1)
  tab.finger_up()
}

// Returns the target that the step chooses, if it does. A scroll leans this far to one side.
fn Step.carry_out(self, tab: BrowserTab, lean: F64) -> F64? {
  chart = css("#tradeoff svg")
  match self {
    :enter => tab.press_in(target_field, "enter")
    :leave => tab.tap(heading)
    :tap_chart => {
      tab.finger_down(chart, spot(15.0, 0.0).0, 100.0)
      tab.finger_up()
      return 15.0
    }
    :slide_on_chart => {
      swipe(tab, chart, spot(20.0, 80.0), spot(27.0, 79.0))
      return 27.0
    }
    :slide_slider => {
      swipe(tab, slider, (10.0, 10.0), (tab.bounding_box(slider).width / 2.0, 12.0))
      return 17.5
    }
    :scroll_from_chart => swipe(tab, chart, (200.0, 150.0), (200.0 + lean, 50.0))
    :scroll_from_slider => swipe(tab, slider, (60.0, 10.0), (60.0 + lean, -90.0))
    :scroll_from_caption => swipe(tab, css(".census"), (100.0, 5.0), (100.0 + lean, -95.0))
  }

  none
}

// Most steps come just after something is typed, which may not be a target.
test "the target is the last valid one that was chosen, and scrolling changes nothing" {
  set_time_limit(120s)
  var draws = random.new(each(1, 2, 3))
  tab = open_sample("27.0", device: :phone)
  tab.resize(390, 2400)
  var taken = 27.0, in_field = 27.0
  for _ in 0..24 {
    if draws.below(3) > 0 {
      in_field = [30.0, 22.5, 101.0][draws.below(3)]
      tab.type(target_field, "{in_field}")
    }

    step = Step.all[draws.below(Step.all.size)]
    if step.carry_out(tab, [0.0, 70.0, -40.0][draws.below(3)]) is some(chosen) {
      (taken, in_field) = (chosen, chosen)
    }

    if step is :enter | :leave and in_field <= 100.0 { taken = in_field }
    if step == :leave { in_field = taken }
    expect tab.value(target_field).to_float() == in_field
    expect tab.value(slider).to_float() == taken
      and tab.stored(:local, "target")?.to_float() == taken
  }
}

test "a slide that's interrupted leaves the target as it was" {
  tab = open_sample("27.0", device: :phone)
  part = each(css("#tradeoff svg"), slider)
  tab.finger_down(part, 20.0, 10.0)
  tab.finger_move(part, 100.0, 10.0)
  expect tab.value(target_field) != "27.0"
  tab.cancel_touch()
  expect tab.value(target_field) == "27.0" and tab.value(slider) == "27"
}
