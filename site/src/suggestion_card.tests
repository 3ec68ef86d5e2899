// The figures here come from the Python reference.
import test_tabs { BrowserTab, css }
import ./pages { Device, as_saved, board_of, headline, offered, open_sample, settle, target_field }
import ./plant { Duty, Plant }
import ./sample { sample_ore, sample_plant }

with test_tabs

test "a double click applies one suggestion" {
  tab = open_sample("27.0")
  tab.double_click("Apply suggestion A")
  settle()
  expect board_of(tab) == "129|456|78|3" and not offered(tab).is_empty()
}

test "with a target typed but not yet taken, Apply makes the moves that stood beside it" {
  set_time_limit(120s)
  device = each(Device.all)
  (typed, letter, board, result) = each(
    ("25", "A", "129|456|78|3", "28.2 | 89.0 |"),
    ("27.5", "A", "129|456|78|3", "28.2 | 89.0 |"),
    ("29", "A", "129|456|78|3", "28.2 | 89.0 |"),
    ("30", "A", "129|456|78|3", "28.2 | 89.0 |"),
    ("29", "B", "125|469|78|3", "27.8 | 89.2 |"),
  )
  tab = open_sample("27.0", device: device)
  tab.type(target_field, typed)
  button = "Apply suggestion {letter}"
  if device.has_touch { tab.tap(button) } else { tab.click(button) }
  expect board_of(tab) == board and headline(tab).starts_with(result)
  expect tab.stored(:local, "target")?.to_float() == typed.to_float()
}

table Means | device: Device {
  mouse     | :laptop
  finger    | :phone
  space_bar | :laptop
}

fn hold(tab: BrowserTab, means: Means, button: Str) {
  match means {
    :mouse => {
      tab.hover(button)
      tab.pointer_down()
    }
    :finger => tab.finger_down(button, 20.0, 12.0)
    :space_bar => {
      tab.focus(button)
      tab.key_down("space")
    }
  }
}

fn let_go(tab: BrowserTab, means: Means) {
  match means {
    :mouse => tab.pointer_up()
    :finger => tab.finger_up()
    :space_bar => tab.key_up("space")
  }
}

// As in "Tank 9 to rougher", for each tank on the board.
fn duties(tab: BrowserTab) -> List<Text> {
  Duty.all.flat_map(duty => {
    tab.texts(css(".duty-{duty.name} .tank strong")).map(name => "{name} to {duty.name}")
  })
}

fn listed_moves(tab: BrowserTab, place: Int) -> List<Text> {
  moves = "#advice ol > li:nth-child({place}) .moves"
  (names, duties) = (tab.texts(css("{moves} b")), tab.texts(css("{moves} span:last-child")))
  List.filled_by(names.size, i => "{names[i]} to {duties[i]}").sorted()
}

fn moves_since(tab: BrowserTab, before: [Text]) -> List<Text> {
  duties(tab).filter(it => not before.has(it)).sorted()
}

// Each pair is the target that's shown and the one that's typed. They shorten the list, lengthen
// it, change its moves, and keep its first move under a sentence of another length.
test "whatever target is typed, a press on Apply takes it, and makes just the moves beside it" {
  set_time_limit(120s)
  (shown, typed) = each(("27.0", "0"), ("27.0", "34"), ("34.0", "20"), ("34.0", "29"))
  (means, place) = (each(Means.mouse, Means.finger), each(1, 2))
  tab = open_sample(shown, device: means.device)
  tab.type(target_field, typed)
  (before, listed) = (duties(tab), listed_moves(tab, place))
  hold(tab, means, css("#advice ol > li:nth-child({place}) button"))
  let_go(tab, means)
  expect not listed.is_empty() and moves_since(tab, before) == listed
  expect tab.stored(:local, "target") == "{typed}.0"
}

test "if the suggestions change while Apply is held, it makes the moves that it had, or none" {
  set_time_limit(120s)
  (means, place) = (each(Means.all), each(1, 2))
  tab = open_sample("27.0", device: means.device)
  listed = listed_moves(tab, place)
  hold(tab, means, css("#advice ol > li:nth-child({place}) button"))
  match each(0..3) {
    0 => tab.store(:local, "target", "29.0")
    1 => tab.store(:local, "target", "20.0")
    else => tab.store(:local, "setup", as_saved(rearranged_sample(), sample_ore))
  }

  before = duties(tab)
  expect listed_moves(tab, place) != listed
  let_go(tab, means)
  expect [[], listed].has(moves_since(tab, before))
}

fn rearranged_sample() -> Plant {
  var plant = copy sample_plant
  plant.assign("Tank 1", :cleaner)
  plant
}
