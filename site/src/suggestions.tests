// The figures here come from the Python reference.
import test_tabs { BrowserTab, css, open_tab, role }
import ./advice { advise }
import ./arrangement { Arrangement }
import ./circuit { balance }
import ./helpers { FewTanks, piped, plant_of, rigid_sample, small_plant, ten_sizes, with_survey }
import ./pages {
  Device, as_saved, board_of, choose, headline, offered, open_north_line, open_piped_sample,
  open_plant, open_sample, promised, results, set_limits, settle, stop_the_rougher, summary_of,
  target_field, unsettle_the_board,
}
import ./ore { Ore }
import ./plant { Duty, Plant }
import ./sample { sample_ore, sample_plant }
import ./score { Target }

with test_tabs

test "with a tank out, each suggestion says what to move and what comes of it" {
  tab = open_tab("/")
  expect summary_of(tab) == "Trying every arrangement…"
  settle()
  expect tab.texts(css("#advice h2")) == ["Suggestions while Tank 3 is out"]
  expect offered(tab) == [
    "Tank 9 from cleaner to rougher",
    "Tank 5 from scavenger to rougher Tank 9 from cleaner to scavenger",
  ]
  expect results(tab) == [
    "28.2% pure, 89.0% recovered, saves 0.4 t/day",
    "27.8% pure, 89.2% recovered, saves 0.6 t/day",
  ]
}

test "applying the best suggestion gives what it promised, and leaves nothing to suggest" {
  tab = open_sample("27.0")
  tab.click("Apply suggestion B")
  expect board_of(tab) == "125|469|78|3" and headline(tab) == "27.8 | 89.2 | 14.0 | Settled"
  expect offered(tab) == []
  expect summary_of(tab) == "Leave it as it is. Nothing that meets the 27.0% target recovers more."
}

test "a loss that's too small to show still says that it's more" {
  pilot = plant_of([(1, :rougher), (1, :rougher), (1, :scavenger), (1, :cleaner)])
  tab = open_plant(pilot, Ore { ..sample_ore, feed_rate: 3.0 }, "20.0")
  expect headline(tab).starts_with("19.9 | 91.0 |")
  expect results(tab) == ["23.5% pure, 88.3% recovered, loses under 0.1 t/day more"]
}

test "a saving that's too small to show still says that it's a saving" {
  tab = open_sample("27.0")
  tab.click("Apply suggestion A")
  expect headline(tab).starts_with("28.2 | 89.0 |")
  expect results(tab) == [
    "27.8% pure, 89.1% recovered, saves under 0.1 t/day",
    "27.8% pure, 89.2% recovered, saves 0.2 t/day",
  ]
}

test "a suggestion loses more than the board, loses the same, or saves" {
  tab = open_sample("27.0")
  choose(tab, "Tank 9", "Move to scavenger")
  expect headline(tab) == "28.4 | 88.9 | 14.4 | Settled"
  tab.type("Purity target", "29.0")
  expect results(tab) == [
    "30.0% pure, 85.0% recovered, loses 5.0 t/day more",
    "29.2% pure, 88.9% recovered, loses the same",
    "29.0% pure, 89.0% recovered, saves 0.1 t/day",
  ]
}

// The feeds go from a pilot plant's, where every loss shows as 0.0 or 0.1, to a large plant's.
test "the words on a suggestion's loss agree with the figures that it and the board show" (
  tanks: FewTanks,
  target: Target,
) {
  ore = Ore { ..sample_ore, feed_rate: each(3.0, 60.0, 600.0) }
  plant = small_plant(tanks)
  present = balance(ore, Arrangement.of(plant))
  if not present.is_settled { return }
  for suggestion in advise(with_survey(ore, plant), target) {
    more = tenths(suggestion.copper_lost) - tenths(present.copper_lost())
    gain = suggestion.score.recovery - tenths(present.recovery())
    expect loss(suggestion, present) == match (more.units.clamp(-1, 1), gain.units.clamp(-1, 1)) {
      (1, _) => "loses {more} t/day more"
      (-1, _) => "saves {-more} t/day"
      (_, -1) => "loses under 0.1 t/day more"
      (_, 1) => "saves under 0.1 t/day"
      else => "loses the same"
    }
  }
}

test "a double click applies one suggestion" {
  tab = open_sample("27.0")
  tab.double_click("Apply suggestion A")
  settle()
  expect board_of(tab) == "129|456|78|3" and not offered(tab).is_empty()
}

test "with a target typed but not yet taken, Apply makes the moves that stood beside it" {
  set_time_limit(120s)
  device = each(Device.all)
  (typed, letter, board, result) = each(
    ("25", "A", "129|456|78|3", "28.2 | 89.0 |"),
    ("27.5", "A", "129|456|78|3", "28.2 | 89.0 |"),
    ("29", "A", "129|456|78|3", "28.2 | 89.0 |"),
    ("30", "A", "129|456|78|3", "28.2 | 89.0 |"),
    ("29", "B", "125|469|78|3", "27.8 | 89.2 |"),
  )
  tab = open_sample("27.0", device: device)
  tab.type(target_field, typed)
  button = "Apply suggestion {letter}"
  if device.has_touch { tab.tap(button) } else { tab.click(button) }
  expect board_of(tab) == board and headline(tab).starts_with(result)
  expect tab.stored(:local, "target")?.to_float() == typed.to_float()
}

table Means | device: Device {
  mouse     | :laptop
  finger    | :phone
  space_bar | :laptop
}

fn hold(tab: BrowserTab, means: Means, button: Str) {
  match means {
    :mouse => {
      tab.hover(button)
      tab.pointer_down()
    }
    :finger => tab.finger_down(button, 20.0, 12.0)
    :space_bar => {
      tab.focus(button)
      tab.key_down("space")
    }
  }
}

fn let_go(tab: BrowserTab, means: Means) {
  match means {
    :mouse => tab.pointer_up()
    :finger => tab.finger_up()
    :space_bar => tab.key_up("space")
  }
}

// As in "Tank 9 to rougher", for each tank on the board.
fn duties(tab: BrowserTab) -> List<Text> {
  Duty.all.flat_map(duty => {
    tab.texts(css(".duty-{duty.name} .tank strong")).map(name => "{name} to {duty.name}")
  })
}

fn listed_moves(tab: BrowserTab, place: Int) -> List<Text> {
  moves = "#advice ol > li:nth-child({place}) .moves"
  (names, duties) = (tab.texts(css("{moves} b")), tab.texts(css("{moves} span:last-child")))
  List.filled_by(names.size, i => "{names[i]} to {duties[i]}").sorted()
}

fn moves_since(tab: BrowserTab, before: [Text]) -> List<Text> {
  duties(tab).filter(it => not before.has(it)).sorted()
}

// Each pair is the target that's shown and the one that's typed. They shorten the list, lengthen
// it, change its moves, and keep its first move under a sentence of another length.
test "whatever target is typed, a press on Apply takes it, and makes just the moves beside it" {
  set_time_limit(120s)
  (shown, typed) = each(("27.0", "0"), ("27.0", "34"), ("34.0", "20"), ("34.0", "29"))
  (means, place) = (each(Means.mouse, Means.finger), each(1, 2))
  tab = open_sample(shown, device: means.device)
  tab.type(target_field, typed)
  (before, listed) = (duties(tab), listed_moves(tab, place))
  hold(tab, means, css("#advice ol > li:nth-child({place}) button"))
  let_go(tab, means)
  expect not listed.is_empty() and moves_since(tab, before) == listed
  expect tab.stored(:local, "target") == "{typed}.0"
}

test "if the suggestions change while Apply is held, it makes the moves that it had, or none" {
  set_time_limit(120s)
  (means, place) = (each(Means.all), each(1, 2))
  tab = open_sample("27.0", device: means.device)
  listed = listed_moves(tab, place)
  hold(tab, means, css("#advice ol > li:nth-child({place}) button"))
  match each(0..3) {
    0 => tab.store(:local, "target", "29.0")
    1 => tab.store(:local, "target", "20.0")
    else => tab.store(:local, "setup", as_saved(rearranged_sample(), sample_ore))
  }

  before = duties(tab)
  expect listed_moves(tab, place) != listed
  let_go(tab, means)
  expect [[], listed].has(moves_since(tab, before))
}

fn rearranged_sample() -> Plant {
  var plant = copy sample_plant
  plant.assign("Tank 1", :cleaner)
  plant
}

test "a board that doesn't settle is explained, and offered a way out" {
  tab = open_sample("27.0")
  unsettle_the_board(tab)
  settle()
  expect tab.has_text(role(:alert), "The cleaner's froth is full")
  expect offered(tab) == ["Tank 6 from scavenger to cleaner Tank 9 from cleaner to scavenger"]
  tab.click("Apply suggestion A")
  expect headline(tab).starts_with("28.1 | 91.0 |") and tab.count(css("#advice .alert")) == 0
}

test "copper that hardly floats in the cleaner is flagged, and the way out gives its whole loss" {
  tab = open_sample("27.0")
  choose(tab, "Tank 3", "Move to rougher")
  tab.click("Ore and rates")
  tab.type(css("dialog .duty-cleaner .mineral"), "0.001")
  tab.click("Save")
  settle()
  expect tab.texts(css("#advice .alert")) == [
    "This arrangement doesn't settle. The copper that's sent back is still changing. "
      + "So little of what floats can leave as concentrate that it keeps going round.",
  ]
  expect results(tab) == ["28.1% pure, 88.4% recovered, loses 15.1 t/day"]
}

test "a target that can't be reached says so" {
  tab = open_sample("34.0")
  expect summary_of(tab)
    == "No arrangement that settles reaches 34.0% with all these tanks working. "
      + "Each is the best trade of purity and recovery for its moves."
  expect offered(tab)[0] == "Tank 7 from cleaner to scavenger"
  expect offered(tab)[1] == "Tank 8 from cleaner to scavenger Tank 9 from cleaner to scavenger"
  expect promised(tab) == "29.5% 88.8% 32.2% 80.5% 32.3% 80.8% 32.4% 80.6%"
  expect tab.has_text(css("#advice li:last-child .result"), "loses 10.6 t/day more")

  tab.click("Apply suggestion D")
  expect headline(tab) == "32.4 | 80.6 | 25.2 | Settled" and offered(tab) == []
  expect summary_of(tab)
    == "No arrangement that settles reaches 34.0% with all these tanks working, "
      + "and none is a better trade of purity and recovery than this one."
}

test "a target that's out of reach says what ruled arrangements out, and only if anything did" {
  tab = open_piped_sample()
  tab.type("Purity target", "33.0")
  out_of_reach = "No arrangement that can run reaches 33.0% with all these tanks working. "
    + "Each is the best trade of purity and recovery for its moves."
  expect summary_of(tab)
    == "{out_of_reach} The piping ruled some arrangements out. Idling Tank 7 and making 1 more move "
      + "gives 33.4% pure and 63.7% recovered, which meets the target. See its row in the outage table."
  expect promised(tab) == "28.4% 88.9% 32.2% 80.5%"
  set_limits(tab, "", "20.0")
  expect summary_of(tab)
    == "{out_of_reach} The piping and the pumps' limits ruled some arrangements out."
  tab.click("Apply suggestion A")
  expect summary_of(tab).starts_with(
    "No arrangement that can run reaches 33.0% with all these tanks working, and none is"
  ) and summary_of(tab).ends_with("ruled some arrangements out.")
}

test "limits that rule nothing out aren't blamed, nor is the piping of a tank that's out" {
  tab = open_plant(piped(sample_plant, "rsc rsc r rsc rsc rsc rsc rsc rsc"), sample_ore, "33.5")
  set_limits(tab, "100000", "100000")
  expect summary_of(tab) == "Each meets 33.5%, and is the best for its number of moves."
  set_limits(tab, "45.0", "")
  expect summary_of(tab)
      .starts_with("No arrangement that can run reaches 33.5% with all these tanks working.")
    and summary_of(tab).ends_with(" The pumps' limits ruled some arrangements out.")
}

test "a target that's met says whether the piping or the pumps ruled arrangements out" {
  met = "Each meets 27.0%, and is the best that can run for its number of moves."
  expect summary_of(open_piped_sample()) == "{met} The piping ruled some arrangements out."
  tab = open_tab("/", browser: "another")
  set_limits(tab, "45.0", "")
  expect summary_of(tab) == "{met} The pumps' limits ruled some arrangements out."
}

test "a board that's the best within its piping isn't called the best there could be" {
  tab = open_piped_sample()
  tab.click("Apply suggestion B")
  expect summary_of(tab)
    == "Leave it as it is. Nothing that can run and meets the 27.0% target recovers more. "
      + "The piping ruled some arrangements out."
}

test "if nothing can run, the sentence above the suggestions says so" {
  tab = open_piped_sample()
  set_limits(tab, "", "10.0")
  expect offered(tab) == []
  expect summary_of(tab)
    == "Nothing can run with all these tanks working. The piping and the pumps' limits ruled "
      + "arrangements out, and none is left that settles and makes a concentrate. Idling Tank 1 and "
      + "making 1 more move gives 29.2% pure and 75.6% recovered, which meets the target. "
      + "See its row in the outage table."

  no_rougher = open_plant(piped(plant_of([(50, :cleaner)]), "sc"), sample_ore, "27.0")
  expect summary_of(no_rougher)
    .starts_with("Nothing can run with all these tanks working. The piping ruled arrangements out")
}

test "if nothing floats in the rougher, nothing can run, and no tank or pipe is named" {
  tab = open_sample("27.0")
  stop_the_rougher(tab)
  expect summary_of(tab)
    == "Nothing can run with all these tanks working. "
      + "No arrangement of them settles and makes a concentrate."
}

test "a target that's out of reach names the best tank to idle for it, if there is one" {
  tab = open_plant(rigid_sample(), sample_ore, "27.0")
  out_of_reach = "with all these tanks working, and none is a better trade of purity and recovery "
    + "than this one. The piping ruled some arrangements out."
  expect offered(tab) == []
  expect summary_of(tab)
    == "No arrangement that can run reaches 27.0% {out_of_reach} Idling Tank 8 gives 28.3% pure "
      + "and 87.5% recovered, which meets the target. See its row in the outage table."

  tab.type("Purity target", "29.0")
  expect summary_of(tab).contains("Idling Tank 7 gives 29.3% pure and 86.6% recovered, which meets")
  tab.type("Purity target", "30.0")
  expect summary_of(tab) == "No arrangement that can run reaches 30.0% {out_of_reach}"
  tab.type("Purity target", "26.0")
  expect summary_of(tab)
    == "Leave it as it is. Nothing that can run and meets the 26.0% target recovers more. "
      + "The piping ruled some arrangements out."

  choose(tab, "Tank 8", "Take out of service")
  expect headline(tab) == "28.3 | 87.5 | 16.3 | Settled"
}

test "if nothing can run, the sentence names a tank to idle, and says if that misses the target" {
  tab = open_plant(rigid_sample(), sample_ore, "27.0")
  stuck = "Nothing can run with all these tanks working. The piping and the pumps' limits ruled "
    + "arrangements out, and none is left that settles and makes a concentrate."
  set_limits(tab, "45.0", "")
  expect summary_of(tab)
    == "{stuck} Idling Tank 6 gives 26.0% pure and 85.1% recovered, which misses the target. "
      + "See its row in the outage table."
  set_limits(tab, "5.0", "")
  expect summary_of(tab) == stuck
}

test "if idling a tank takes more moves, the sentence says so, and points to the row with them" {
  tab = open_piped_sample()
  set_limits(tab, "45.0", "15.0")
  expect summary_of(tab).ends_with(
    " Idling Tank 1 and making 2 more moves gives 28.2% pure and 79.6% recovered, which meets the "
      + "target. See its row in the outage table."
  )

  tab.click("See its row in the outage table.")
  row = tab.texts(css("#outlook tr:focus-within td"))
  expect row[0] == "Tank 1" and row[2].split_text(", ").list().size == 2
  expect row[3] == "28.2% pure, 79.6% recovered"
}

test "a board that has paid too much for its purity is offered a less pure one" {
  tab = open_sample("34.0")
  choose(tab, "Tank 7", "Move to scavenger")
  choose(tab, "Tank 8", "Move to scavenger")
  expect headline(tab).starts_with("33.6 | 64.2 |")
  expect offered(tab)[0] == "Tank 8 from scavenger to cleaner"
  expect results(tab)[0] == "29.5% pure, 88.8% recovered, saves 31.9 t/day"
}

test "with every tank out there's nothing to arrange" {
  tab = open_tab("/")
  for number in [1, 2, 4, 5, 6, 7, 8, 9] { choose(tab, "Tank {number}", "Take out of service") }
  settle()
  expect tab.texts(css("#advice h2")) == ["Suggestions while 9 tanks are out"]
  expect summary_of(tab) == "No tank is in service, so there's nothing to arrange."
}

test "making a suggestion's listed moves by hand gives the figures that it promised" {
  tab = open_sample(each("27.0", "32.0"))
  card = "#advice ol > li:nth-child({each(1, 2)})"
  given = tab.texts(css("{card} .result b")).map(figure => figure.replace("%", ""))
  names = tab.texts(css("{card} .moves b"))
  duties = tab.texts(css("{card} .moves span:last-child"))
  for i, name in names { choose(tab, name, "Move to {duties[i]}") }
  expect headline(tab).starts_with("{given[0]} | {given[1]} |")
  expect headline(tab).ends_with("Settled")
}

// What lies outside the list or its panel is cut off, or has to be scrolled to with no sign of it.
fn is_whole(tab: BrowserTab, part: Str) -> Bool {
  frames = ["#advice ol", "#advice"].map(frame => tab.bounding_box(css(frame)))
  tab.bounding_boxes(css(part)).all(box => frames.all(frame => {
    box.y >= frame.y - 0.5 and box.y + box.height <= frame.y + frame.height + 0.5
  }))
}

test "the last of four suggestions can be seen, with its figures and its Apply" {
  set_time_limit(120s)
  is_sample = each(true, false)
  tab = if is_sample { open_sample("34.0") } else { open_north_line() }
  tab.resize(1280, 800)
  last = "#advice ol > li:nth-child(4)"
  expect tab.texts(css("{last} .result b")).join(" ")
    == if is_sample { "32.4% 80.6%" } else { "30.0% 93.2%" }
  expect is_whole(tab, "{last} .result") and is_whole(tab, "{last} button")
}

// These targets give lists of up to seven, and the widths cover each of the page's layouts.
test "no suggestion is cut off, however many there are and whatever the width" {
  set_time_limit(120s)
  tab = open_plant(ten_sizes(), sample_ore, "27.0")
  var cut_off = List<Text>()
  for target in ["20.0", "27.0", "34.5"] {
    tab.type("Purity target", target)
    for width in [360, 800, 1280, 1920] {
      tab.resize(width, 800)
      if not is_whole(tab, "#advice ol > li") { cut_off.push("{target}% at {width}") }
    }
  }

  expect offered(tab).size == 7 and cut_off == []
}
