import test_tabs { BrowserTab, css, open_tab, role }
import ./helpers { FewTanks, is_over, piped_sample, small_plant, piped, ten_sizes, with_limits }
import ./pages {
  board_of, choose, headline, load_page, open_sample, open_saved, outage_rows, promised,
  sample_board, sample_headline, set_rock_rates, settle,
}

with test_tabs

test "a suggestion of several moves is undone and redone as one step" {
  tab = open_sample("27.0")
  expect tab.is_disabled("Undo") and tab.is_disabled("Redo")
  tab.click("Apply suggestion B")
  tab.click("Undo")
  expect board_of(tab) == sample_board and tab.is_disabled("Undo")
  tab.press("ctrl+shift+z")
  expect board_of(tab) == "125|469|78|3"
  tab.press("ctrl+z")
  tab.reload()
  expect board_of(tab) == sample_board
}

test "going back to the sample can be undone" {
  tab = open_tab("/")
  choose(tab, "Tank 3", "Move to cleaner")
  choose_the_sample(tab)
  tab.click("Replace them")
  expect board_of(tab) == sample_board
  tab.click("Undo")
  expect board_of(tab) == "12|456|7893|"
}

fn open_with_own_plant() -> BrowserTab {
  tab = open_tab("/")
  choose(tab, "Tank 1", "Edit…")
  tab.type("Volume, m³", "140")
  tab.click("Save")
  tab
}

fn choose_the_sample(tab: BrowserTab) {
  tab.click("More")
  tab.click("Go back to the sample plant")
}

fn first_volume(tab: BrowserTab) -> Text { tab.texts(css(".duty-rougher .volume"))[0] }

test "choosing the sample by a slip, and then reloading, doesn't lose the plant" {
  tab = open_with_own_plant()
  choose_the_sample(tab)
  tab.reload()
  expect first_volume(tab) == "140 m³"
}

test "going back to the sample asks first, and Cancel, Escape or a second Enter changes nothing" {
  set_time_limit(120s)
  tab = open_with_own_plant()
  own = tab.stored(:local, "setup")
  choose_the_sample(tab)
  expect tab.has_text(css("dialog"), "Your tanks and your ore will be replaced.")

  // Undo doesn't reach the plant behind the question.
  tab.press("ctrl+z")
  if each(none, some("escape"), some("enter")) is some(key) {
    tab.press(key)
  } else {
    tab.click("Cancel")
  }

  expect tab.count(css("dialog")) == 0 and tab.stored(:local, "setup") == own
  tab.reload()
  expect first_volume(tab) == "140 m³"
}

test "the sample replaces the tanks and the ore, even after a Cancel, and one Undo restores both" {
  tab = open_with_own_plant()
  set_rock_rates(tab, "0.004", "0.012", "0.012")
  own = tab.stored(:local, "setup")
  choose_the_sample(tab)
  tab.click("Cancel")
  choose_the_sample(tab)
  tab.click("Replace them")
  expect first_volume(tab) == "130 m³" and tab.stored(:local, "setup") == json.encode(first_setup)
  tab.click("Undo")
  expect first_volume(tab) == "140 m³" and tab.stored(:local, "setup") == own
}

test "two tabs keep each other's moves, and neither can undo the other's" {
  first = open_tab("/")
  second = open_tab("/")
  choose(first, "Tank 3", "Move to cleaner")
  choose(second, "Tank 1", "Take out of service")
  settle()
  expect board_of(first) == "2|456|7893|1" and board_of(second) == board_of(first)
  expect first.is_disabled("Undo") and not second.is_disabled("Undo")
}

test "a suggestion isn't applied over a change that this tab hasn't yet heard of" {
  tab = open_sample("27.0")
  var elsewhere = copy first_setup
  elsewhere.plant.assign("Tank 9", :out)
  tab.store(:local, "setup", json.encode(elsewhere), is_heard: false)
  tab.click("Apply suggestion A")
  expect board_of(tab) == "12|456|78|39"
}

test "a suggestion isn't applied to an ore that it wasn't worked out for" {
  tab = open_sample("27.0")
  elsewhere = Setup { ..first_setup, ore: Ore { ..sample_ore, feed_grade: 3.0 } }
  tab.store(:local, "setup", json.encode(elsewhere), is_heard: false)
  tab.click("Apply suggestion A")
  expect board_of(tab) == sample_board
}

test "a suggestion isn't applied to piping or pumps that it wasn't worked out for" {
  tab = open_sample("27.0")
  changed = each(piped_sample(), with_limits(sample_plant, Limits { scavenger_froth: 45.0 }))
  tab.store(:local, "setup", json.encode(Setup { ..first_setup, plant: changed }), is_heard: false)
  tab.click("Apply suggestion A")
  expect board_of(tab) == sample_board
}

test "Undo doesn't erase a change that this tab hasn't yet heard of" {
  tab = open_tab("/")
  choose(tab, "Tank 3", "Move to cleaner")
  elsewhere = Setup { ..first_setup, plant: sample_plant.with_out("Tank 9") }
  tab.store(:local, "setup", json.encode(elsewhere), is_heard: false)
  tab.click("Undo")
  expect board_of(tab) == "12|456|78|39" and tab.is_disabled("Undo")
}

test "resizing a tank doesn't put it back to work, when another tab has just taken it out" {
  tab = open_tab("/")
  choose(tab, "Tank 4", "Edit…")
  tab.type("Volume, m³", "75")
  elsewhere = Setup { ..first_setup, plant: sample_plant.with_out("Tank 4") }
  tab.store(:local, "setup", json.encode(elsewhere), is_heard: false)
  tab.click("Save")
  expect board_of(tab) == "12|56|789|34" and tab.value("Volume, m³") == "75"
  expect tab.is_visible("Another tab has just changed this. Check it, and save again.")
}

// This tab shows Tank 6 as having been a scavenger, and hasn't heard that the plant is now this
// one.
fn bring_back_unaware_of(plant: Plant) -> BrowserTab {
  tab = open_tab("/")
  choose(tab, "Tank 6", "Take out of service")
  tab.store(:local, "setup", json.encode(Setup { ..first_setup, plant }), is_heard: false)
  choose(tab, "Tank 6", "Back in service")
  tab
}

test "a tank isn't taken from a duty that another tab has just given it, to go back to its last" {
  var elsewhere = copy sample_plant
  elsewhere.assign("Tank 6", :cleaner)
  expect board_of(bring_back_unaware_of(elsewhere)) == "12|45|6789|3"
}

test "a tank goes back to a later duty that it has had in another tab, and not the one on its card" {
  var elsewhere = copy sample_plant
  elsewhere.assign("Tank 6", :cleaner)
  expect board_of(bring_back_unaware_of(elsewhere.with_out("Tank 6"))) == "12|45|7896|3"
}

test "Back in service is refused, with the reason, if another tab has just taken away the pipe" {
  tab = bring_back_unaware_of(piped(sample_plant.with_out("Tank 6"), "r r r s s r c c c"))
  expect tab.is_visible("Tank 6 can't go to the scavenger. It's piped for rougher only.")
  expect board_of(tab) == "12|45|789|36"
}

test "with no other tab, one press on Save keeps any ore and changes just what's typed" (
  feed: Ore,
) {
  set_time_limit(120s)
  tab = load_page(json.encode(Setup { plant: Plant(), ore: feed }))
  tab.click("Ore and rates")
  tab.type("Dry tonnes an hour", "450")
  tab.click("Save")
  expect json.try_decode<Setup>(tab.stored(:local, "setup") else "")?.ore
    == Ore { ..feed, feed_rate: 450.0 }
}

// Every way to change a part of what's saved. Going back to the sample is meant to change it all.
type Act = move | bring_back | remove | add | resize | enter_ore | limit | follow | undo | redo

fn Act.begin(self, tab: BrowserTab) {
  match self {
    :add => tab.click("Add a tank")
    :resize => {
      choose(tab, "Tank 4", "Edit…")
      tab.type("Volume, m³", "75")
    }
    :enter_ore => {
      tab.click("Ore and rates")
      tab.type("Dry tonnes an hour", "450")
    }
    :limit => {
      tab.click("Pumps")
      tab.type("Cleaner tail, t/h", "20")
    }
    :undo => choose(tab, "Tank 1", "Move to cleaner")
    :redo => {
      choose(tab, "Tank 1", "Move to cleaner")
      tab.click("Undo")
    }
    :bring_back => choose(tab, "Tank 4", "Take out of service")
    :follow => settle()
    :move | :remove => {}
  }
}

fn Act.finish(self, tab: BrowserTab) {
  match self {
    :move => choose(tab, "Tank 1", "Move to cleaner")
    :bring_back => choose(tab, "Tank 4", "Back in service")
    :remove => choose(tab, "Tank 1", "Remove")
    :follow => if tab.is_visible("Apply suggestion A") { tab.click("Apply suggestion A") }
    :undo => tab.press("ctrl+z")
    :redo => tab.press("ctrl+shift+z")

    // A form may stop a press, to point out what has changed.
    :add | :resize | :enter_ore | :limit => for _ in 0..3 {
      if tab.is_visible("Save") { tab.click("Save") }
    }
  }
}

// What it should make of another tab's setup. A suggestion or a step from before that is dropped.
fn Act.made_on(self, take setup: Setup) -> Setup {
  match self {
    :move => setup.plant.move("Tank 1", :cleaner, none)
    :bring_back => setup.plant.move("Tank 4", :scavenger, none)
    :remove => setup.plant.remove("Tank 1")
    :add => setup.plant.add(Tank { name: "Tank 10", volume: 50, duty: :out })
    :resize => setup.plant.replace("Tank 4", Tank { name: "Tank 4", volume: 75, duty: :out })
    :enter_ore => setup.ore.feed_rate = 450.0
    :limit => setup.plant.set_limits(Limits { ..setup.plant.limits, cleaner_tail: 20.0 })
    :follow | :undo | :redo => {}
  }

  setup
}

test "whatever is done here keeps another tab's work, whether or not this tab has heard of it" {
  set_time_limit(120s)
  act = each(Act.all)
  tab = open_tab("/")
  act.begin(tab)
  elsewhere = Setup {
    plant: with_limits(sample_plant.with_out("Tank 4"), Limits { scavenger_froth: 90.0 }),
    ore: Ore { ..sample_ore, feed_grade: 3.0 },
  }

  tab.store(:local, "setup", json.encode(elsewhere), is_heard: each(true, false))
  act.finish(tab)
  expect tab.stored(:local, "setup") == json.encode(act.made_on(elsewhere))
}

test "with the storage full, the page says so, and changes and Undo still work" {
  tab = open_tab("/")
  choose(tab, "Tank 3", "Move to cleaner")
  tab.set_storage_full(true)
  choose(tab, "Tank 1", "Remove")
  choose(tab, "Tank 4", "Edit…")
  tab.type("Name", "Z")
  tab.click("Save")
  expect board_of(tab) == "2|Z56|7893|"
  expect tab.has_text(css("body"), "couldn't be saved on this device")
  tab.press("ctrl+z")
  expect board_of(tab) == "2|456|7893|"
  tab.press("ctrl+z")
  expect board_of(tab) == "12|456|7893|"
  tab.press("ctrl+shift+z")
  expect board_of(tab) == "2|456|7893|"
}

const saved_before_piping = `{"plant":{"tanks":[`
  + `{"name":"Tank 1","volume":130,"duty":"rougher"},{"name":"Tank 2","volume":130,"duty":"rougher"},`
  + `{"name":"Tank 3","volume":130,"duty":"out"},{"name":"Tank 4","volume":70,"duty":"scavenger"},`
  + `{"name":"Tank 5","volume":70,"duty":"scavenger"},{"name":"Tank 6","volume":50,"duty":"scavenger"},`
  + `{"name":"Tank 7","volume":30,"duty":"cleaner"},{"name":"Tank 8","volume":20,"duty":"cleaner"},`
  + `{"name":"Z","volume":20,"duty":"cleaner"}]},`
  + `"ore":{"feed_rate":600,"feed_grade":0.9,"mineral_grade":34.6,`
  + `"rougher":{"mineral_rate":0.18,"rock_rate":0.003,"solids":35},`
  + `"scavenger":{"mineral_rate":0.26,"rock_rate":0.012,"solids":33},`
  + `"cleaner":{"mineral_rate":0.16,"rock_rate":0.012,"solids":20},"froth_load":1.4}}`

test "a plant that was saved before there were piping and pumps gives the answers that it did" {
  tab = open_saved(saved_before_piping)
  expect board_of(tab) == "12|456|78Z|3" and headline(tab) == sample_headline
  expect promised(tab) == "28.2% 89.0% 27.8% 89.2%"
}

test "a tank that's out in a plant that was saved earlier has no last duty" {
  tab = load_page(saved_before_piping.replace(`50,"duty":"scavenger"`, `50,"duty":"out"`))
  expect board_of(tab) == "12|45|78Z|36" and headline(tab).starts_with("26.0 | 85.1 |")
  tab.click("Options for Tank 6")
  expect tab.texts(role(:menuitem))[0] == "Move to rougher" and tab.count(css(".last-duty")) == 0
}

test "a saved plant that can't be read gives way to the sample" {
  tab = load_page(json.encode(first_setup).replace("Tank 2", "Tank 1"))
  expect board_of(tab) == sample_board
  expect tab.is_visible("Your saved plant couldn't be read, so this is the sample.")
}

test "the whole page is drawn for any ore and any tanks" (
  feed: Ore,
  tanks: FewTanks,
  pumps: Limits,
) {
  set_time_limit(120s)
  setup = Setup { plant: with_limits(small_plant(tanks), pumps), ore: feed }
  tab = open_saved(json.encode(setup))
  balanced = balance(feed, Arrangement.of(setup.plant))
  verdict = if balanced.is_settled { "Settled" } else { "Doesn't settle" }
  expect headline(tab).ends_with(if is_over(balanced, pumps) { "Overloaded" } else { verdict })
  expect ["NaN", "inf", "Trying", "…"].all(word => not tab.screen().contains(word))
}

// The figures come from reference/advise.py.
test "a full board of different sizes is advised, and each of its outages is costed" {
  set_time_limit(120s)
  tab = open_saved(json.encode(Setup { ..first_setup, plant: ten_sizes() }))
  expect promised(tab) == "29.2% 70.4% 27.4% 93.9% 27.1% 94.1% 27.1% 94.2% 27.1% 94.3% 27.0% 94.5%"
  outages = outage_rows(tab).map(row => "{row.name}: {row.result}")
  expect outages.size == 10 and not tab.screen().contains("…")
  expect outages[0] == "T1: 27.3% pure, 93.8% recovered"
  expect outages[6] == "T7: 27.0% pure, 88.9% recovered"
}
