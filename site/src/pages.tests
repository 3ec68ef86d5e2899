// What the page tests share.
import json { Json }
import test_tabs { BrowserTab, css, open_blank_tab, wait }
import ./helpers { piped, piped_sample, plant_of, with_limits }
import ./ore { Ore }
import ./plant { Plant, Tank }
import ./pumps { Limits }
import ./sample { sample_ore }

// Gives the surveys of a plant like the sample time to finish.
pub fn settle() { wait(1s) }

pub table Device | width: Int | has_touch: Bool {
  laptop         | 1280       | false
  phone          | 390        | true
}

// Loads the page in a browser that has saved this setup and this target. It doesn't wait, so the
// surveys have only just begun.
pub fn load_page(setup: Text?, target: Text? = none, device: Device = :laptop) -> BrowserTab {
  tab = open_blank_tab()
  if device.has_touch { tab.add_touch_screen() }
  tab.resize(device.width, 800)
  if setup is some(text) { tab.store(:local, "setup", text) }
  if target is some(text) { tab.store(:local, "target", text) }
  tab.visit("/")
  tab
}

// Loads the page, and waits long enough for the surveys of any plant.
pub fn open_saved(setup: Text?, target: Text? = none, device: Device = :laptop) -> BrowserTab {
  tab = load_page(setup, target, device)
  wait(5s)
  tab
}

// No plant has been saved, as on a first visit.
pub fn open_sample(target: Text, device: Device = :laptop) -> BrowserTab {
  open_saved(none, target, device)
}

pub fn open_plant(plant: Plant, ore: Ore, target: Text, device: Device = :laptop) -> BrowserTab {
  open_saved(as_saved(plant, ore), target, device)
}

pub fn open_piped_sample() -> BrowserTab { open_plant(piped_sample(), sample_ore, "27.0") }

data Saved { plant: Plant, ore: Ore }
Saved is Json

pub fn as_saved(plant: Plant, ore: Ore) -> Text { json.encode(Saved { plant, ore }) }

// Ten tanks, of which the first has a long name.
fn north_line() -> Plant {
  var plant = plant_of([
    (300, :rougher), (250, :rougher), (200, :rougher), (160, :scavenger), (130, :scavenger),
    (100, :scavenger), (70, :cleaner), (50, :cleaner), (30, :cleaner), (20, :cleaner),
  ])
  name = "North line first rougher, rebuilt in the 2024 shutdown"
  plant.replace("T1", Tank { ..plant.tanks[0], name })
  plant
}

const north_ore = Ore { ..sample_ore, feed_rate: 1200.0 }

// It has four suggestions.
pub fn open_north_line() -> BrowserTab { open_plant(north_line(), north_ore, "30.0") }

pub fn open_piped_north_line() -> BrowserTab {
  plant = piped(north_line(), "rs rs rs rs rs rs sc sc sc sc")
  open_plant(with_limits(plant, Limits { scavenger_froth: 150.0 }), north_ore, "30.0")
}

// Each column's tanks by their numbers, as in "12|456|789|3".
pub fn board_of(tab: BrowserTab) -> Text {
  ["rougher", "scavenger", "cleaner", "out"]
    .map(duty => {
      tab.texts(css(".duty-{duty} .tank strong")).map(name => name.replace("Tank ", "")).join("")
    })
    .join("|")
}

pub const sample_board = "12|456|789|3"

// The purity, the recovery, the copper lost and the verdict.
pub fn headline(tab: BrowserTab) -> Text { tab.texts(css(".scoreboard b")).join(" | ") }

pub const sample_headline = "26.4 | 88.7 | 14.6 | Settled"

// The sentence above the suggestions.
pub fn summary_of(tab: BrowserTab) -> Text { tab.texts(css("#advice [role=status]")).join("") }

// Each suggestion's moves.
pub fn offered(tab: BrowserTab) -> List<Text> { tab.texts(css("#advice .moves")) }

// Each suggestion's purity and recovery, as in "28.2% 89.0% 27.8% 89.2%".
pub fn promised(tab: BrowserTab) -> Text { tab.texts(css("#advice .result b")).join(" ") }

// What each suggestion comes to, as in "28.2% pure, 89.0% recovered, saves 0.4 t/day".
pub fn results(tab: BrowserTab) -> List<Text> {
  tab.texts(css("#advice .result > span")).chunks(3).map(parts => parts.join(", "))
}

pub data OutageRow { name: Text, untouched: Text, moves: Text, result: Text, cost: Text }

pub fn outage_rows(tab: BrowserTab) -> List<OutageRow> {
  tab.texts(css("#outages tbody td")).chunks(5).map(cells => {
    [name, untouched, moves, result, cost] = cells else panic("a row has five cells")
    OutageRow { name, untouched, moves, result, cost }
  })
}

// The sample's chart spans purities of 10 to 35 and recoveries of 60 to 95.
pub fn spot(purity: F64, recovery: F64) -> (F64, F64) {
  (
    (34.0 + (purity - 10.0) / 25.0 * 328.0).round_to(1),
    (254.0 - (recovery - 60.0) / 35.0 * 230.0).round_to(1),
  )
}

pub const target_field = "Purity target, in tenths from 0 to 100"

pub fn choose(tab: BrowserTab, tank: Str, option: Str) {
  tab.click("Options for {tank}")
  tab.click(option)
}

// Leaves one small cleaner behind three roughers, which doesn't settle.
pub fn unsettle_the_board(tab: BrowserTab) {
  choose(tab, "Tank 3", "Move to rougher")
  choose(tab, "Tank 7", "Take out of service")
  choose(tab, "Tank 8", "Take out of service")
}

pub fn set_rock_rates(tab: BrowserTab, rougher: Str, scavenger: Str, cleaner: Str) {
  tab.click("Ore and rates")
  tab.type(css("dialog .duty-rougher .rock"), rougher)
  tab.type(css("dialog .duty-scavenger .rock"), scavenger)
  tab.type(css("dialog .duty-cleaner .rock"), cleaner)
  tab.click("Save")
}

// Nothing floats in the rougher, so no arrangement makes a concentrate.
pub fn stop_the_rougher(tab: BrowserTab) {
  tab.click("Ore and rates")
  tab.type(css("dialog .duty-rougher .mineral"), "0")
  tab.type(css("dialog .duty-rougher .rock"), "0")
  tab.click("Save")
  settle()
}

// Either may be blank.
pub fn set_limits(tab: BrowserTab, scavenger_froth: Str, cleaner_tail: Str) {
  tab.click("Pumps")
  tab.type("Scavenger froth, t/h", scavenger_froth)
  tab.type("Cleaner tail, t/h", cleaner_tail)
  tab.click("Save")
  settle()
}
