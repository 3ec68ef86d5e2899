import test_tabs { BrowserTab, css, open_tab, wait }
import ./pages {
  Device, board_of, choose, headline, open_piped_sample, open_plant, sample_board, sample_headline,
}
import ./plant { Name, Tank }
import ./sample { sample_ore, sample_plant }

with test_tabs

test "a tank is dragged to another duty, and is still there after a reload" {
  tab = open_tab("/")
  tab.resize(1440, 1000)
  expect board_of(tab) == sample_board
  tab.drag(css(".tank strong", text: "Tank 6"), css(".duty-out .tanks"))
  expect board_of(tab) == "12|45|789|36"
  tab.reload()
  expect board_of(tab) == "12|45|789|36"
}

test "a tank's menu moves it to the foot of another column" {
  tab = open_tab("/")
  choose(tab, "Tank 3", "Move to cleaner")
  choose(tab, "Tank 1", "Take out of service")
  expect board_of(tab) == "2|456|7893|1"
}

// These figures come from the Python reference.
test "each card says what its tank lifts, which depends on its place in the column" {
  tab = open_tab("/")
  tab.resize(1440, 1000)
  lifted = tab.texts(css(".lift")).map(text => text.replace("Lifts ", "").replace(" t/h Cu", ""))
  expect lifted == ["3.35", "1.85", "0.867", "0.537", "0.267", "3.31", "1.02", "0.469", "Drained"]

  tab.press_in("Move Tank 8", "space")
  tab.press("up")
  tab.press("space")
  expect board_of(tab) == "12|456|879|3" and headline(tab) == sample_headline
  expect tab.texts(css(".duty-cleaner .lift"))
    == ["Lifts 2.80 t/h Cu", "Lifts 1.52 t/h Cu", "Lifts 0.469 t/h Cu"]
}

test "a card's bar is its tank's share of the 5.4 t/h of copper that's fed" {
  tab = open_tab("/")
  expect tab.attribute(css(".duty-rougher li:first-child .bar span"), "style") == "width: 62%;"
}

const refusal = "Tank 9 can't go to the rougher. It's piped for scavenger and cleaner."

fn barred(tab: BrowserTab) -> List<Text> { tab.texts(css(".duty:has(.bar-notice) h3")) }

fn expect_untouched(tab: BrowserTab) {
  expect board_of(tab) == sample_board and headline(tab) == sample_headline
  expect tab.is_disabled("Undo") and barred(tab) == []
}

test "a tank that's dragged to a duty that it isn't piped for goes back, and says why" {
  tab = open_piped_sample()
  tab.resize(1440, 1200)
  still = tab.bounding_box(css(".duty-rougher .tanks")).y
  tab.point_at(css(".tank strong", text: "Tank 9"), 5.0, 5.0)
  tab.pointer_down()
  tab.point_at(css(".duty-scavenger .tanks"), 20.0, 100.0)
  wait(300ms)
  expect barred(tab) == ["Rougher"] and headline(tab).starts_with("28.4 | 88.9 |")
  expect tab.bounding_box(css(".duty-rougher .tanks")).y == still

  // The figures don't promise what the drop won't give.
  tab.point_at(css(".duty-rougher .tanks"), 60.0, 20.0)
  wait(300ms)
  expect headline(tab).starts_with("26.4 | 88.7 |") and not tab.is_visible(refusal)
  tab.pointer_up()
  expect tab.is_visible(refusal)
  expect_untouched(tab)
}

test "a tank that the keys take to a duty that it isn't piped for goes back, and says why" {
  tab = open_piped_sample()
  tab.press_in("Move Tank 9", "space")
  expect barred(tab) == ["Rougher"]
  for key in ["left", "left", "space"] { tab.press(key) }
  expect tab.is_visible(refusal) and tab.is_focused("Move Tank 9")
  expect_untouched(tab)
}

test "the keys can take a tank past the columns that it isn't piped for" {
  tab = open_piped_sample()
  tab.press_in("Move Tank 3", "space")
  expect barred(tab) == ["Scavenger", "Cleaner"]
  for key in ["left", "left", "left", "space"] { tab.press(key) }
  expect board_of(tab) == "312|456|789|"
}

test "a menu only offers what the tank is piped for, in service or out" {
  tab = open_piped_sample()
  for option in ["Take out of service", "Move to scavenger"] {
    tab.click("Options for Tank 9")
    expect tab.is_disabled("Move to rougher (not piped)")
    tab.click(option)
  }

  expect board_of(tab) == "12|4569|78|3"
}

test "a move is refused by piping that this tab hasn't yet heard of" {
  elsewhere = open_piped_sample().stored(:local, "setup") else ""
  tab = open_tab("/", browser: "another")
  tab.store(:local, "setup", elsewhere, is_heard: false)
  choose(tab, "Tank 9", "Move to rougher")
  expect tab.is_visible(refusal) and tab.stored(:local, "setup") == elsewhere
  expect tab.is_disabled("Undo")
}

// A name of one word is one line high unless it's broken.
const one_line = 27.0

// "Tank 4" may fairly take two lines, so each name's room is compared with that of a plain "Tank".
test "Tank and commissioning are whole on a phone and a tablet, with touch or without" {
  set_time_limit(120s)
  var plant = copy sample_plant
  plant.replace("Tank 3", Tank { ..plant.tanks[2], name: "Tank" })
  plant.add(Tank { name: "commissioning", volume: 20, duty: :out })
  tab = open_plant(plant, sample_ore, "27.0", device: each(Device.all))
  for width in [320, 344, 360, 390, 768] {
    tab.resize(width, 800)
    boxes = tab.bounding_boxes(css(".tank strong"))
    expect boxes[8].height <= one_line and boxes[9].height <= one_line
    expect boxes[..8].all(box => box.width >= boxes[8].width - 0.1)
    expect not tab.overflows_horizontally(css("html"))
  }
}

const names: List<Name> = [
  "North line first rougher, rebuilt in the 2024 shutdown",
  "shutdown",
  "rougher,",
  "commissioning",
  "refurbishment",
  "Concentrator",
  "Mount",
  "Main",
  "MOWN",
  "decommissioning",
]

// These are close together where cards are narrow, and include each side of a change in the layout.
const widths: List<Int> = [
  320, 332, 344, 359, 360, 375, 390, 405, 420, 421, 760, 761, 768, 800, 900, 901, 1024, 1260, 1261,
  1280, 1331, 1440,
]

// The long name has as much room as the single words do.
test "no ordinary word on a card is broken or spills out, whatever the width and the pointer" {
  set_time_limit(120s)
  var plant = copy sample_plant
  plant.add(Tank { name: "Tank 10", volume: 20, duty: :out })
  for i, name in names {
    plant.replace("Tank {i + 1}", Tank { ..plant.tanks[i], name })
  }

  tab = open_plant(plant, sample_ore, "27.0", device: each(Device.all))
  var broken = List<Text>()
  for width in widths {
    tab.resize(width, 800)
    (shown, boxes) = (tab.texts(css(".tank strong")), tab.bounding_boxes(css(".tank strong")))
    for i, box in boxes {
      if not shown[i].has(' ') and box.height > one_line { broken.push("{shown[i]} at {width}") }
    }

    for part in [".tank strong", ".sortable-row", "html"] {
      if tab.overflows_horizontally(css(part)) { broken.push("{part} at {width}") }
    }

    expect shown[0] == names[0] and shown[1] == "shutdown" and boxes[0].width == boxes[1].width
  }

  expect broken == []
}
