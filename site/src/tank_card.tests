// A tank's last duty, on its card and in its menu. reference/balance.py gives the same figures.
import test_tabs { BrowserTab, css, open_tab, role }
import ./pages { board_of, choose, headline, open_sample, sample_board, settle, unsettle_the_board }

with test_tabs

// The cards that name a last duty, as in "Tank 6: Was a scavenger".
fn remembered(tab: BrowserTab) -> List<Text> {
  lines = tab.texts(css(".tank .last-duty"))
  names = tab.texts(css(".tank:has(.last-duty) strong"))
  List.filled_by(lines.size, i => "{names[i]}: {lines[i]}")
}

fn menu_of(tab: BrowserTab, tank: Str) -> List<Text> {
  tab.click("Options for {tank}")
  items = tab.texts(role(:menuitem))
  tab.press("escape")
  items
}

const back = "Back in service"

const by_hand: List<Text> = [
  "Move to rougher", "Move to scavenger", "Move to cleaner", "Edit…", "Remove",
]

fn set_duty(tab: BrowserTab, tank: Str, duty: Str) {
  choose(tab, tank, "Edit…")
  tab.type("Duty", duty)
  tab.click("Save")
}

test "a tank that's put to work by its form forgets its last duty, and one left out doesn't" {
  tab = open_tab("/")
  choose(tab, "Tank 6", "Take out of service")
  set_duty(tab, "Tank 6", "out")
  expect remembered(tab) == ["Tank 6: Was a scavenger"]
  set_duty(tab, "Tank 6", "cleaner")
  expect board_of(tab) == "12|45|7896|3" and remembered(tab) == []

  // The save that changed nothing wasn't a step.
  tab.click("Undo")
  expect remembered(tab) == ["Tank 6: Was a scavenger"]
  tab.click("Undo")
  expect remembered(tab) == [] and tab.is_disabled("Undo")
}

test "a tank that's taken out by its menu goes back in one step, which can be undone and redone" {
  tab = open_sample("27.0")
  advice = tab.texts(css("#advice li"))
  choose(tab, "Tank 6", "Take out of service")
  settle()
  expect headline(tab).starts_with("26.0 | 85.1 |") and tab.texts(css("#advice li")) != advice
  expect remembered(tab) == ["Tank 6: Was a scavenger"]
  expect menu_of(tab, "Tank 6") == [back] + by_hand

  choose(tab, "Tank 6", back)
  settle()
  expect headline(tab).starts_with("26.4 | 88.7 |") and tab.texts(css("#advice li")) == advice
  expect remembered(tab) == [] and not menu_of(tab, "Tank 6").has(back)

  tab.click("Undo")
  expect board_of(tab) == "12|45|789|36" and remembered(tab) == ["Tank 6: Was a scavenger"]
  tab.click("Redo")
  expect board_of(tab) == sample_board and remembered(tab) == []
}

test "a dragged tank's last duty outlasts a suggestion and a reload" {
  tab = open_sample("27.0")
  tab.resize(1440, 1000)
  tab.drag(css(".tank strong", text: "Tank 4"), css(".duty-out .tanks"))
  settle()
  tab.click("Apply suggestion A")
  expect board_of(tab) == "129|56|78|34" and headline(tab).starts_with("27.8 | 84.3 |")
  tab.reload()
  choose(tab, "Tank 4", back)
  expect board_of(tab) == "129|564|78|3" and headline(tab).starts_with("28.2 | 89.0 |")
}

test "only the latest duty is remembered, whether it's left by the keys or by the form" {
  tab = open_tab("/")
  tab.press_in("Move Tank 9", "space")
  for key in ["right", "space"] { tab.press(key) }
  expect remembered(tab) == ["Tank 9: Was a cleaner"]
  choose(tab, "Tank 9", "Move to rougher")
  set_duty(tab, "Tank 9", "out")
  expect remembered(tab) == ["Tank 9: Was a rougher"]
  choose(tab, "Tank 9", back)
  expect board_of(tab) == "129|456|78|3" and headline(tab).starts_with("28.2 | 89.0 |")
}

test "the last duty outlasts a new name, a new size and a new place in the column" {
  tab = open_tab("/")
  choose(tab, "Tank 7", "Take out of service")
  choose(tab, "Tank 7", "Edit…")
  tab.type("Name", "Column cell")
  tab.type("Volume, m³", "40")
  tab.click("Save")
  expect board_of(tab) == "12|456|89|3Column cell"
  tab.press_in("Move Column cell", "space")
  for key in ["up", "space"] { tab.press(key) }
  expect board_of(tab) == "12|456|89|Column cell3"
  expect remembered(tab) == ["Column cell: Was a cleaner"]
  choose(tab, "Column cell", back)
  expect board_of(tab) == "12|456|89Column cell|3" and headline(tab).starts_with("25.7 | 88.9 |")
}

test "the sample's Tank 3 has no last duty, nor has a new tank that takes a removed one's name" {
  tab = open_tab("/")
  choose(tab, "Tank 8", "Take out of service")
  choose(tab, "Tank 8", "Remove")
  tab.click("Add a tank")
  tab.type("Name", "Tank 8")
  tab.click("Save")
  expect board_of(tab) == "12|456|79|38" and remembered(tab) == []
  expect menu_of(tab, "Tank 3") == by_hand and menu_of(tab, "Tank 8") == by_hand
}

test "one tank comes back to a board that doesn't settle, and the other stays out" {
  tab = open_tab("/")
  unsettle_the_board(tab)
  expect headline(tab).ends_with("Doesn't settle")
  choose(tab, "Tank 7", back)
  expect board_of(tab) == "123|456|97|8" and headline(tab).starts_with("27.8 | 93.2 |")
  expect remembered(tab) == ["Tank 8: Was a cleaner"]
}

test "a tank that has lost the pipe to its last duty can't go back until it has it again" {
  tab = open_tab("/")
  choose(tab, "Tank 6", "Edit…")
  tab.type("Duty", "out")
  tab.click("Piped for scavenger")
  tab.click("Save")
  expect remembered(tab) == ["Tank 6: Was a scavenger"]
  tab.click("Options for Tank 6")
  expect tab.is_disabled("Back in service (not piped)")
  tab.click("Edit…")
  tab.click("Piped for scavenger")
  tab.click("Save")
  choose(tab, "Tank 6", back)
  expect board_of(tab) == sample_board
}
