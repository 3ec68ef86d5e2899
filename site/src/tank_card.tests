// A tank's last duty, on its card.
import test_tabs { BrowserTab, css, open_tab }
import ./pages { board_of, choose }

with test_tabs

// The cards that name a last duty, as in "Tank 6: Was a scavenger".
fn remembered(tab: BrowserTab) -> List<Text> {
  lines = tab.texts(css(".tank .last-duty"))
  names = tab.texts(css(".tank:has(.last-duty) strong"))
  List.filled_by(lines.size, i => "{names[i]}: {lines[i]}")
}

fn set_duty(tab: BrowserTab, tank: Str, duty: Str) {
  choose(tab, tank, "Edit…")
  tab.type("Duty", duty)
  tab.click("Save")
}

test "a tank that's put to work by its form forgets its last duty, and one left out doesn't" {
  tab = open_tab("/")
  choose(tab, "Tank 6", "Take out of service")
  set_duty(tab, "Tank 6", "out")
  expect remembered(tab) == ["Tank 6: Was a scavenger"]
  set_duty(tab, "Tank 6", "cleaner")
  expect board_of(tab) == "12|45|7896|3" and remembered(tab) == []

  // The save that changed nothing wasn't a step.
  tab.click("Undo")
  expect remembered(tab) == ["Tank 6: Was a scavenger"]
  tab.click("Undo")
  expect remembered(tab) == [] and tab.is_disabled("Undo")
}
