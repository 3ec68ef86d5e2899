import test_tabs { BrowserTab, css, open_tab, role }
import ./pages { board_of, choose, headline, open_piped_sample, sample_board, settle }

with test_tabs

test "a tank is added on the duty that's chosen, until the board is full" {
  tab = open_tab("/")
  tab.click("Add a tank")
  expect tab.value("Name") == "Tank 10"
  tab.type("Name", "  X ")
  tab.type("Volume, m³", "130")
  tab.type("Duty", "rougher")
  tab.click("Save")
  expect board_of(tab) == "12X|456|789|3" and headline(tab) == "25.7 | 94.2 | 7.6 | Settled"
  expect tab.count(role(:dialog)) == 0 and tab.is_disabled("Full at 10 tanks")
}

test "a tank is renamed and resized where it stands" {
  tab = open_tab("/")
  choose(tab, "Tank 4", "Edit…")
  tab.type("Name", "Z")
  tab.type("Volume, m³", "75")
  tab.click("Save")
  expect board_of(tab) == "12|Z56|789|3"
  expect tab.texts(css(".duty-scavenger .volume")) == ["75 m³", "70 m³", "50 m³"]
}

test "a name that's taken or blank is refused, and so is a volume that's out of range" {
  tab = open_tab("/")
  choose(tab, "Tank 4", "Edit…")
  tab.type("Name", "Tank 5 ")
  tab.click("Save")
  expect tab.is_visible("Another tank is already called Tank 5.")
  tab.type("Name", "  ")
  tab.click("Save")
  expect tab.is_visible("Give the tank a name.")
  tab.type("Name", "Z")
  tab.type("Volume, m³", "0")
  tab.click("Save")
  expect tab.is_visible("Enter from 1 to 1,000.")
  tab.click("Cancel")
  expect board_of(tab) == sample_board and tab.is_disabled("Undo")
}

test "a name can't be made to look like another, or like nothing, by what doesn't show" {
  tab = open_tab("/")
  choose(tab, "Tank 7", "Edit…")
  tab.type("Name", "Tank  5")
  tab.click("Save")
  expect tab.count(role(:dialog)) == 1 and tab.has_text(role(:alert), "already called")
  tab.type("Name", "\u{200b}")
  tab.click("Save")
  expect tab.is_visible("Give the tank a name.")
}

test "a form that's left half filled is forgotten" {
  tab = open_tab("/")
  choose(tab, "Tank 4", "Edit…")
  tab.type("Volume, m³", "999")
  tab.press("escape")
  choose(tab, "Tank 4", "Edit…")
  expect tab.value("Volume, m³") == "70"
  tab.click("Save")
  expect tab.is_disabled("Undo")
}

test "a removed tank comes back with Undo" {
  tab = open_tab("/")
  choose(tab, "Tank 5", "Remove")
  expect board_of(tab) == "12|46|789|3"
  tab.click("Undo")
  expect board_of(tab) == sample_board
}

test "a tank that another tab has removed isn't brought back by saving its form" {
  first = open_tab("/")
  second = open_tab("/")
  choose(first, "Tank 4", "Edit…")
  choose(second, "Tank 4", "Remove")
  settle()
  first.click("Save")
  expect first.is_visible("This tank has been renamed or removed in another tab.")
  expect board_of(second) == "12|56|789|3"
}

test "saving the form keeps a move that another tab has made meanwhile" {
  first = open_tab("/")
  second = open_tab("/")
  choose(first, "Tank 4", "Edit…")
  first.type("Volume, m³", "75")
  choose(second, "Tank 4", "Take out of service")
  settle()

  // The first press is stopped, to point out the other tab's change.
  first.click("Save")
  first.click("Save")
  expect first.texts(css(".duty-out .volume")) == ["130 m³", "75 m³"]
}

fn ticks(tab: BrowserTab) -> List<Bool> {
  ["rougher", "scavenger", "cleaner"].map(duty => tab.is_checked("Piped for {duty}"))
}

test "a new tank is piped for everything, and a card only shows piping if some is missing" {
  tab = open_tab("/")
  expect tab.count(css(".tank .piping")) == 0
  tab.click("Add a tank")
  expect ticks(tab) == [true, true, true]
  tab.click("Piped for scavenger")
  tab.click("Save")
  expect tab.texts(css(".tank .piping")) == ["Piped for rougher and cleaner"]
}

test "the form refuses a tank that's piped for nothing, or not for the duty that it's given" {
  tab = open_piped_sample()
  choose(tab, "Tank 7", "Edit…")
  expect ticks(tab) == [false, false, true]
  tab.click("Piped for cleaner")
  tab.click("Save")
  expect tab.has_text(role(:dialog), "Choose at least one duty that it's piped for.")
  tab.click("Piped for scavenger")
  tab.click("Save")
  expect tab.has_text(role(:dialog), "It has to be piped for the duty that it's given.")
  expect not tab.has_text(role(:dialog), "Choose at least one")

  // Being out of service doesn't excuse having no piping.
  tab.click("Piped for scavenger")
  tab.type("Duty", "out")
  tab.click("Save")
  expect tab.has_text(role(:dialog), "Choose at least one duty that it's piped for.")
  expect board_of(tab) == sample_board and tab.is_disabled("Undo")

  tab.click("Piped for scavenger")
  tab.type("Duty", "scavenger")
  tab.click("Save")
  expect board_of(tab) == "12|4567|89|3"
}

test "a change of piping can be undone, and outlasts a reload" {
  tab = open_piped_sample()
  piping = css(".duty-cleaner li:first-child .piping")
  choose(tab, "Tank 7", "Edit…")
  tab.click("Piped for scavenger")
  tab.click("Save")
  expect tab.texts(piping) == ["Piped for scavenger and cleaner"]
  tab.click("Undo")
  expect tab.texts(piping) == ["Piped for cleaner only"]
  tab.click("Redo")
  tab.reload()
  expect tab.texts(piping) == ["Piped for scavenger and cleaner"]
}

test "a tank doesn't lose its pipe to a duty that another tab has just given it" {
  first = open_tab("/")
  second = open_tab("/")
  choose(first, "Tank 4", "Edit…")
  first.click("Piped for rougher")
  choose(second, "Tank 4", "Move to rougher")
  settle()
  first.click("Save")
  first.click("Save")
  expect first.has_text(role(:dialog), "It has to be piped for the duty that it's given.")
  expect board_of(second) == "124|56|789|3" and second.count(css(".tank .piping")) == 0
}
