import test_tabs { css, open_tab }
import ./pages { board_of, choose, headline }

with test_tabs

test "a tank is dragged to another duty, and is still there after a reload" {
  tab = open_tab("/")
  tab.resize(1440, 1000)
  expect board_of(tab) == "12|456|789|3"
  tab.drag(css(".tank strong", text: "Tank 6"), css(".duty-out .tanks"))
  expect board_of(tab) == "12|45|789|36"
  tab.reload()
  expect board_of(tab) == "12|45|789|36"
}

test "a tank's menu moves it to the foot of another column" {
  tab = open_tab("/")
  choose(tab, "Tank 3", "Move to cleaner")
  choose(tab, "Tank 1", "Take out of service")
  expect board_of(tab) == "2|456|7893|1"
}

// These figures come from the Python reference.
test "each card says what its tank lifts, which depends on its place in the column" {
  tab = open_tab("/")
  tab.resize(1440, 1000)
  lifted = tab.texts(css(".lift")).map(text => text.replace("Lifts ", "").replace(" t/h Cu", ""))
  expect lifted == ["3.35", "1.85", "0.867", "0.537", "0.267", "3.31", "1.02", "0.469", "Drained"]

  tab.press_in("Move Tank 8", "space")
  tab.press("up")
  tab.press("space")
  expect board_of(tab) == "12|456|879|3" and headline(tab) == "26.4 | 88.7 | 14.6 | Settled"
  expect tab.texts(css(".duty-cleaner .lift"))
    == ["Lifts 2.80 t/h Cu", "Lifts 1.52 t/h Cu", "Lifts 0.469 t/h Cu"]
}

test "a card's bar is its tank's share of the 5.4 t/h of copper that's fed" {
  tab = open_tab("/")
  expect tab.attribute(css(".duty-rougher li:first-child .bar span"), "style") == "width: 62%;"
}
