import test_tabs { css, open_tab }
import ./pages { board_of, choose }

with test_tabs

test "a tank is dragged to another duty, and is still there after a reload" {
  tab = open_tab("/")
  tab.resize(1440, 1000)
  expect board_of(tab) == "12|456|789|3"
  tab.drag(css(".tank strong", text: "Tank 6"), css(".duty-out .tanks"))
  expect board_of(tab) == "12|45|789|36"
  tab.reload()
  expect board_of(tab) == "12|45|789|36"
}

test "a tank's menu moves it to the foot of another column" {
  tab = open_tab("/")
  choose(tab, "Tank 3", "Move to cleaner")
  choose(tab, "Tank 1", "Take out of service")
  expect board_of(tab) == "2|456|7893|1"
}
