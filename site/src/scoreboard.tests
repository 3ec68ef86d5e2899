// The figures here come from the Python reference.
import test_tabs { BrowserTab, css, open_tab, wait }
import ./pages { board_of, choose, headline, overload_the_cleaner }

with test_tabs

const at_first = "26.4 | 88.7 | 14.6 | Settled"

test "the headline follows the board" {
  tab = open_tab("/")
  expect headline(tab) == at_first
  expect tab.texts(css("#purity .note")) == ["0.6 short of the 27.0% target"]
  expect tab.texts(css("#verdict .note")) == ["In matches out, within 0.01%"]
  choose(tab, "Tank 3", "Move to rougher")
  expect headline(tab) == "25.7 | 94.2 | 7.6 | Settled"
  choose(tab, "Tank 7", "Take out of service")
  expect headline(tab) == "28.9 | 92.6 | 9.6 | Settled"
  expect tab.texts(css("#purity .note")) == ["Meets the 27.0% target"]
}

test "the tolerance can be read on a small phone" {
  tab = open_tab("/")
  tab.resize(360, 800)
  expect not tab.overflows_horizontally(css("#verdict .note"))
}

test "an arrangement that doesn't settle is flagged, and has no figures" {
  tab = open_tab("/")
  overload_the_cleaner(tab)
  expect headline(tab) == "– | – | – | Doesn't settle"
}

test "with no rougher, nothing is recovered" {
  tab = open_tab("/")
  choose(tab, "Tank 1", "Take out of service")
  choose(tab, "Tank 2", "Take out of service")
  expect headline(tab) == "– | 0.0 | 129.6 | Settled"
  expect tab.is_visible("No concentrate is made")
}

fn hold_tank_3_over_the_rougher() -> BrowserTab {
  tab = open_tab("/")
  tab.resize(1440, 1000)
  tab.point_at(css(".tank strong", text: "Tank 3"), 5.0, 5.0)
  tab.pointer_down()
  tab.point_at(css(".duty-out .tanks"), 20.0, 100.0)
  tab.point_at(css(".duty-rougher .tanks"), 60.0, 170.0)
  wait(300ms)
  tab
}

test "a tank that's held over a column shows what it would change there" {
  tab = hold_tank_3_over_the_rougher()
  expect headline(tab) == "25.7 | 94.2 | 7.6 | Settled"
  expect tab.texts(css(".scoreboard .badge.success")) == ["+5.5", "−7.0"]
  expect tab.texts(css(".scoreboard .badge.danger")) == ["−0.7"]
  tab.pointer_up()
  expect board_of(tab) == "123|456|789|" and tab.count(css(".scoreboard .badge")) == 0
}

test "a drag that's given up changes nothing" {
  tab = hold_tank_3_over_the_rougher()
  tab.press("escape")
  tab.pointer_up()
  expect board_of(tab) == "12|456|789|3" and headline(tab) == at_first
}
