// The figures here come from the Python reference.
import test_tabs { BrowserTab, css, open_tab, wait }
import ./pages {
  board_of, choose, headline, offered, open_piped_sample, results, sample_board, sample_headline,
  set_limits, unsettle_the_board,
}

with test_tabs

test "the headline follows the board" {
  tab = open_tab("/")
  expect headline(tab) == sample_headline
  expect tab.texts(css("#purity .note")) == ["0.6 short of the 27.0% target"]
  expect tab.texts(css("#verdict .note")) == ["In matches out, within 0.01%"]
  choose(tab, "Tank 3", "Move to rougher")
  expect headline(tab) == "25.7 | 94.2 | 7.6 | Settled"
  choose(tab, "Tank 7", "Take out of service")
  expect headline(tab) == "28.9 | 92.6 | 9.6 | Settled"
  expect tab.texts(css("#purity .note")) == ["Meets the 27.0% target"]
}

test "the tolerance can be read on a small phone" {
  tab = open_tab("/")
  tab.resize(360, 800)
  expect not tab.overflows_horizontally(css("#verdict .note"))
}

test "an arrangement that doesn't settle is flagged, and has no figures" {
  tab = open_tab("/")
  unsettle_the_board(tab)
  expect headline(tab) == "– | – | – | Doesn't settle"
}

test "with no rougher, nothing is recovered" {
  tab = open_tab("/")
  choose(tab, "Tank 1", "Take out of service")
  choose(tab, "Tank 2", "Take out of service")
  expect headline(tab) == "– | 0.0 | 129.6 | Settled"
  expect tab.is_visible("No concentrate is made")
}

fn hold_tank_3_over_the_rougher() -> BrowserTab {
  tab = open_tab("/")
  tab.resize(1440, 1000)
  tab.point_at(css(".tank strong", text: "Tank 3"), 5.0, 5.0)
  tab.pointer_down()
  tab.point_at(css(".duty-out .tanks"), 20.0, 100.0)
  tab.point_at(css(".duty-rougher .tanks"), 60.0, 170.0)
  wait(300ms)
  tab
}

test "a tank that's held over a column shows what it would change there" {
  tab = hold_tank_3_over_the_rougher()
  expect headline(tab) == "25.7 | 94.2 | 7.6 | Settled"
  expect tab.texts(css(".scoreboard .badge.success")) == ["+5.5", "−7.0"]
  expect tab.texts(css(".scoreboard .badge.danger")) == ["−0.7"]
  tab.pointer_up()
  expect board_of(tab) == "123|456|789|" and tab.count(css(".scoreboard .badge")) == 0
}

test "a drag that's given up changes nothing" {
  tab = hold_tank_3_over_the_rougher()
  tab.press("escape")
  tab.pointer_up()
  expect board_of(tab) == sample_board and headline(tab) == sample_headline
}

fn warnings(tab: BrowserTab) -> List<Text> { tab.texts(css("#overloads li")) }

test "a board that's over a limit keeps its figures, and names each stream that's over" {
  tab = open_tab("/")
  set_limits(tab, "50.6", "13.9")
  expect headline(tab) == sample_headline and warnings(tab) == []
  set_limits(tab, "50.5", "13.9")
  expect headline(tab) == "26.4 | 88.7 | 14.6 | Overloaded"
  expect warnings(tab)
    == ["Scavenger froth is overloaded: 50.6 t/h of solids, against a limit of 50.5."]
  set_limits(tab, "50.5", "10")
  expect warnings(tab).size == 2
    and warnings(tab)[1]
      == "Cleaner tail is overloaded: 13.9 t/h of solids, against a limit of 10.0."
}

test "the warning goes once the suggestion is applied, though that loses more copper" {
  tab = open_piped_sample()
  tab.click("Apply suggestion B")
  expect board_of(tab) == "125|469|78|3" and headline(tab) == "27.8 | 89.2 | 14.0 | Settled"
  set_limits(tab, "", "20.0")
  expect warnings(tab)
    == ["Cleaner tail is overloaded: 21.8 t/h of solids, against a limit of 20.0."]
  expect offered(tab) == ["Tank 5 from rougher to scavenger"]
  expect results(tab) == ["28.4% pure, 88.9% recovered, loses 0.4 t/day more"]
  tab.click("Apply suggestion A")
  expect headline(tab) == "28.4 | 88.9 | 14.4 | Settled"
  expect warnings(tab) == [] and tab.count(css("#advice .moves")) == 0
}

test "a board that doesn't settle is only flagged, whatever the limits" {
  tab = open_tab("/")
  set_limits(tab, "0.1", "0.1")
  unsettle_the_board(tab)
  expect headline(tab) == "– | – | – | Doesn't settle"
  expect warnings(tab) == [] and tab.count(css(".pipe.overloaded")) == 0
}

test "a held tank shows the overload that it would cause, and the board stays still" {
  tab = open_tab("/")
  set_limits(tab, "", "15.0")
  still = tab.bounding_box(css(".board")).y - tab.bounding_box(css(".scoreboard")).y
  tab.press_in("Move Tank 9", "space")
  tab.press("left")
  expect headline(tab) == "28.4 | 88.9 | 14.4 | Overloaded"
  expect tab.bounding_box(css(".board")).y - tab.bounding_box(css(".scoreboard")).y == still
  tab.press("space")
  expect board_of(tab) == "12|4596|78|3" and warnings(tab).size == 1
}

test "a held tank that would end an overload clears its mark, and fades its warning until Escape" {
  tab = open_tab("/")
  set_limits(tab, "45.0", "")
  warning = "Scavenger froth is overloaded: 50.6 t/h of solids, against a limit of 45.0."
  tab.press_in("Move Tank 6", "space")
  for key in ["right", "right"] { tab.press(key) }
  expect headline(tab) == "26.0 | 85.1 | 19.3 | Settled"
  expect tab.texts(css(".scoreboard .badge")) == ["−0.4", "−3.6", "+4.7"]
  expect tab.count(css(".flowsheet .overload")) == 0
  expect warnings(tab) == [warning] and tab.count(css("#overloads.faded")) == 1

  tab.press("escape")
  expect headline(tab) == "26.4 | 88.7 | 14.6 | Overloaded"
  expect tab.count(css(".flowsheet .overload")) == 1
  expect warnings(tab) == [warning] and tab.count(css("#overloads.faded")) == 0
}
