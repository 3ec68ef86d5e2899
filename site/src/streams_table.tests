// The figures here come from the Python reference.
import test_tabs { css, open_tab }
import ./pages { unsettle_the_board }

with test_tabs

test "the table of streams has every stream's figures" {
  tab = open_tab("/")
  expect tab.texts(css("#streams tbody td")).chunks(7).map(row => row.join(" | ")) == [
    "Feed | Rougher | 600.0 | 584.4 | 5.40 | 0.900 | 100.00",
    "Rougher froth | Cleaner | 32.0 | 17.0 | 5.19 | 16.2 | 96.17",
    "Rougher tail | Scavenger | 632.5 | 625.9 | 2.28 | 0.360 | 42.18",
    "Scavenger froth | Back to rougher | 50.6 | 45.8 | 1.67 | 3.30 | 30.94",
    "Cleaner tail | Back to rougher | 13.9 | 12.7 | 0.401 | 2.89 | 7.43",
    "Concentrate | Smelter | 18.2 | 4.31 | 4.79 | 26.4 | 88.75",
    "Tailings | Dam | 581.8 | 580.1 | 0.607 | 0.104 | 11.24",
  ]
}

test "the streams can be downloaded, but only once they've settled" {
  tab = open_tab("/")
  tab.click("Download CSV")
  lines = tab.downloads()[0].text().lines().map(line => "{line}")
  expect lines.size == 8 and lines[0].contains(`"Stream","Goes to","Solids, t/h","Rock, t/h"`)
  expect lines[6].starts_with("Concentrate,Smelter,18.15956")

  unsettle_the_board(tab)
  expect tab.is_disabled("Download CSV") and tab.has_text(css("#streams .caption"), "Not a result")
}
