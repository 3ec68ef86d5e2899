// The figures here come from the Python reference.
import test_tabs { BrowserTab, css }
import ./helpers { plant_of }
import ./pages {
  choose, headline, open_north_line, open_piped_sample, open_plant, open_sample, outage_rows,
  set_limits, settle, stop_the_rougher,
}
import ./plant { Name, Tank }
import ./sample { sample_ore, sample_plant }

with test_tabs

fn rows(tab: BrowserTab) -> List<Text> {
  outage_rows(tab).map(it => [it.name, it.untouched, it.moves, it.result, it.cost].join(" | "))
}

test "each working tank's outage is costed, with the best way to cover it" {
  found = rows(open_sample("27.0"))
  expect found.size == 8
  expect found[0]
    == "Tank 1 | 27.4% pure, 74.4% recovered | Tank 4 to rougher, Tank 5 to rougher, "
      + "Tank 7 to scavenger | 28.7% pure, 80.6% recovered | +11.2"
  expect found[4]
    == "Tank 6 | 26.0% pure, 85.1% recovered, below target | Tank 5 to rougher, "
      + "Tank 9 to scavenger | 27.5% pure, 85.7% recovered | +4.6"
}

// Each row's name, what comes of its reassignment, and its cost.
fn costs(tab: BrowserTab) -> List<Text> {
  outage_rows(tab).map(row => "{row.name} | {row.result} | {row.cost}")
}

test "an outage that misses the target says how much less pure it is than today's best" {
  found = costs(open_sample("34.0"))
  expect [found[0], found[2], found[5]] == [
    "Tank 1 | 31.2% pure, 74.7% recovered, below target | +7.6 1.2 points less pure",
    "Tank 4 | 31.5% pure, 78.4% recovered, below target | +2.7 0.9 points less pure",
    "Tank 7 | 30.8% pure, 82.8% recovered, below target | −2.9 1.6 points less pure",
  ]
}

test "at a target that can be met today, just the outages that miss it say how much less pure" {
  found = costs(open_sample("33.5"))
  expect [found[2], found[5]] == [
    "Tank 4 | 31.5% pure, 78.4% recovered, below target | −18.1 2.3 points less pure",
    "Tank 7 | 33.5% pure, 64.1% recovered | +0.6",
  ]
}

test "an outage can be purer than today's best" {
  tab = open_sample("34.0")
  choose(tab, "Tank 1", "Take out of service")
  settle()
  expect costs(tab)[1]
    == "Tank 4 | 32.1% pure, 61.3% recovered, below target | +17.3 0.9 points purer"
}

test "a board that's already the best is what the outages are compared with" {
  tab = open_sample("34.0")
  before = costs(tab)
  tab.click("Apply suggestion D")
  expect costs(tab) == before
}

test "taking the tank out gives what was foreseen, with its suggestions ready" {
  tab = open_sample("27.0")
  choose(tab, "Tank 1", "Take out of service")
  expect headline(tab).starts_with("27.4 | 74.4 |")
  tab.click("Apply suggestion C")
  expect headline(tab) == "28.7 | 80.6 | 25.2 | Settled"
}

test "an outage that wouldn't settle is flagged, and one that needs no move says so" {
  tab = open_sample("25.0")
  choose(tab, "Tank 3", "Move to rougher")
  settle()
  expect rows(tab)[3].starts_with(
    "Tank 4 | 25.4% pure, 91.4% recovered | None does better | 25.4% pure, 91.4% recovered"
  )
  choose(tab, "Tank 7", "Take out of service")
  settle()
  expect rows(tab)[6].starts_with("Tank 8 | Doesn't settle | Tank 6 to cleaner")
}

test "an outage is only covered by what can run" {
  tab = open_piped_sample()
  set_limits(tab, "", "20.0")
  found = costs(tab)
  expect [found[0], found[2]] == [
    "Tank 1 | 27.5% pure, 80.6% recovered | +10.7",
    "Tank 4 | 28.0% pure, 84.2% recovered | +6.1",
  ]
  expect [0, 2].map(at => rows(tab)[at].split_text(" to ").list().size - 1) == [3, 1]
  expect rows(tab)[5]
    == "Tank 7 | 29.3% pure, 86.6% recovered | None does better | 29.3% pure, 86.6% recovered | +2.9"
}

test "an outage that overloads a pump says so, and has no cost if nothing can run" {
  tab = open_piped_sample()
  set_limits(tab, "", "15.0")
  expect rows(tab)[5]
    == "Tank 7 | 29.3% pure, 86.6% recovered, overloaded | Tank 8 to scavenger, Tank 9 to scavenger | "
      + "15.8% pure, 92.3% recovered, below target | −4.6 10.6 points less pure"
  expect rows(tab)[6].ends_with(", overloaded | None does better | Nothing can run | –")
}

test "no outage has a cost if nothing can run today, even one after which something can" {
  tab = open_piped_sample()
  set_limits(tab, "", "10.0")
  expect costs(tab).size == 8 and costs(tab).all(row => row.ends_with(" | –"))
  expect costs(tab)[5] == "Tank 7 | 15.8% pure, 92.3% recovered, below target | –"
  expect tab.has_text(css("#outages .caption"), "Nothing can run today")
}

test "nothing can run after the last working tank goes out" {
  tab = open_plant(plant_of([(130, :rougher)]), sample_ore, "27.0")
  expect rows(tab) == ["T1 | No concentrate | None does better | Nothing can run | –"]
  expect not tab.has_text(css("#outages .caption"), "Nothing can run today")
}

fn red_cells(tab: BrowserTab) -> List<Text> { tab.texts(css("#outages td .danger")) }

// The tanks whose cell in this column is red. The first column is 1.
fn red_in_column(tab: BrowserTab, column: Int) -> Text {
  tab.texts(css("#outages tr:has(td:nth-child({column}) .danger) td:first-child")).join(", ")
}

test "Nothing can run is red, and No concentrate isn't" {
  tab = open_sample("27.0")
  stop_the_rougher(tab)
  expect outage_rows(tab).map(row => "{row.untouched} | {row.result}")
    == List.filled(8, "No concentrate | Nothing can run")
  expect red_cells(tab) == List.filled(8, "Nothing can run")
}

test "an overload is red, as is an outage after which nothing can run, and no other cell is" {
  tab = open_piped_sample()
  set_limits(tab, "45.0", "15.0")
  expect red_in_column(tab, 2) == "Tank 1, Tank 2, Tank 7, Tank 8, Tank 9"
  expect red_in_column(tab, 4) == "Tank 8, Tank 9"
  expect red_cells(tab).size == 7
}

test "an outage that doesn't settle is red" {
  tab = open_sample("27.0")
  choose(tab, "Tank 3", "Move to rougher")
  choose(tab, "Tank 7", "Take out of service")
  settle()
  expect red_cells(tab) == ["Doesn't settle", "Doesn't settle"]
  expect red_in_column(tab, 2) == "Tank 8, Tank 9"
}

test "the heading of the costs sorts the rows by them, and a second click puts the largest first" {
  tab = open_sample("27.0")
  rising: List<Text> = ["+2.0", "+2.0", "+3.1", "+4.6", "+6.3", "+6.3", "+11.2", "+11.2"]
  tab.click("Extra copper lost, t/day")
  expect outage_rows(tab).map(row => row.cost) == rising
  expect outage_rows(tab).map(row => row.name.replace("Tank ", "")).join("") == "89764512"
  tab.click("Extra copper lost, t/day")
  expect outage_rows(tab).map(row => row.cost) == rising.reversed()
}

test "the bars compare each outage with the worst" {
  tab = open_sample("27.0")
  widths = tab.bounding_boxes(css("#outages .bar")).map(box => box.width)
  expect widths[0] == 80.0 and widths[4] == 33.0
}

test "making a row's listed moves by hand gives the figures that it promised" {
  set_time_limit(120s)
  tab = open_sample("27.0")
  row = outage_rows(tab)[each(0..8)]
  choose(tab, row.name, "Take out of service")
  for move in row.moves.split_text(", ") {
    if move.cut_text(" to ") is (name, some(duty)) { choose(tab, name, "Move to {duty}") }
  }

  shown = tab.texts(css(".scoreboard b"))
  expect row.result == "{shown[0]}% pure, {shown[1]}% recovered" and shown[3] == "Settled"
}

fn share_for_moves(tab: BrowserTab) -> F64 {
  tab.bounding_box(css("#outages tbody tr:first-child td:nth-child(3)")).width
    / tab.bounding_box(css("#outages table")).width
}

test "one long name leaves the moves a quarter of the table" {
  set_time_limit(120s)
  expect share_for_moves(open_north_line()) >= 0.25
}

// These are the longest that a name can be, in words and with nowhere to break.
const names: List<Name> = ["Tank 1", "Wide mouth ".repeat(5) + "north", "W".repeat(60)]

// At 34.0% every figure is marked as below the target, which takes the most room.
test "whatever a tank is called, the moves have room and no column is cut off" {
  set_time_limit(120s)
  var plant = copy sample_plant
  plant.replace("Tank 1", Tank { ..sample_plant.tanks[0], name: each(names) })
  tab = open_plant(plant, sample_ore, "27.0")
  var cramped = List<Text>()
  for target in ["27.0", "34.0"] {
    tab.type("Purity target", target)
    for width in [1024, 1280, 1920] {
      tab.resize(width, 800)
      if share_for_moves(tab) < 0.25 or tab.overflows_horizontally(css("#outages :has(> table)")) {
        cramped.push("{target}% at {width}")
      }
    }

    tab.resize(360, 800)
    if tab.overflows_horizontally(css("#outages td")) { cramped.push("{target}% on a phone") }
  }

  expect cramped == []
}
