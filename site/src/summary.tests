// The figures here come from the Python reference.
import test_tabs { css, open_tab }
import ./helpers { piped, plant_of, rigid_sample }
import ./pages {
  choose, headline, offered, open_piped_sample, open_plant, open_sample, promised, set_limits,
  settle, stop_the_rougher, summary_of,
}
import ./sample { sample_ore, sample_plant }

with test_tabs

test "a target that can't be reached says so" {
  tab = open_sample("34.0")
  expect summary_of(tab)
    == "No arrangement that settles reaches 34.0% with all these tanks working. "
      + "Each is the best trade of purity and recovery for its moves."
  expect offered(tab)[0] == "Tank 7 from cleaner to scavenger"
  expect offered(tab)[1] == "Tank 8 from cleaner to scavenger Tank 9 from cleaner to scavenger"
  expect promised(tab) == "29.5% 88.8% 32.2% 80.5% 32.3% 80.8% 32.4% 80.6%"
  expect tab.has_text(css("#advice li:last-child .result"), "loses 10.6 t/day more")

  tab.click("Apply suggestion D")
  expect headline(tab) == "32.4 | 80.6 | 25.2 | Settled" and offered(tab) == []
  expect summary_of(tab)
    == "No arrangement that settles reaches 34.0% with all these tanks working, "
      + "and none is a better trade of purity and recovery than this one."
}

test "a target that's out of reach says what ruled arrangements out, and only if anything did" {
  tab = open_piped_sample()
  tab.type("Purity target", "33.0")
  out_of_reach = "No arrangement that can run reaches 33.0% with all these tanks working. "
    + "Each is the best trade of purity and recovery for its moves."
  expect summary_of(tab)
    == "{out_of_reach} The piping ruled some arrangements out. Idling Tank 7 and making 1 more move "
      + "gives 33.4% pure and 63.7% recovered, which meets the target. See its row in the outage table."
  expect promised(tab) == "28.4% 88.9% 32.2% 80.5%"
  set_limits(tab, "", "20.0")
  expect summary_of(tab)
    == "{out_of_reach} The piping and the pumps' limits ruled some arrangements out."
  tab.click("Apply suggestion A")
  expect summary_of(tab).starts_with(
    "No arrangement that can run reaches 33.0% with all these tanks working, and none is"
  ) and summary_of(tab).ends_with("ruled some arrangements out.")
}

test "limits that rule nothing out aren't blamed, nor is the piping of a tank that's out" {
  tab = open_plant(piped(sample_plant, "rsc rsc r rsc rsc rsc rsc rsc rsc"), sample_ore, "33.5")
  set_limits(tab, "100000", "100000")
  expect summary_of(tab) == "Each meets 33.5%, and is the best for its number of moves."
  set_limits(tab, "45.0", "")
  expect summary_of(tab)
      .starts_with("No arrangement that can run reaches 33.5% with all these tanks working.")
    and summary_of(tab).ends_with(" The pumps' limits ruled some arrangements out.")
}

test "a target that's met says whether the piping or the pumps ruled arrangements out" {
  met = "Each meets 27.0%, and is the best that can run for its number of moves."
  expect summary_of(open_piped_sample()) == "{met} The piping ruled some arrangements out."
  tab = open_tab("/", browser: "another")
  set_limits(tab, "45.0", "")
  expect summary_of(tab) == "{met} The pumps' limits ruled some arrangements out."
}

test "a board that's the best within its piping isn't called the best there could be" {
  tab = open_piped_sample()
  tab.click("Apply suggestion B")
  expect summary_of(tab)
    == "Leave it as it is. Nothing that can run and meets the 27.0% target recovers more. "
      + "The piping ruled some arrangements out."
}

test "if nothing can run, the sentence above the suggestions says so" {
  tab = open_piped_sample()
  set_limits(tab, "", "10.0")
  expect offered(tab) == []
  expect summary_of(tab)
    == "Nothing can run with all these tanks working. The piping and the pumps' limits ruled "
      + "arrangements out, and none is left that settles and makes a concentrate. Idling Tank 1 and "
      + "making 1 more move gives 29.2% pure and 75.6% recovered, which meets the target. "
      + "See its row in the outage table."

  no_rougher = open_plant(piped(plant_of([(50, :cleaner)]), "sc"), sample_ore, "27.0")
  expect summary_of(no_rougher)
    .starts_with("Nothing can run with all these tanks working. The piping ruled arrangements out")
}

test "if nothing floats in the rougher, nothing can run, and no tank or pipe is named" {
  tab = open_sample("27.0")
  stop_the_rougher(tab)
  expect summary_of(tab)
    == "Nothing can run with all these tanks working. "
      + "No arrangement of them settles and makes a concentrate."
}

test "a target that's out of reach names the best tank to idle for it, if there is one" {
  tab = open_plant(rigid_sample(), sample_ore, "27.0")
  out_of_reach = "with all these tanks working, and none is a better trade of purity and recovery "
    + "than this one. The piping ruled some arrangements out."
  expect offered(tab) == []
  expect summary_of(tab)
    == "No arrangement that can run reaches 27.0% {out_of_reach} Idling Tank 8 gives 28.3% pure "
      + "and 87.5% recovered, which meets the target. See its row in the outage table."

  tab.type("Purity target", "29.0")
  expect summary_of(tab).contains("Idling Tank 7 gives 29.3% pure and 86.6% recovered, which meets")
  tab.type("Purity target", "30.0")
  expect summary_of(tab) == "No arrangement that can run reaches 30.0% {out_of_reach}"
  tab.type("Purity target", "26.0")
  expect summary_of(tab)
    == "Leave it as it is. Nothing that can run and meets the 26.0% target recovers more. "
      + "The piping ruled some arrangements out."

  choose(tab, "Tank 8", "Take out of service")
  expect headline(tab) == "28.3 | 87.5 | 16.3 | Settled"
}

test "if nothing can run, the sentence names a tank to idle, and says if that misses the target" {
  tab = open_plant(rigid_sample(), sample_ore, "27.0")
  stuck = "Nothing can run with all these tanks working. The piping and the pumps' limits ruled "
    + "arrangements out, and none is left that settles and makes a concentrate."
  set_limits(tab, "45.0", "")
  expect summary_of(tab)
    == "{stuck} Idling Tank 6 gives 26.0% pure and 85.1% recovered, which misses the target. "
      + "See its row in the outage table."
  set_limits(tab, "5.0", "")
  expect summary_of(tab) == stuck
}

test "if idling a tank takes more moves, the sentence says so, and points to the row with them" {
  tab = open_piped_sample()
  set_limits(tab, "45.0", "15.0")
  expect summary_of(tab).ends_with(
    " Idling Tank 1 and making 2 more moves gives 28.2% pure and 79.6% recovered, which meets the "
      + "target. See its row in the outage table."
  )

  tab.click("See its row in the outage table.")
  row = tab.texts(css("#outages tr:focus-within td"))
  expect row[0] == "Tank 1" and row[2].split_text(", ").list().size == 2
  expect row[3] == "28.2% pure, 79.6% recovered"
}

test "with every tank out there's nothing to arrange" {
  tab = open_tab("/")
  for number in [1, 2, 4, 5, 6, 7, 8, 9] { choose(tab, "Tank {number}", "Take out of service") }
  settle()
  expect tab.texts(css("#advice h2")) == ["Suggestions while 9 tanks are out"]
  expect summary_of(tab) == "No tank is in service, so there's nothing to arrange."
}
