// The figures here come from the Python reference.
import test_tabs
import ./advice { advise }
import ./arrangement { Arrangement }
import ./circuit { balance }
import ./helpers { FewTanks, plant_of, small_plant, with_survey }
import ./ore { Ore }
import ./pages { choose, headline, open_plant, open_sample, results }
import ./sample { sample_ore }
import ./score { Target }

with test_tabs

test "a loss that's too small to show still says that it's more" {
  pilot = plant_of([(1, :rougher), (1, :rougher), (1, :scavenger), (1, :cleaner)])
  tab = open_plant(pilot, Ore { ..sample_ore, feed_rate: 3.0 }, "20.0")
  expect headline(tab).starts_with("19.9 | 91.0 |")
  expect results(tab) == ["23.5% pure, 88.3% recovered, loses under 0.1 t/day more"]
}

test "a saving that's too small to show still says that it's a saving" {
  tab = open_sample("27.0")
  tab.click("Apply suggestion A")
  expect headline(tab).starts_with("28.2 | 89.0 |")
  expect results(tab) == [
    "27.8% pure, 89.1% recovered, saves under 0.1 t/day",
    "27.8% pure, 89.2% recovered, saves 0.2 t/day",
  ]
}

test "a suggestion loses more than the board, loses the same, or saves" {
  tab = open_sample("27.0")
  choose(tab, "Tank 9", "Move to scavenger")
  expect headline(tab) == "28.4 | 88.9 | 14.4 | Settled"
  tab.type("Purity target", "29.0")
  expect results(tab) == [
    "30.0% pure, 85.0% recovered, loses 5.0 t/day more",
    "29.2% pure, 88.9% recovered, loses the same",
    "29.0% pure, 89.0% recovered, saves 0.1 t/day",
  ]
}

// The feeds go from a pilot plant's, where every loss shows as 0.0 or 0.1, to a large plant's.
test "the words on a suggestion's loss agree with the figures that it and the board show" (
  tanks: FewTanks,
  target: Target,
) {
  ore = Ore { ..sample_ore, feed_rate: each(3.0, 60.0, 600.0) }
  plant = small_plant(tanks)
  present = balance(ore, Arrangement.of(plant))
  if not present.is_settled { return }
  for suggestion in advise(with_survey(ore, plant), target) {
    more = tenths(suggestion.copper_lost) - tenths(present.copper_lost())
    gain = suggestion.score.recovery - tenths(present.recovery())
    expect describe_loss(suggestion, present)
      == match (more.units.clamp(-1, 1), gain.units.clamp(-1, 1)) {
        (1, _) => "loses {more} t/day more"
        (-1, _) => "saves {-more} t/day"
        (_, -1) => "loses under 0.1 t/day more"
        (_, 1) => "saves under 0.1 t/day"
        else => "loses the same"
      }
  }
}
