// The tank that the page says to idle, against a plain search.
import test_tabs { css }
import ./arrangement { Arrangement }
import ./circuit { balance }
import ./helpers {
  FewTanks, every_reassignment, is_over, piped_sample, rigid_sample, small_plant, with_limits,
  with_pipings,
}
import ./pages { as_saved, load_page, open_plant, settle, summary_of }
import ./plant { Duty, Piping, Plant }
import ./pumps { Limit, Limits }
import ./sample { sample_ore }
import ./score { Score, Target }

with test_tabs

// By the plain search, all the scores at which these working tanks can run.
fn running_scores(plant: Plant) -> List<Score> {
  every_reassignment(plant).filter_map(other => {
    outcome = balance(sample_ore, Arrangement.of(other))
    if is_over(outcome, plant.limits) { none } else { Score.of(outcome) }
  })
}

fn expect_idling_is_right(plant: Plant, target: Target) {
  today = running_scores(plant)
  working = plant.tanks.filter(tank => tank.duty != :out)
  is_stuck = not working.is_empty() and not today.any(score => score.purity >= target)
  var ways_out = List<(Text, Score)>()
  for tank in working {
    for score in running_scores(plant.with_out(tank.name)) {
      if is_stuck and (today.is_empty() or score.purity >= target) {
        ways_out.push(("{tank.name}", score))
      }
    }
  }

  said = summary_of(open_plant(plant, sample_ore, "{target}"))
  expect said.contains("with all these tanks working") == is_stuck
  expect said.contains("Idling") == not ways_out.is_empty()
  expect ways_out.is_empty() or ways_out.any(((name, score)) => {
    verdict = if score.purity >= target { "meets" } else { "misses" }
    said.contains("Idling {name} ")
      and said.contains("{score.purity}% pure and {score.recovery}% recovered, which {verdict}")
      and not ways_out.any(((_, other)) => other.beats(score, target))
  })
}

// Tanks that are piped for little, and pumps that are tight, often leave idling as the only way.
test "the advice gives up only if idling no tank would do, and else names the best" (
  tanks: FewTanks,
  is_piped_for_one_duty: Bool,
  scavenger_froth: Pump,
  cleaner_tail: Pump,
  purity: Aim,
) {
  set_time_limit(120s)
  var plant = small_plant(tanks)
  if is_piped_for_one_duty {
    plant = with_pipings(plant, plant.tanks.map(tank => only_for(tank.duty)))
  }

  limits = Limits { scavenger_froth: scavenger_froth.limit, cleaner_tail: cleaner_tail.limit }
  expect_idling_is_right(with_limits(plant, limits), purity.target)
}

table Pump  | limit: Limit? {
  unlimited | none
  roomy     | 45.0
  tight     | 10.0
}

table Aim | target: Target {
  low     | 20.0
  usual   | 27.0
  high    | 31.0
  utmost  | 40.0
}

fn only_for(duty: Duty) -> Piping {
  Piping {
    rougher: duty == :rougher or duty == :out,
    scavenger: duty == :scavenger,
    cleaner: duty == :cleaner,
  }
}

test "the sample's tank to idle is a plain search's, whatever its piping and pumps" {
  set_time_limit(120s)
  plant = each(rigid_sample(), piped_sample())
  limits = Limits { scavenger_froth: each(Pump.all).limit, cleaner_tail: each(Pump.all).limit }
  expect_idling_is_right(with_limits(plant, limits), each(Aim.usual, Aim.high).target)
}

test "no tank is named until the whole outage table is worked out" {
  tab = load_page(as_saved(rigid_sample(), sample_ore))
  always(
    () => not (summary_of(tab).contains("Idling") and tab.has_text(css("#outages"), "…")),
    () => settle(),
  )
  expect summary_of(tab).contains("Idling")
}
