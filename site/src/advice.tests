import ./helpers { FewTanks, every_reassignment, plant_of, small_plant, surveyed }
import ./sample { sample_ore }

// Five tanks are enough for this much ore.
const light_ore = Ore { ..sample_ore, feed_rate: 500.0 }

type UsualTarget = Percent where 5.0 <= it <= 36.0

fn advice_for(ore: Ore, plant: Plant, target: Percent) -> List<Suggestion> {
  advise(surveyed(ore, plant), plant, target)
}

fn describe(suggestion: Suggestion) -> Text {
  moves = suggestion.moves().map(move => "{move.tank.name} to {move.to.name}").join(", ")
  "{moves}: {suggestion.score.purity}, {suggestion.score.recovery}"
}

test "when a rougher is out, the suggestions are those that the Python reference found" {
  plant = plant_of([
    (130, :rougher), (130, :rougher), (130, :out), (70, :scavenger), (70, :scavenger),
    (50, :scavenger), (30, :cleaner), (20, :cleaner), (20, :cleaner),
  ])
  expect advice_for(sample_ore, plant, 25.0).map(describe) == ["T5 to rougher: 25.7, 89.2"]
}

test "an arrangement that doesn't settle isn't suggested, though it looks best and is nearest" {
  plant = plant_of([(500, :rougher), (500, :scavenger), (20, :rougher)])
  tempting = balance(sample_ore, Arrangement { rougher: [500], scavenger: [500], cleaner: [20] })
  expect not tempting.is_settled
    and (tempting.purity() else 0.0) > 33.0
    and tempting.recovery() > 63.0
  expect advice_for(sample_ore, plant, 32.0).map(describe)
    == ["T2 to rougher, T3 to cleaner: 32.5, 62.1"]
}

test "with every tank out there's nothing to suggest" {
  expect advice_for(sample_ore, plant_of([(50, :out)]), 25.0).is_empty()
  expect advice_for(sample_ore, Plant(), 25.0).is_empty()
}

// What a score is worth, written without `beats` or `rank`.
fn worth(score: Score?, target: Percent) -> Int {
  known = score else return -1
  if known.purity >= target { 10_000 + known.recovery.units } else { known.purity.units }
}

test "the advice is what a plain search gives" (tanks: FewTanks, target: UsualTarget) {
  plant = small_plant(tanks)
  var best_in = List.filled(6, -1)
  for other in every_reassignment(plant) {
    moves = other.tanks.count(tank => not plant.tanks.has(tank))
    score = Score.of(balance(light_ore, Arrangement.of(other)))
    best_in[moves] = max(best_in[moves], worth(score, target))
  }

  is_reachable = best_in.any(it => it >= 10_000)
  var expected = List<(Int, Int)>(), to_beat = best_in[0]
  for moves, best in best_in {
    if best <= to_beat or (is_reachable and best < 10_000) { continue }
    expected.push((moves, best))
    to_beat = best
  }

  advice = advice_for(light_ore, plant, target)
  expect advice.map(it => (Int(it.moves().size), worth(it.score, target))) == expected
}
