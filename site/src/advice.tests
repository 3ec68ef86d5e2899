import random
import ./helpers {
  FewTanks, every_reassignment, is_over, piped, piped_sample, plant_of, small_plant, ten_sizes,
  with_limits, with_pipings, with_survey,
}
import ./plant { Piping, Volume }
import ./pumps { Limit, Limits, Load }
import ./score { Target }
import ./sample { Example, sample_ore, sample_plant }

// Five tanks are enough for this much ore.
const light_ore = Ore { ..sample_ore, feed_rate: 500.0 }

type UsualTarget = Percent where 5.0 <= it <= 36.0

fn advice_for(ore: Ore, plant: Plant, target: Percent) -> List<Suggestion> {
  advise(with_survey(ore, plant), target)
}

fn describe(suggestion: Suggestion) -> Text {
  moves = suggestion.moves().map(move => "{move.tank.name} to {move.to.name}").join(", ")
  "{moves}: {suggestion.score.purity}, {suggestion.score.recovery}"
}

test "when a rougher is out, the suggestions are those that the Python reference found" {
  plant = plant_of([
    (130, :rougher), (130, :rougher), (130, :out), (70, :scavenger), (70, :scavenger),
    (50, :scavenger), (30, :cleaner), (20, :cleaner), (20, :cleaner),
  ])
  expect advice_for(sample_ore, plant, 25.0).map(describe) == ["T5 to rougher: 25.7, 89.2"]
}

test "an arrangement that doesn't settle isn't suggested, though it looks best and is nearest" {
  plant = plant_of([(500, :rougher), (500, :scavenger), (20, :rougher)])
  tempting = balance(sample_ore, Arrangement { rougher: [500], scavenger: [500], cleaner: [20] })
  expect not tempting.is_settled
    and (tempting.purity() else 0.0) > 33.0
    and tempting.recovery() > 63.0
  expect advice_for(sample_ore, plant, 32.0).map(describe)
    == ["T2 to rougher, T3 to cleaner: 32.5, 62.1"]
}

test "when the target is out of reach, the last suggestion wastes no copper for its purity" {
  advice = advice_for(Example.talc.ore(), sample_plant.with_out("Tank 6"), 33.0)
  expect advice.last()?.score == Score { purity: 30.5, recovery: 58.2 }
}

test "with every tank out there's nothing to suggest" {
  expect advice_for(sample_ore, plant_of([(50, :out)]), 25.0).is_empty()
  expect advice_for(sample_ore, Plant(), 25.0).is_empty()
}

const on_target = 10_000_000

// What a score is worth, written without `beats` or `rank`.
fn worth(score: Score?, target: Percent) -> Int {
  known = score else return -1
  if known.purity >= target { return on_target + known.recovery.units }
  (known.purity * 5 + known.recovery).units * 1001 + known.recovery.units
}

// How many moves each suggestion should take, and what it should be worth.
fn plain_advice(ore: Ore, plant: Plant, target: Percent) -> List<(Int, Int)> {
  var best_in = List.filled(plant.tanks.size + 1, -1)
  for other in every_reassignment(plant) {
    moves = other.tanks.count(tank => not plant.tanks.has(tank))
    outcome = balance(ore, Arrangement.of(other))
    if is_over(outcome, plant.limits) { continue }
    best_in[moves] = max(best_in[moves], worth(Score.of(outcome), target))
  }

  is_reachable = best_in.any(it => it >= on_target)
  var expected = List<(Int, Int)>(), to_beat = best_in[0]
  for moves, best in best_in {
    if best <= to_beat or (is_reachable and best < on_target) { continue }
    expected.push((moves, best))
    to_beat = best
  }

  expected
}

fn advice_in_short(ore: Ore, plant: Plant, target: Percent) -> List<(Int, Int)> {
  advice_for(ore, plant, target).map(it => (Int(it.moves().size), worth(it.score, target)))
}

test "the advice is what a plain search gives" (tanks: FewTanks, target: UsualTarget) {
  plant = small_plant(tanks)
  expect advice_in_short(light_ore, plant, target) == plain_advice(light_ore, plant, target)
}

type AnySizes = List<(Volume, Duty)> where it.size <= 6

test "the advice is a plain search's for any ore, sizes and target" (
  ore: Ore,
  tanks: AnySizes,
  target: Target,
) {
  plant = plant_of(tanks)
  expect advice_in_short(ore, plant, target) == plain_advice(ore, plant, target)
}

// Generated ores are mostly extreme, and then few arrangements differ. These plants have choices.
test "the advice is a plain search's for working plants of seven tanks" (
  seed: Int,
  example: Example,
  target: UsualTarget,
) {
  var rng = random.new(seed)
  plant = plant_of(List.filled_by(7, _ => (10 + 10 * rng.below(20), Duty.all[rng.below(4)])))
  ore = example.ore()
  expect advice_in_short(ore, plant, target) == plain_advice(ore, plant, target)
}

// With three sizes among seven tanks, those of one size are often piped differently.
fn randomly_piped(edit rng: random.Rng) -> Plant {
  with_pipings(
    plant_of(List.filled_by(7, _ => (20 + 50 * rng.below(3), Duty.all[rng.below(3)]))),
    List.filled_by(7, _ => {
      bits = 1 + rng.below(7)
      Piping { rougher: bits & 1 != 0, scavenger: bits & 2 != 0, cleaner: bits & 4 != 0 }
    }),
  )
}

test "the advice is a plain search's when the tanks are piped at random" (
  seed: Int,
  target: UsualTarget,
) {
  var rng = random.new(seed)
  plant = randomly_piped(edit rng)
  expect advice_in_short(light_ore, plant, target) == plain_advice(light_ore, plant, target)
}

test "the advice is a plain search's when the pumps have limits that matter" (
  seed: Int,
  target: UsualTarget,
) {
  var rng = random.new(seed)
  plant = with_limits(randomly_piped(edit rng), Limits {
    scavenger_froth: Limit.of(Load.units(rng.below(800))),
    cleaner_tail: Limit.of(Load.units(rng.below(400))),
  })

  expect advice_in_short(light_ore, plant, target) == plain_advice(light_ore, plant, target)
}

test "a suggestion that would overload a pump isn't made" {
  plant = with_limits(sample_plant, Limits { scavenger_froth: 45.0 })
  expect advice_for(sample_ore, plant, 27.0).map(describe)
    == ["Tank 5 to rougher, Tank 9 to scavenger: 27.8, 89.2"]
}

test "an overloaded board is offered what can run, even if that recovers less or misses the target" {
  var plant = with_limits(piped_sample(), Limits { cleaner_tail: 20.0 })
  plant.assign("Tank 5", :rougher)
  plant.assign("Tank 9", :scavenger)
  expect advice_for(sample_ore, plant, 27.0).map(describe) == ["Tank 5 to scavenger: 28.4, 88.9"]

  plant.set_limits(Limits { cleaner_tail: 15.0 })
  expect advice_for(sample_ore, plant, 27.0).last()?.score == Score { purity: 26.4, recovery: 88.7 }
}

test "the piped sample is only offered what its piping allows" {
  expect advice_for(sample_ore, piped_sample(), 27.0).map(describe)
    == ["Tank 9 to scavenger: 28.4, 88.9", "Tank 5 to rougher, Tank 9 to scavenger: 27.8, 89.2"]
  expect advice_for(sample_ore, piped_sample(), 33.0).map(describe)
    == ["Tank 9 to scavenger: 28.4, 88.9", "Tank 8 to scavenger, Tank 9 to scavenger: 32.2, 80.5"]
}

test "of two tanks of one size, the one that's named can make the move" {
  plant = piped(sample_plant, "rsc rsc rsc rsc s rsc rsc rsc c")
  expect advice_for(sample_ore, plant, 27.0).map(describe)
    == ["Tank 8 to rougher: 28.2, 89.0", "Tank 4 to rougher, Tank 8 to scavenger: 27.8, 89.2"]

  mirrored = piped(sample_plant, "rsc rsc rsc s rsc rsc rsc c rsc")
  expect advice_for(sample_ore, mirrored, 27.0).map(describe)
    == ["Tank 9 to rougher: 28.2, 89.0", "Tank 5 to rougher, Tank 9 to scavenger: 27.8, 89.2"]
}

test "a tank that can't make a move takes the place of one that can, and both moves count" {
  var plant = piped(sample_plant, "r r r sc rs rs c sc sc")
  plant.assign("Tank 4", :cleaner)
  expect Score.of(balance(sample_ore, Arrangement.of(plant)))
    == Score { purity: 22.0, recovery: 84.8 }
  expect advice_for(sample_ore, plant, 27.0).map(describe) == [
    "Tank 4 to scavenger, Tank 9 to scavenger: 28.4, 88.9",
    "Tank 4 to scavenger, Tank 5 to rougher, Tank 9 to scavenger: 27.8, 89.2",
  ]

  can_rough = piped(plant, "r r r rsc rs rs c sc sc")
  expect advice_for(sample_ore, can_rough, 27.0).map(describe)
    == ["Tank 4 to rougher, Tank 9 to scavenger: 27.8, 89.2"]
}

fn effort_and_figures(suggestion: Suggestion) -> Text {
  (score, lost) = (suggestion.score, suggestion.copper_lost.to_fixed(1))
  "{suggestion.moves().size}: {score.purity}, {score.recovery}, {lost}"
}

// These come from `reference/advise.py TARGET 15,25,160 130,100,35 70,55,45,20`.
test "for ten tanks of different sizes, the suggestions are those of the Python search" {
  set_time_limit(120s)
  known = with_survey(sample_ore, ten_sizes())
  expect known.survey.total == 59_049
  advice = advise(known, 27.0).map(effort_and_figures)
  expect advice.size == 6
    and advice[..5] == [
      "1: 29.2, 70.4, 38.3", "2: 27.4, 93.9, 7.9", "3: 27.1, 94.1, 7.7",
      "4: 27.1, 94.2, 7.6", "5: 27.1, 94.3, 7.4",
    ]

  // Two arrangements tie for the last place, since scores are compared as they're shown.
  expect advice[5] is "6: 27.0, 94.5, 7.1" | "6: 27.0, 94.5, 7.2"

  // Nothing reaches this target.
  expect advise(known, 34.5).map(effort_and_figures) == [
    "1: 25.0, 91.7, 10.8", "2: 28.3, 93.1, 8.9", "3: 30.2, 92.4, 9.8", "4: 31.0, 92.7, 9.4",
    "5: 32.3, 88.9, 14.4", "6: 32.0, 90.4, 12.4", "7: 32.4, 88.5, 14.8",
  ]
}

// These come from `reference/advise.py 27.0 50rs,50rc,130r,130 130rs,50sc,50 20sc,20rc,20c`, with
// `--scavenger-froth 45 --cleaner-tail 25`.
test "for ten tanks with mixed piping and both limits, the suggestions are the Python search's" {
  tanks = plant_of([
    (50, :rougher), (50, :rougher), (130, :rougher), (130, :rougher), (130, :scavenger),
    (50, :scavenger), (50, :scavenger), (20, :cleaner), (20, :cleaner), (20, :cleaner),
  ])
  limits = Limits { scavenger_froth: 45.0, cleaner_tail: 25.0 }
  plant = with_limits(piped(tanks, "rs rc r rsc rs sc rsc sc rc c"), limits)
  expect advice_for(sample_ore, plant, 27.0).map(effort_and_figures)
    == ["2: 22.4, 93.2, 8.7", "3: 23.9, 93.8, 8.0", "4: 24.2, 94.2, 7.6", "5: 25.8, 94.3, 7.4"]
}

test "out of reach of the target, a point of purity is worth five of recovery" {
  expect advice_for(sample_ore, sample_plant, 34.0).map(effort_and_figures)
    == ["1: 29.5, 88.8, 14.5", "2: 32.2, 80.5, 25.3", "3: 32.3, 80.8, 24.9", "5: 32.4, 80.6, 25.2"]
}

// The second and the third both sum to 230.2.
test "on equal sums, recovering more is worth another move" {
  expect advice_for(sample_ore, sample_plant.with_out("Tank 1"), 34.0).map(effort_and_figures)
    == ["1: 29.7, 78.1, 28.3", "2: 30.9, 75.7, 31.5", "3: 30.7, 76.7, 30.2", "5: 31.2, 74.7, 32.8"]
}

test "a target that can be met is met, whatever the sum" {
  expect advice_for(sample_ore, sample_plant, 33.8).map(effort_and_figures)
    == ["5: 33.8, 64.5, 46.0"]
}

test "what the tanks remember changes no suggestion" (tanks: FewTanks, target: UsualTarget) {
  var remembering = small_plant(tanks), forgetful = small_plant(tanks)
  for i, tank in copy remembering.tanks {
    if i % 2 == 1 { continue }
    remembering.move(tank.name, :out, none)
    forgetful.remove(tank.name)
    forgetful.add(Tank { ..tank, duty: :out })
  }

  expect advice_for(light_ore, remembering, target).map(describe)
    == advice_for(light_ore, forgetful, target).map(describe)
}
