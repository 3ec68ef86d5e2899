// The suggestions keep every working tank at work. Where that can't do, idling one of them may.
import ./arrangement { Arrangement }
import ./best_case { BestCase }
import ./circuit { balance }
import ./ore { Ore }
import ./plant { Name, Plant, moves_between }
import ./pumps { running_score }
import ./score { Percent, Score, is_better }
import ./survey { Survey }
import ./surveyed { Surveyed }

// What a plant can do with the tank of this name out.
pub type Outage {
  pub readonly ore: Ore,
  pub readonly plant: Plant,
  pub readonly name: Name,
  pub readonly best_case: BestCase,
}
  // The best case is of this ore, these pumps, and these tanks less that one.
  claim @best_case.limits == @plant.limits
  claim identical(@best_case.untouched, balance(@ore, Arrangement.of(@plant.with_out(@name))))
  claim if @best_case.best is some(best) {
    best.from == @plant.with_out(@name) and identical(best.ore, @ore)
  }

// The plant once the tank is out and the best reassignment is made.
spec fn Outage.covered(self) -> Plant {
  if @best_case.best is some(best) { best.to } else { @plant.with_out(@name) }
}

// This is none until the other tanks have been surveyed.
pub fn Outage.find(
  surveys: [Frozen<Survey>],
  ore: Ore,
  plant: Plant,
  name: Name,
  target: Percent,
) -> Outage? {
  claim if result is some(it) { it.ore == ore and it.plant == plant and it.name == name }

  known = try Surveyed.find(surveys, ore, plant.with_out(name))
  Outage { ore: known.ore(), plant, name, best_case: BestCase.of(known, target) }
}

// Advice to idle a tank, and then to make this many moves among the others.
pub data Idling { name: Name, moves: Int, score: Score }

// With that tank out, so many moves give a plant that can run, at that score.
spec fn is_true_of(idling: Idling, outage: Outage) -> Bool {
  outcome = balance(outage.ore, Arrangement.of(outage.covered()))
  idling.name == outage.name
    and idling.moves == moves_between(outage.plant.with_out(outage.name), outage.covered())
    and idling.score == running_score(outcome, outage.plant.limits)
}

// A score is a way out if it meets a target that's out of reach, or if nothing else can run.
spec fn is_way_out(score: Score, today: Survey, target: Percent) -> Bool {
  today.trials.is_empty()
    or (score.purity >= target and today.trials.all(trial => trial.score.purity < target))
}

pub fn best_to_idle(today: Survey, outages: [Outage], target: Percent) -> Idling? {
  // A tank is named only if the plant can run without it, at the figures and in the moves given.
  claim if result is some(idling) {
    any it in outages { is_true_of(idling, it) }
  }

  // Nobody is told to idle a tank that they could keep, or for a result that's no way out.
  claim if result is some(idling) { is_way_out(idling.score, today, target) }

  // No way out is overlooked, and none is better.
  claim every it in outages {
    if it.best_case.score() is some(score) and is_way_out(score, today, target) {
      result is some(idling) and not is_better(score, idling.score, target)
    }
  }

  if today.reaches(target) { return none }
  var best: Idling? = none
  for done, outage in outages {
    invariant if best is some(idling) {
      any i in 0..done { is_true_of(idling, outages[i]) }
    }

    score = outage.best_case.score() else continue
    if (today.trials.is_empty() or score.meets(target)) and score.beats(best?.score, target) {
      best = Idling { name: outage.name, moves: outage.best_case.best?.moves().size else 0, score }
    }
  }

  best
}
