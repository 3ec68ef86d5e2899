// Suggests reassignments. The survey only proposes them. Each is balanced again, as the very plant
// that would result, before it can become a Suggestion.
import ./arrangement { Arrangement }
import ./circuit { balance, is_loss_of }
import ./layout { Layout, counts_every_tank, no_short_cut }
import ./ore { Ore }
import ./plant {
  Duty, Plant, Tank, is_reassignment, keeps_last_duties, kinds_in_service, moves_between,
}
import ./pumps { is_overloaded, running_score }
import ./score { Percent, Score, is_better, is_score_of, wastes_copper }
import ./survey { Survey, Trial, misses_nothing }
import ./surveyed { Surveyed }

part proofs/advice

pub type Suggestion {
  pub readonly ore: Ore,
  pub readonly from: Plant,
  pub readonly to: Plant,
  pub readonly score: Score,
  // In tonnes a day.
  pub readonly copper_lost: F64,
}
  // An arrangement whose returning streams don't settle is never suggested.
  claim balance(@ore, Arrangement.of(@to)).is_settled
  // Nor is one that would send back more than the plant's pumps can take.
  claim not is_overloaded(balance(@ore, Arrangement.of(@to)), @from.limits)
  // What's promised is what the board will show.
  claim Score.of(balance(@ore, Arrangement.of(@to))) == @score
  claim is_score_of(@score, balance(@ore, Arrangement.of(@to)))
  claim is_loss_of(@copper_lost, balance(@ore, Arrangement.of(@to)))
  // No tank is added, lost, resized or repiped, and one that's out is never put to work.
  claim is_reassignment(@from, @to)
  // Nor does it forget the duty that it left.
  claim keeps_last_duties(@from, @to)

fn Suggestion.of(ore: Ore, from: Plant, proposal: Layout) -> Suggestion? {
  proved require proposal.is_of(kinds_in_service(from.tanks))
  claim result?.score == running_score(balance(ore, proposal.arrangement()), from.limits)
  claim if result is some(it) {
    it.from == from
      and identical(it.ore, ore)
      and it.effort() == Layout.of(from).distance_to(proposal)
  }

  claim never panics

  to = proposal.given_to(from)
  proof no_short_cut(from, to)
  outcome = balance(ore, Arrangement.of(to))
  score = try running_score(outcome, from.limits)
  Suggestion { ore, from, to, score, copper_lost: outcome.copper_lost() }
}

pub data Move { tank: Tank, to: Duty }

// The tanks once an operator has found each one that's named, and given it its new duty.
spec fn after_moves(tanks: [Tank], moves: [Move]) -> [Tank] {
  tanks.map(tank => if moves.first_where(move => move.tank.name == tank.name) is some(move) {
    Tank { ..tank, duty: move.to }
  } else {
    tank
  })
}

pub fn Suggestion.moves(self) -> List<Move> {
  // Making just these moves gives the plant that was found to settle.
  claim after_moves(@from.tanks, result) == @to.tanks

  // No tank is named twice, so they can be made in any order.
  claim result.all_distinct(move => move.tank.name)

  // Each takes a tank from the duty that it has to another, and none is into or out of service.
  claim every move in result {
    @from.tanks.has(move.tank)
      and move.to != move.tank.duty
      and move.to != :out
      and move.tank.duty != :out
  }

  // The tank that's named can make the move.
  claim every move in result { move.tank.piping.allows(move.to) }

  claim result.size == moves_between(@from, @to)
  claim never panics

  var moves = List<Move>()
  for i, tank in @from.tanks {
    invariant every move in moves {
      any j in 0..i { move.tank == @from.tanks[j] and move.to == @to.tanks[j].duty }
    }

    invariant every j in 0..i {
      @from.tanks[j].duty == @to.tanks[j].duty
        or moves.any(move => move.tank.name == @from.tanks[j].name)
    }

    to = @to.tanks[i].duty
    if to != tank.duty { moves.push(Move { tank, to }) }
  }

  prove every j in 0..@from.tanks.size { after_moves(@from.tanks, moves)[j] == @to.tanks[j] }
  moves
}

// How many moves it takes.
pub spec fn Suggestion.effort(self) -> Int { moves_between(@from, @to) }

// What another plant scores, if it's this one with its working tanks on other duties, and can run.
// No plant has a tank on a duty that it isn't piped for.
pub spec fn score_as(known: Surveyed, other: Plant) -> Score? {
  if is_reassignment(known.plant, other) {
    running_score(balance(known.ore(), Arrangement.of(other)), known.plant.limits)
  } else {
    none
  }
}

// The reassignments that are worth their moves, from the easiest to the best.
pub fn advise(known: Surveyed, target: Percent) -> List<Suggestion> {
  // A board that can't run has no score, so anything that can run is better.
  spec now = running_score(balance(known.ore(), Arrangement.of(known.plant)), known.plant.limits)
  claim every suggestion in result {
    suggestion.from == known.plant and identical(suggestion.ore, known.ore())
  }

  // Nobody is told to move tanks for a result that's no better than the one they have.
  claim every it in result { is_better(it.score, now, target) }

  // Nobody who meets the target is told to give it up, or to recover less.
  claim if now is some(was) and was.purity >= target {
    every it in result {
      it.score.purity >= target and it.score.recovery > was.recovery
    }
  }

  // Purity is only given up for copper, and copper for purity. While the target is missed, a point
  // of purity never costs more than five of recovery.
  claim if now is some(was) {
    every it in result {
      (purer, lost) = (it.score.purity - was.purity, was.recovery - it.score.recovery)
      (purer > 0.0 or lost < 0.0) and (it.score.purity >= target or lost <= purer * 5)
    }
  }

  // Each suggestion takes more moves than those before it, and does better.
  claim is_a_ladder(result, target)

  // No other way to assign the tanks has been overlooked.
  claim every other: Plant {
    if score_as(known, other) is some(score) {
      accounts_for(result, score, moves_between(known.plant, other), now, target)
    }
  }

  // Nobody is left with a board that can't run, if anything can.
  claim every other: Plant {
    now is not none or score_as(known, other) is none or not result.is_empty()
  }

  // Nobody who takes the last suggestion, or is given none, could have recovered more at the same
  // purity. Nor could anyone who takes an earlier one, in as few moves.
  claim every other: Plant {
    if score_as(known, other) is some(score) {
      not wastes_copper(if result.last() is some(last) { some(last.score) } else { now }, score)
        and every it in result {
          moves_between(known.plant, other) > it.effort() or not wastes_copper(it.score, score)
        }
    }
  }

  claim never panics

  (ore, plant) = (known.ore(), known.plant)
  current = Layout.of(plant)
  present = running_score(balance(ore, Arrangement.of(plant)), plant.limits)
  candidates = best_for_each_effort(known.survey.value, current, present, target)
  var suggestions = List<Suggestion>()
  for done, trial in candidates {
    invariant every it in suggestions {
      it.from == plant and identical(it.ore, ore) and is_better(it.score, present, target)
    }

    invariant is_a_ladder(suggestions, target)
    invariant every it in suggestions {
      any i in 0..done {
        it.score == candidates[i].score and it.effort() == current.distance_to(candidates[i].layout)
      }
    }

    invariant every i in 0..done {
      not is_better(candidates[i].score, present, target)
        or is_matched(
          suggestions,
          candidates[i].score,
          current.distance_to(candidates[i].layout),
          target,
        )
    }

    suggestion = Suggestion.of(ore, plant, trial.layout) else continue
    prove suggestion.score == candidates[done].score
      and suggestion.effort() == current.distance_to(candidates[done].layout)
    to_beat = if suggestions.last() is some(easier) { some(easier.score) } else { present }
    if suggestion.score.beats(to_beat, target) { suggestions.push(suggestion) }
  }

  proof covers_every_trial(known.survey.value, current, candidates, suggestions, present, target)
  prove every other: Plant {
    if score_as(known, other) is some(score) {
      accounts_for(suggestions, score, moves_between(plant, other), present, target)
    }
  } by {
    covers_a_plant(known, other, suggestions, present, target)
  }

  suggestions
}

pub spec fn is_a_ladder(advice: [Suggestion], target: Percent) -> Bool {
  every later in 0..advice.size {
    every earlier in 0..later {
      advice[later].effort() > advice[earlier].effort()
        and is_better(advice[later].score, advice[earlier].score, target)
    }
  }
}

// What has to be true of the advice, if this score can be had in this many moves.
pub spec fn accounts_for(
  advice: [Suggestion],
  score: Score,
  moves: Int,
  now: Score?,
  target: Percent,
) -> Bool {
  is_a_gain = is_better(score, now, target)

  // The last suggestion is the best there is, so there's only none if the board is the best.
  ends_as_well = if advice.last() is some(last) {
    not is_better(score, last.score, target)
  } else {
    not is_a_gain
  }

  // Each is the best for its number of moves.
  is_unbeaten = every it in advice {
    moves > it.effort() or not is_better(score, it.score, target)
  }

  // If the target can be met, they all meet it.
  keeps_target = score.purity < target or advice.all(it => it.score.purity >= target)

  // A gain is on offer for no more moves, unless it misses a target that the advice meets.
  is_offered = not is_a_gain
    or is_matched(advice, score, moves, target)
    or (score.purity < target and advice.any(it => it.score.purity >= target))

  ends_as_well and is_unbeaten and keeps_target and is_offered
}

// Some suggestion does as well as this score, in no more moves.
pub spec fn is_matched(advice: [Suggestion], score: Score, moves: Int, target: Percent) -> Bool {
  any it in advice {
    it.effort() <= moves and not is_better(score, it.score, target)
  }
}

// Of the trials that beat the board, the best that takes one move, then two, and so on. Counting
// moves is the slow part, so it isn't done for the others.
fn best_for_each_effort(
  survey: Survey,
  current: Layout,
  present: Score?,
  target: Percent,
) -> List<Trial> {
  proved require current.is_of(survey.subject.kinds)
  claim are_best_of(result, survey, current, present, target)
  claim every later in 0..result.size {
    every earlier in 0..later {
      current.distance_to(result[earlier].layout) < current.distance_to(result[later].layout)
    }
  }

  claim never panics

  is_reachable = survey.reaches(target)
  var best = List<Trial?>.filled(survey.subject.kinds.size + 1, none)
  proof counts_every_tank(current, survey.subject.kinds)
  for done, trial in survey.trials {
    invariant every moves, slot in best {
      if slot is some(held) {
        is_eligible(held, survey, target) and current.distance_to(held.layout) == moves
      }
    }

    invariant every i in 0..done {
      (is_reachable and survey.trials[i].score.purity < target)
        or not is_better(survey.trials[i].score, present, target)
        or is_held(best, survey.trials[i], current, target)
    }

    if is_reachable and not trial.score.meets(target) { continue }
    if not trial.score.beats(present, target) { continue }
    moves = current.moves_to(trial.layout)
    if best[moves] is some(held) and rank(held.score, target) >= rank(trial.score, target) {
      continue
    }

    best[moves] = trial
  }

  best.filter_map(trial => trial)
}

// Of two that meet the target and recover the same, the purer is offered.
fn rank(score: Score, target: Percent) -> (Int, Int) {
  (purity, recovery) = (score.purity.units, score.recovery.units)
  if score.meets(target) { (recovery, purity) } else { (score.worth(), recovery) }
}
