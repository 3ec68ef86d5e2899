// The best that a set of tanks can do, beside what they do as they stand. There's one for today's
// plant, and one for each outage.
import ./advice { Suggestion, advise, score_as }
import ./arrangement { Arrangement }
import ./circuit { Balance, balance, is_loss_of }
import ./plant { Plant }
import ./pumps { Limits, is_overloaded, running_score }
import ./score { Percent, Score, is_better }
import ./surveyed { Surveyed }

// `best` is none if no reassignment does better than leaving the tanks where they are.
pub data BestCase { untouched: Balance, limits: Limits, best: Suggestion? }

pub fn BestCase.of(known: Surveyed, target: Percent) -> BestCase {
  spec now = running_score(result.untouched, known.plant.limits)
  claim result.limits == known.plant.limits
  claim identical(result.untouched, balance(known.ore(), Arrangement.of(known.plant)))
  claim if result.best is some(best) {
    best.from == known.plant
      and identical(best.ore, known.ore())
      and is_better(best.score, now, target)
  }

  // No way to assign the tanks does better than what's offered, or than the board if nothing is.
  claim every other: Plant {
    if score_as(known, other) is some(score) {
      not is_better(score, if result.best is some(best) { some(best.score) } else { now }, target)
    }
  }

  // It only says that nothing can run if that's so.
  claim (result.score() is none) == every other: Plant { score_as(known, other) is none }
  claim never panics

  BestCase {
    untouched: balance(known.ore(), Arrangement.of(known.plant)),
    limits: known.plant.limits,
    best: advise(known, target).last(),
  }
}

// The balance that the tanks have once the best reassignment is made, if there is one.
spec fn BestCase.after(self) -> Balance {
  if @best is some(best) { balance(best.ore, Arrangement.of(best.to)) } else { @untouched }
}

// In tonnes a day, after the best reassignment. It's none if nothing can run.
pub fn BestCase.copper_lost(self) -> F64? {
  claim (result is not none) == (@score() is not none)
  claim if result is some(lost) { is_loss_of(lost, @after()) }

  if @best is some(suggestion) { return suggestion.copper_lost }
  if @score() is none { none } else { @untouched.copper_lost() }
}

// The score after the best reassignment. It's none if nothing can run.
pub fn BestCase.score(self) -> Score? {
  spec is_stuck = @best is none and is_overloaded(@untouched, @limits)
  claim result == if is_stuck { none } else { Score.of(@after()) }

  if @best is some(suggestion) { suggestion.score } else { running_score(@untouched, @limits) }
}

// How many points purer an outage is than today's best, if it misses the target and they differ.
// Such an outage may lose less copper than today's best does, and yet be no saving.
pub fn BestCase.purity_change(self, today: BestCase, target: Percent) -> Percent? {
  claim match (@score(), today.score()) {
    (some(outage), some(best)) if outage.purity < target and outage.purity != best.purity =>
      result is some(points) and best.purity + points == outage.purity
    else => result is none
  }

  (outage, best) = (try @score(), try today.score())
  if outage.meets(target) or outage.purity == best.purity { return none }
  outage.purity - best.purity
}
