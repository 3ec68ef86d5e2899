// Suggests reassignments. The survey only proposes them. Each is balanced again, as the very plant
// that would result, before it can become a Suggestion.
import ./arrangement { Arrangement }
import ./circuit { balance, is_loss_of }
import ./ore { Ore }
import ./plant { Duty, Plant, Tank, is_reassignment, moves_between, volumes_in_service }
import ./score { Percent, Score, is_score_of }
import ./survey { Survey, Trial }
import ./surveyed { Surveyed }

pub type Suggestion {
  pub readonly ore: Ore,
  pub readonly from: Plant,
  pub readonly to: Plant,
  pub readonly score: Score,
  // In tonnes a day.
  pub readonly copper_lost: F64,
}
  // An arrangement whose returning streams don't settle is never suggested.
  claim balance(@ore, Arrangement.of(@to)).is_settled
  // What's promised is what the board will show.
  claim Score.of(balance(@ore, Arrangement.of(@to))) == @score
  claim is_score_of(@score, balance(@ore, Arrangement.of(@to)))
  claim is_loss_of(@copper_lost, balance(@ore, Arrangement.of(@to)))
  // No tank is added, lost or resized, and one that's out for maintenance is never put to work.
  claim is_reassignment(@from, @to)

fn Suggestion.of(ore: Ore, from: Plant, proposal: Arrangement) -> Suggestion? {
  proved require proposal.is_of(volumes_in_service(from.tanks))
  claim result?.score == Score.of(balance(ore, proposal))
  claim never panics

  to = proposal.given_to(from)
  outcome = balance(ore, Arrangement.of(to))
  Suggestion { ore, from, to, score: try Score.of(outcome), copper_lost: outcome.copper_lost() }
}

pub data Move { tank: Tank, to: Duty }

// The tanks once an operator has found each one that's named, and given it its new duty.
spec fn after_moves(tanks: [Tank], moves: [Move]) -> [Tank] {
  tanks.map(tank => if moves.first_where(move => move.tank.name == tank.name) is some(move) {
    Tank { ..tank, duty: move.to }
  } else {
    tank
  })
}

pub fn Suggestion.moves(self) -> List<Move> {
  // Making just these moves gives the plant that was found to settle.
  claim after_moves(@from.tanks, result) == @to.tanks

  // No tank is named twice, so they can be made in any order.
  claim result.all_distinct(move => move.tank.name)

  // Each takes a tank from the duty that it has to another, and none is into or out of service.
  claim every move in result {
    @from.tanks.has(move.tank)
      and move.to != move.tank.duty
      and move.to != :out
      and move.tank.duty != :out
  }

  claim result.size == moves_between(@from, @to)
  claim never panics

  var moves = List<Move>()
  for i, tank in @from.tanks {
    invariant every move in moves {
      any j in 0..i { move.tank == @from.tanks[j] and move.to == @to.tanks[j].duty }
    }

    invariant every j in 0..i {
      @from.tanks[j].duty == @to.tanks[j].duty
        or moves.any(move => move.tank.name == @from.tanks[j].name)
    }

    to = @to.tanks[i].duty
    if to != tank.duty { moves.push(Move { tank, to }) }
  }

  prove every j in 0..@from.tanks.size { after_moves(@from.tanks, moves)[j] == @to.tanks[j] }
  moves
}

// Each suggestion takes more moves than the one before it, and does better. The last is the best
// there is. If any arrangement meets the target, they all do.
pub fn advise(known: Surveyed, target: Percent) -> List<Suggestion> {
  spec now = Score.of(balance(known.ore(), Arrangement.of(known.plant)))
  claim every suggestion in result {
    suggestion.from == known.plant and identical(suggestion.ore, known.ore())
  }

  // Nobody is told to move tanks for a result that's no better than the one they have.
  claim every suggestion in result { suggestion.score.beats(now, target) }

  // Nobody who meets the target is told to give it up, or to recover less.
  claim if now is some(was) and was.purity >= target {
    every it in result {
      it.score.purity >= target and it.score.recovery > was.recovery
    }
  }

  (ore, plant) = (known.ore(), known.plant)
  current = Arrangement.of(plant)
  present = Score.of(balance(ore, current))
  var suggestions = List<Suggestion>()
  for trial in best_for_each_effort(known.survey.value, current, target) {
    invariant every it in suggestions { it.score.beats(present, target) }

    suggestion = Suggestion.of(ore, plant, trial.arrangement) else continue
    to_beat = if suggestions.last() is some(easier) { some(easier.score) } else { present }
    if suggestion.score.beats(to_beat, target) { suggestions.push(suggestion) }
  }

  suggestions
}

// The best trial that takes no moves, then the best that takes one, and so on.
fn best_for_each_effort(survey: Survey, current: Arrangement, target: Percent) -> List<Trial> {
  proved require current.is_of(survey.subject.volumes)
  claim every trial in result { survey.trials.has(trial) }

  is_reachable = survey.reaches(target)
  var best = List<Trial?>.filled(survey.subject.volumes.size + 1, none)
  for trial in survey.trials {
    if is_reachable and not trial.score.meets(target) { continue }
    moves = current.moves_to(trial.arrangement)
    if best[moves] is some(held) and rank(held.score, target) >= rank(trial.score, target) {
      continue
    }

    best[moves] = trial
  }

  best.filter_map(trial => trial)
}

// The second figure breaks ties.
fn rank(score: Score, target: Percent) -> (Int, Int) {
  (purity, recovery) = (score.purity.units, score.recovery.units)
  if score.meets(target) { (recovery, purity) } else { (purity, recovery) }
}
