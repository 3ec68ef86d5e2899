// How good an arrangement is. Scores are rounded as the page shows them, so that it never calls one
// figure better than another that looks the same.
import ./circuit { Balance }
import ./figures { Tenths, tenths }

part proofs/score

pub type Percent = Tenths

// The least purity that the concentrate should have.
pub type Target = Percent where 0.0 <= it <= 100.0

type Share = Percent where 0.0 <= it <= 100.0

pub data Score { purity: Share, recovery: Share }

// Purity is the share of the cleaner's froth that's copper, and recovery the share of the mineral
// fed that's in that froth.
pub spec fn is_score_of(score: Score, balance: Balance) -> Bool {
  sold = balance.last.cleaner.froth
  mineral_share = F64(sold.mineral) / F64(sold.mineral + sold.rock)
  is_nearest_tenth(score.purity, mineral_share * balance.ore.mineral_grade)
    and is_nearest_tenth(score.recovery, F64(sold.mineral) / F64(balance.feed.mineral) * 100.0)
}

// The last digit leaves room for the floats' own rounding.
spec fn is_nearest_tenth(shown: Percent, figure: F64) -> Bool {
  (F64(shown.units) / 10.0 - figure).abs() <= 0.050_001
}

spec fn is_at_most(shown: Percent, figure: F64) -> Bool {
  F64(shown.units) / 10.0 <= figure + 0.050_001
}

// A balance has no score if it doesn't settle, or if it makes no concentrate.
pub fn Score.of(balance: Balance) -> Score? {
  spec sold = balance.last.cleaner.froth
  claim (result is not none) == (balance.is_settled and sold.mineral + sold.rock > 0)
  claim if result is some(score) { is_score_of(score, balance) }

  // Nobody is promised more copper than they feed, or a concentrate that's purer than the mineral.
  claim if result is some(score) {
    0.0 <= score.recovery <= 100.0
      and score.purity >= 0.0
      and is_at_most(score.purity, balance.ore.mineral_grade)
  }

  claim never panics

  if not balance.is_settled { return none }
  (purity, recovery) = (try balance.purity(), balance.recovery())
  spec purity_figure = F64(sold.mineral) / F64(sold.mineral + sold.rock) * balance.ore.mineral_grade
  spec recovery_figure = F64(sold.mineral) / F64(balance.feed.mineral) * 100.0
  prove 0.0 <= purity <= 100.04
  prove (purity - purity_figure).abs() <= 1e-9
  prove (recovery - recovery_figure).abs() <= 1e-9
  score = Score { purity: tenths(purity), recovery: tenths(recovery) }
  proof rounds_alike(score.purity, purity, purity_figure)
  proof rounds_alike(score.recovery, recovery, recovery_figure)
  proof rounds_below(score.purity, purity, balance.ore.mineral_grade)
  score
}

pub fn Score.meets(self, target: Percent) -> Bool { @purity >= target }

// Below the target, a point of purity is worth this many points of recovery.
pub const purity_price = 5

// What a score that misses the target is worth, in tenths of a point of recovery.
pub fn Score.worth(self) -> Int { purity_price * @purity.units + @recovery.units }

// The purity target comes first. Once that's met, recovery is what counts. Until then it's five
// times the purity plus the recovery, and recovery decides a tie. Any score is better than none.
pub spec fn is_better(score: Score, other: Score?, target: Percent) -> Bool {
  rival = other else return true
  match (score.purity >= target, rival.purity >= target) {
    (true, true) => score.recovery > rival.recovery
    (true, false) => true
    (false, true) => false
    (false, false) => {
      gain = 5 * (score.purity.units - rival.purity.units)
        + (score.recovery.units - rival.recovery.units)
      gain > 0 or (gain == 0 and score.recovery > rival.recovery)
    }
  }
}

// Whatever the target, a result wastes copper if another is as pure and recovers more.
pub spec fn wastes_copper(score: Score?, other: Score) -> Bool {
  score is some(known) and other.purity >= known.purity and other.recovery > known.recovery
}

pub fn Score.beats(self, other: Score?, target: Percent) -> Bool {
  claim result == is_better(self, other, target)

  rival = other else return true
  if rival.meets(target) {
    @meets(target) and @recovery > rival.recovery
  } else {
    @meets(target) or (@worth(), @recovery) > (rival.worth(), rival.recovery)
  }
}
