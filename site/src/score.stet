// How good an arrangement is. Scores are rounded as the page shows them, so that it never calls one
// figure better than another that looks the same.
import ./circuit { Balance }

pub type Percent = Decimal(1)

// The least purity that the concentrate should have.
pub type Target = Percent where 0.0 <= it <= 100.0

pub fn percent(exact: F64) -> Percent { Percent.units((exact * 10.0).round().to_int_clamped()) }

pub fn exact(rounded: Percent) -> F64 { F64(rounded.units) / 10.0 }

pub data Score { purity: Percent, recovery: Percent }

// A balance has no score if it doesn't settle, or if it makes no concentrate.
pub fn Score.of(balance: Balance) -> Score? {
  claim (result is not none) == (balance.is_settled and balance.purity() is not none)

  if not balance.is_settled { return none }
  Score { purity: percent(try balance.purity()), recovery: percent(balance.recovery()) }
}

pub fn Score.meets(self, target: Percent) -> Bool { @purity >= target }

// The purity target comes first. Once that's met, recovery is what counts.
pub fn Score.beats(self, other: Score?, target: Percent) -> Bool {
  rival = other else return true
  if rival.meets(target) {
    @meets(target) and @recovery > rival.recovery
  } else {
    @purity > rival.purity
  }
}
