// What a set of tanks can do: as they stand, and after the best reassignment.
import ./advice { Suggestion, advise }
import ./arrangement { Arrangement }
import ./circuit { Balance, balance }
import ./score { Percent }
import ./surveyed { Surveyed }

// `best` is none if no reassignment does better than leaving the tanks where they are.
pub data Prospect { untouched: Balance, best: Suggestion? }

pub fn Prospect.of(known: Surveyed, target: Percent) -> Prospect {
  Prospect {
    untouched: balance(known.ore(), Arrangement.of(known.plant)),
    best: advise(known, target).last(),
  }
}

// In tonnes a day, after the best reassignment. It's none if that would be of an unsettled balance.
pub fn Prospect.copper_lost(self) -> F64? {
  if @best is some(suggestion) { return suggestion.copper_lost }
  if @untouched.is_settled { @untouched.copper_lost() } else { none }
}
