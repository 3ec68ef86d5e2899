// What a set of tanks can do: as they stand, and after the best reassignment.
import ./advice { Suggestion, advise }
import ./arrangement { Arrangement }
import ./circuit { Balance, balance }
import ./plant { Plant }
import ./score { Percent }
import ./survey { Survey }

// `best` is none if no reassignment does better than leaving the tanks where they are.
pub data Prospect { untouched: Balance, best: Suggestion? }

// The survey has to be of this plant's tanks.
pub fn Prospect.of(plant: Plant, survey: Survey, target: Percent) -> Prospect {
  Prospect {
    untouched: balance(survey.subject.ore, Arrangement.of(plant)),
    best: advise(survey, plant, target).last(),
  }
}

// In tonnes a day, after the best reassignment. It's none if that would be of an unsettled balance.
pub fn Prospect.copper_lost(self) -> F64? {
  if @best is some(suggestion) { return suggestion.copper_lost }
  if @untouched.is_settled { @untouched.copper_lost() } else { none }
}
