// What would come of taking one more tank out for maintenance.
import ./advice { Suggestion, advise }
import ./arrangement { Arrangement }
import ./circuit { Balance, balance }
import ./plant { Plant, Tank }
import ./score { Percent }
import ./survey { Survey }

pub fn without(plant: Plant, tank: Tank) -> Plant {
  var reduced = copy plant
  reduced.assign(tank.name, :out)
  reduced
}

// `best` is none if no reassignment does better than leaving the other tanks where they are.
pub data Outage { untouched: Balance, best: Suggestion? }

// The survey has to be of the reduced plant's tanks.
pub fn Outage.of(reduced: Plant, survey: Survey, target: Percent) -> Outage {
  Outage {
    untouched: balance(survey.subject.ore, Arrangement.of(reduced)),
    best: advise(survey, reduced, target).last(),
  }
}

// In tonnes a day, after the best reassignment. It's none if no such figure can be trusted.
pub fn Outage.copper_lost(self) -> F64? {
  if @best is some(suggestion) { return suggestion.copper_lost }
  if @untouched.is_settled { @untouched.copper_lost() } else { none }
}
