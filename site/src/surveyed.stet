// A plant together with a finished survey of its tanks. Advice is only given for one of these, so
// it can't come from another plant's survey, or from half of one.
import ./ore { Ore }
import ./plant { Plant, kinds_in_service }
import ./survey { Subject, Survey }

pub type Surveyed { pub readonly plant: Plant, pub readonly survey: Frozen<Survey> }
  claim @survey.tried == @survey.total
  claim @survey.subject.limits == @plant.limits
  claim is_permutation(@survey.subject.kinds, kinds_in_service(@plant.tanks))

// This is none until one of the surveys is of this ore, these tanks and these pumps, and has
// finished.
pub fn Surveyed.find(surveys: [Frozen<Survey>], ore: Ore, plant: Plant) -> Surveyed? {
  claim if result is some(found) { found.plant == plant and found.survey.subject.ore == ore }
  claim (result is not none) == any it in surveys {
    it.tried == it.total and it.subject == Subject.of(ore, plant)
  }

  subject = Subject.of(ore, plant)
  Surveyed { plant, survey: try surveys.first_where(it => it.is_done() and it.subject == subject) }
}

pub fn Surveyed.ore(self) -> read Ore {
  claim identical(result, @survey.subject.ore)

  @survey.subject.ore
}
