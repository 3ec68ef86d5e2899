// What the tests of the rules share.
import ./circuit { Balance }
import ./ore { Ore }
import ./plant { Duty, Piping, Plant, Tank, Volume }
import ./pumps { Limits }
import ./sample { sample_plant }
import ./survey { Subject, Survey }
import ./surveyed { Surveyed }

// The tanks are called T1, T2 and so on.
pub fn plant_of(tanks: [(Volume, Duty)]) -> Plant {
  var plant = Plant()
  for i, (volume, duty) in tanks { plant.add(Tank { name: "T{i + 1}", volume, duty }) }
  plant
}

// The plant that has the most arrangements, and a poor one to start from.
pub fn ten_sizes() -> Plant {
  plant_of([
    (15, :rougher), (130, :scavenger), (70, :cleaner), (25, :rougher), (55, :cleaner),
    (100, :scavenger), (160, :rougher), (45, :cleaner), (35, :scavenger), (20, :cleaner),
  ])
}

// Few sizes and few tanks, so that sizes repeat and a plain search is quick.
pub table TankSize | volume: Volume {
  small            | 20
  medium           | 50
  large            | 300
}

pub type FewTanks = List<(TankSize, Duty, Piping?)> where it.size <= 5

pub fn small_plant(tanks: FewTanks) -> Plant {
  with_pipings(
    plant_of(tanks.map(((size, duty, _)) => (size.volume, duty))),
    tanks.map(((_, _, piping)) => piping else Piping {}),
  )
}

// Each tank is piped as it says here, and for the duty that it has.
pub fn with_pipings(take plant: Plant, pipings: [Piping]) -> Plant {
  for i, tank in copy plant.tanks {
    piping = Piping {
      rougher: pipings[i].rougher or tank.duty == :rougher,
      scavenger: pipings[i].scavenger or tank.duty == :scavenger,
      cleaner: pipings[i].cleaner or tank.duty == :cleaner,
    }

    plant.replace(tank.name, Tank { ..tank, piping })
  }

  plant
}

// Each word has the initials of the duties that a tank is piped for, as in "r rs rsc".
pub fn piped(plant: Plant, words: Str) -> Plant {
  with_pipings(plant, words.split(' ').list().map(word => {
    Piping { rougher: word.has('r'), scavenger: word.has('s'), cleaner: word.has('c') }
  }))
}

// Each of the sample's tanks, piped for its own duty alone.
pub fn rigid_sample() -> Plant { piped(sample_plant, "r r r s s s c c c") }

pub fn piped_sample() -> Plant { piped(sample_plant, "r r r rs rs rs c sc sc") }

pub fn with_limits(take plant: Plant, limits: Limits) -> Plant {
  plant.set_limits(limits)
  plant
}

// The plain test of a balance against its pumps, in floats.
pub fn is_over(outcome: Balance, limits: Limits) -> Bool {
  pumped = [
    (outcome.last.scavenger.froth, limits.scavenger_froth),
    (outcome.last.cleaner.tail, limits.cleaner_tail),
  ]
  outcome.is_settled and pumped.any(((stream, limit)) => {
    limit is some(most) and (F64(stream.mineral + stream.rock) / 1e8).round() > F64(most.units)
  })
}

// The plain search: each tank that's in service, in each duty that it's piped for.
pub fn every_reassignment(plant: Plant) -> List<Plant> {
  var plants: List<Plant> = [plant]
  for tank in plant.tanks {
    if tank.duty == :out { continue }
    var longer = List<Plant>()
    for partial in plants {
      for (duty, is_piped) in [
        (Duty.rougher, tank.piping.rougher),
        (Duty.scavenger, tank.piping.scavenger),
        (Duty.cleaner, tank.piping.cleaner),
      ] {
        if not is_piped { continue }
        var changed = copy partial
        changed.assign(tank.name, duty)
        longer.push(changed)
      }
    }

    plants = longer
  }

  plants
}

pub fn survey_of(ore: Ore, plant: Plant) -> Survey {
  var survey = Survey(Subject.of(ore, plant))
  while not survey.is_done() { survey.advance(7) }
  survey
}

pub fn with_survey(ore: Ore, plant: Plant) -> Surveyed {
  Surveyed.find([Frozen.of(survey_of(ore, plant))], ore, plant) else panic("its own survey fits")
}
