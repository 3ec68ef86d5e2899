// All that the balance needs to know of a plant: the volumes that are on each duty. Two tanks of a
// size can change places, or a column can be put in another order, and the arrangement is the same.
import ./plant { Duty, Plant, Tank, Volume }

// Each list goes from the smallest to the largest.
pub data Arrangement {
  rougher: List<Volume> = [],
  scavenger: List<Volume> = [],
  cleaner: List<Volume> = [],
}

pub fn Arrangement.of(plant: Plant) -> Arrangement {
  // Each tank's volume counts once, towards its own duty. One that's out counts nowhere.
  claim is_permutation(result.rougher, volumes_with(plant.tanks, :rougher))
  claim is_permutation(result.scavenger, volumes_with(plant.tanks, :scavenger))
  claim is_permutation(result.cleaner, volumes_with(plant.tanks, :cleaner))

  Arrangement {
    rougher: volumes_on(plant, :rougher),
    scavenger: volumes_on(plant, :scavenger),
    cleaner: volumes_on(plant, :cleaner),
  }
}

spec fn volumes_with(tanks: [Tank], duty: Duty) -> [Volume] {
  tanks.filter(tank => tank.duty == duty).map(tank => tank.volume)
}

pub fn volumes_on(plant: Plant, duty: Duty) -> List<Volume> {
  plant.column(duty).map(tank => tank.volume).sorted()
}

// What the tanks remember changes no figure.
pub proof fn ignores_last_duties(plant: Plant, forgetful: Plant) {
  require forgetful.tanks == plant.tanks.map(tank => Tank { ..tank, last_duty: none })
  claim Arrangement.of(forgetful) == Arrangement.of(plant)
}
