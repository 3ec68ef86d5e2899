// Why an arrangement can always be given to the plant whose tanks it's of.
part of arrangement

spec fn places(tanks: [Tank]) -> [Opening] {
  tanks.map(tank => Opening { volume: tank.volume, duty: tank.duty })
}

// The places that these tanks give up.
spec fn leavers(tanks: [Tank], movers: [Size]) -> [Opening] {
  movers.map(i => places(tanks).get(i) else Opening { volume: 1, duty: :out })
}

spec fn Arrangement.room_for(self, place: Opening) -> Int {
  match place.duty {
    :rougher => @rougher.count_of(place.volume)
    :scavenger => @scavenger.count_of(place.volume)
    :cleaner => @cleaner.count_of(place.volume)
    :out => 0
  }
}

spec fn at_work(places: [Opening], volume: Volume) -> Int {
  places.count_of(Opening { volume, duty: :rougher })
    + places.count_of(Opening { volume, duty: :scavenger })
    + places.count_of(Opening { volume, duty: :cleaner })
}

// The arrangement's places are those that are open, and those whose tanks aren't waiting to move.
spec fn adds_up(goal: Arrangement, open: [Opening], taken: [Opening], waiting: [Opening]) -> Bool {
  every place: Opening {
    place.duty == :out
      or goal.room_for(place)
        == open.count_of(place) + taken.count_of(place) - waiting.count_of(place)
  }
}

// They're positions of working tanks, in order, and all before `end`.
spec fn are_movers(movers: [Size], tanks: [Tank], end: Int) -> Bool {
  end <= tanks.size
    and (every i in movers { i < end and tanks[i].duty != :out })
    and every later in 0..movers.size {
      every earlier in 0..later { movers[earlier] < movers[later] }
    }
}

proof fn counts_places(tanks: [Tank], volume: Volume, duty: Duty) {
  claim volumes_with(tanks, duty).count_of(volume)
    == places(tanks).count_of(Opening { volume, duty })
}

proof fn counts_in_service(tanks: [Tank], volume: Volume) {
  claim volumes_in_service(tanks).count_of(volume) == at_work(places(tanks), volume)
}

proof fn splits_by_duty(tanks: [Tank]) {
  claim every volume: Volume {
    volumes_in_service(tanks).count_of(volume)
      == volumes_with(tanks, :rougher).count_of(volume)
        + volumes_with(tanks, :scavenger).count_of(volume)
        + volumes_with(tanks, :cleaner).count_of(volume)
  } by {
    counts_in_service(tanks, volume)

    // The same holds of each duty.
    counts_places(tanks, volume, :rougher)
    counts_places(tanks, volume, :scavenger)
    counts_places(tanks, volume, :cleaner)
  }
}

// There are as many openings of each size as there are tanks of that size still to move.
proof fn has_an_opening(
  goal: Arrangement,
  openings: [Opening],
  taken: [Opening],
  waiting: [Opening],
) {
  require waiting.size > 0 and waiting[0].duty != :out
  require adds_up(goal, openings, taken, waiting)
  require every volume: Volume { at_work(taken, volume) == goal.count_of(volume) }
  claim openings.any(opening => opening.volume == waiting[0].volume)
}

proof fn is_filled(goal: Arrangement, openings: [Opening], plant: Plant) {
  require goal.is_in_order()
  require adds_up(goal, openings, places(plant.tanks), [])
  require every volume: Volume {
    at_work(places(plant.tanks), volume) == goal.count_of(volume)
  }

  claim Arrangement.of(plant) == goal

  prove every volume: Volume { Arrangement.of(plant).has_as_many(goal, volume) } by {
    counts_places(plant.tanks, volume, :rougher)
    counts_places(plant.tanks, volume, :scavenger)
    counts_places(plant.tanks, volume, :cleaner)
  }

  same_counts(Arrangement.of(plant), goal)
}

pub proof fn counts_every_tank(it: Arrangement, volumes: [Volume]) {
  require it.is_of(volumes)
  claim it.rougher.size + it.scavenger.size + it.cleaner.size == volumes.size

  prove is_permutation(it.rougher + it.scavenger + it.cleaner, volumes)
}

// Two arrangements are the same if they have as many tanks of each size on each duty.
pub proof fn same_counts(a: Arrangement, b: Arrangement) {
  require a.is_in_order(), b.is_in_order()
  require every volume: Volume { a.has_as_many(b, volume) }
  claim a == b

  permutation_sorted(a.rougher, b.rougher, (x, y) => x < y)
  permutation_sorted(a.scavenger, b.scavenger, (x, y) => x < y)
  permutation_sorted(a.cleaner, b.cleaner, (x, y) => x < y)
}

pub spec fn Arrangement.has_as_many(self, other: Arrangement, volume: Volume) -> Bool {
  @rougher.count_of(volume) == other.rougher.count_of(volume)
    and @scavenger.count_of(volume) == other.scavenger.count_of(volume)
    and @cleaner.count_of(volume) == other.cleaner.count_of(volume)
}
