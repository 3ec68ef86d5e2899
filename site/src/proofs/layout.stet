// Why a layout can always be given to the plant whose tanks it's of.
part of layout

spec fn places(tanks: [Tank]) -> [Opening] {
  tanks.map(tank => Opening { kind: tank.kind(), duty: tank.duty })
}

// The places that these tanks give up.
spec fn leavers(tanks: [Tank], movers: [Size]) -> [Opening] {
  movers.map(i => places(tanks).get(i) else Opening { kind: kind_numbered(0), duty: :out })
}

spec fn Layout.room_for(self, place: Opening) -> Int {
  match place.duty {
    :rougher => @rougher.count_of(place.kind)
    :scavenger => @scavenger.count_of(place.kind)
    :cleaner => @cleaner.count_of(place.kind)
    :out => 0
  }
}

spec fn at_work(places: [Opening], kind: Kind) -> Int {
  places.count_of(Opening { kind, duty: :rougher })
    + places.count_of(Opening { kind, duty: :scavenger })
    + places.count_of(Opening { kind, duty: :cleaner })
}

// The layout's places are those that are open, and those whose tanks aren't waiting to move.
spec fn adds_up(goal: Layout, open: [Opening], taken: [Opening], waiting: [Opening]) -> Bool {
  every place: Opening {
    place.duty == :out
      or goal.room_for(place)
        == open.count_of(place) + taken.count_of(place) - waiting.count_of(place)
  }
}

// They're positions of working tanks, in order, and all before `end`.
spec fn are_movers(movers: [Size], tanks: [Tank], end: Int) -> Bool {
  end <= tanks.size
    and (every i in movers { i < end and tanks[i].duty != :out })
    and every later in 0..movers.size {
      every earlier in 0..later { movers[earlier] < movers[later] }
    }
}

proof fn counts_places(tanks: [Tank], kind: Kind, duty: Duty) {
  claim kinds_with(tanks, duty).count_of(kind) == places(tanks).count_of(Opening { kind, duty })
}

proof fn counts_in_service(tanks: [Tank], kind: Kind) {
  claim kinds_in_service(tanks).count_of(kind) == at_work(places(tanks), kind)
}

proof fn splits_by_duty(tanks: [Tank]) {
  claim every kind: Kind {
    kinds_in_service(tanks).count_of(kind)
      == kinds_with(tanks, :rougher).count_of(kind)
        + kinds_with(tanks, :scavenger).count_of(kind)
        + kinds_with(tanks, :cleaner).count_of(kind)
  } by {
    counts_in_service(tanks, kind)

    // The same holds of each duty.
    counts_places(tanks, kind, :rougher)
    counts_places(tanks, kind, :scavenger)
    counts_places(tanks, kind, :cleaner)
  }
}

// There are as many openings of each kind as there are tanks of that kind still to move.
proof fn has_an_opening(goal: Layout, openings: [Opening], taken: [Opening], waiting: [Opening]) {
  require waiting.size > 0 and waiting[0].duty != :out
  require adds_up(goal, openings, taken, waiting)
  require every kind: Kind { at_work(taken, kind) == goal.count_of(kind) }
  claim openings.any(opening => opening.kind == waiting[0].kind)
}

proof fn is_filled(goal: Layout, openings: [Opening], plant: Plant) {
  require goal.is_in_order()
  require adds_up(goal, openings, places(plant.tanks), [])
  require every kind: Kind { at_work(places(plant.tanks), kind) == goal.count_of(kind) }

  claim Layout.of(plant) == goal

  prove every kind: Kind { Layout.of(plant).has_as_many(goal, kind) } by {
    counts_places(plant.tanks, kind, :rougher)
    counts_places(plant.tanks, kind, :scavenger)
    counts_places(plant.tanks, kind, :cleaner)
  }

  same_counts(Layout.of(plant), goal)
}

pub proof fn counts_every_tank(it: Layout, kinds: [Kind]) {
  require it.is_of(kinds)
  claim it.rougher.size + it.scavenger.size + it.cleaner.size == kinds.size

  prove is_permutation(it.rougher + it.scavenger + it.cleaner, kinds)
}

// Two layouts are the same if they have as many tanks of each kind on each duty.
pub proof fn same_counts(a: Layout, b: Layout) {
  require a.is_in_order(), b.is_in_order()
  require every kind: Kind { a.has_as_many(b, kind) }
  claim a == b

  permutation_sorted(a.rougher, b.rougher, (x, y) => x < y)
  permutation_sorted(a.scavenger, b.scavenger, (x, y) => x < y)
  permutation_sorted(a.cleaner, b.cleaner, (x, y) => x < y)
}

pub spec fn Layout.has_as_many(self, other: Layout, kind: Kind) -> Bool {
  @rougher.count_of(kind) == other.rougher.count_of(kind)
    and @scavenger.count_of(kind) == other.scavenger.count_of(kind)
    and @cleaner.count_of(kind) == other.cleaner.count_of(kind)
}

// Kinds are put in order by their volumes first, so those come out in order too.
proof fn has_its_volumes(plant: Plant, duty: Duty) {
  claim volumes_of(kinds_on(plant, duty)) == volumes_on(plant, duty)

  (kinds, column) = (kinds_on(plant, duty), plant.column(duty))
  permutation_map(kinds, column.map(tank => tank.kind()), kind => kind.volume)
  prove identical(
    column.map(tank => tank.kind()).map(kind => kind.volume),
    column.map(tank => tank.volume),
  )
  permutation_sorted(volumes_of(kinds), volumes_on(plant, duty), (x, y) => x < y)
}
