// All that the balance needs to know of a plant: the volumes that are on each duty. Two tanks of a
// size can change places, or a column can be put in another order, and the arrangement is the same.
import ./plant { Duty, Plant, Tank, Volume, is_reassignment, moves_between, volumes_in_service }

part proofs/arrangement
part proofs/moves

// Each list goes from the smallest to the largest.
pub data Arrangement {
  rougher: List<Volume> = [],
  scavenger: List<Volume> = [],
  cleaner: List<Volume> = [],
}

pub spec fn is_ascending(volumes: [Volume]) -> Bool {
  every later in 0..volumes.size {
    every earlier in 0..later { volumes[earlier] <= volumes[later] }
  }
}

// How many tanks of this volume are at work.
pub spec fn Arrangement.count_of(self, volume: Volume) -> Int {
  @rougher.count_of(volume) + @scavenger.count_of(volume) + @cleaner.count_of(volume)
}

pub spec fn Arrangement.is_in_order(self) -> Bool {
  is_ascending(@rougher) and is_ascending(@scavenger) and is_ascending(@cleaner)
}

// Each of these volumes has one duty, and no other volume has any.
pub spec fn Arrangement.is_of(self, volumes: [Volume]) -> Bool {
  @is_in_order() and every volume: Volume { @count_of(volume) == volumes.count_of(volume) }
}

pub fn Arrangement.of(plant: Plant) -> Arrangement {
  // Each tank's volume counts once, towards its own duty. One that's out counts nowhere.
  claim is_permutation(result.rougher, volumes_with(plant.tanks, :rougher))
  claim is_permutation(result.scavenger, volumes_with(plant.tanks, :scavenger))
  claim is_permutation(result.cleaner, volumes_with(plant.tanks, :cleaner))
  claim result.is_of(volumes_in_service(plant.tanks))

  proof splits_by_duty(plant.tanks)
  Arrangement {
    rougher: volumes_on(plant, :rougher),
    scavenger: volumes_on(plant, :scavenger),
    cleaner: volumes_on(plant, :cleaner),
  }
}

spec fn volumes_with(tanks: [Tank], duty: Duty) -> [Volume] {
  tanks.filter(tank => tank.duty == duty).map(tank => tank.volume)
}

fn volumes_on(plant: Plant, duty: Duty) -> List<Volume> {
  plant.column(duty).map(tank => tank.volume).sorted()
}

// How many tanks this has on a duty, beyond those of their size that the other has there.
pub spec fn Arrangement.distance_to(self, other: Arrangement) -> Int {
  surplus(@rougher, other.rougher)
    + surplus(@scavenger, other.scavenger)
    + surplus(@cleaner, other.cleaner)
}

// The fewest tanks that have to change duty to get from this arrangement to another of the same
// tanks.
pub fn Arrangement.moves_to(self, other: Arrangement) -> Int {
  proved require @is_in_order() and other.is_in_order()
  claim result == @distance_to(other)
  claim 0 <= result <= @rougher.size + @scavenger.size + @cleaner.size
  claim never panics

  leaving(@rougher, other.rougher)
    + leaving(@scavenger, other.scavenger)
    + leaving(@cleaner, other.cleaner)
}

// How many of the volumes in `from` have no partner in `to`. Both are sorted.
fn leaving(from: [Volume], to: [Volume]) -> Int {
  proved require is_ascending(from) and is_ascending(to)
  claim result == surplus(from, to) and 0 <= result <= from.size

  var partners = 0, at = 0
  for i, volume in from {
    invariant 0 <= at <= to.size and 0 <= partners <= i and i - partners == surplus(from[..i], to)
    invariant every size: Volume {
      (i > 0 and size < from[i - 1])
        or to[at..].count_of(size) == max(to.count_of(size) - from[..i].count_of(size), 0)
    }

    while at < to.size and to[at] < volume {
      invariant every size: Volume {
        size < volume
          or to[at..].count_of(size) == max(to.count_of(size) - from[..i].count_of(size), 0)
      }

      at += 1
    }

    prove (at < to.size and to[at] == volume) == (to[at..].count_of(volume) > 0)
    proof one_more_from(from[..i], to, volume)
    if at < to.size and to[at] == volume { (partners, at) = (partners + 1, at + 1) }
  }

  from.size - partners
}

// A place for a tank of this volume, on this duty.
data Opening { volume: Volume, duty: Duty }

fn Arrangement.openings(self) -> List<Opening> {
  claim every place: Opening { result.count_of(place) == @room_for(place) }

  @rougher.map(volume => Opening { volume, duty: :rougher })
    + @scavenger.map(volume => Opening { volume, duty: :scavenger })
    + @cleaner.map(volume => Opening { volume, duty: :cleaner })
}

// The plant with its tanks in this arrangement. As many as can keep their own duty.
pub fn Arrangement.given_to(self, plant: Plant) -> Plant {
  proved require @is_of(volumes_in_service(plant.tanks))
  claim is_reassignment(plant, result) and Arrangement.of(result) == self
  claim moves_between(plant, result) <= Arrangement.of(plant).distance_to(self)
  claim never panics

  spec tanks = plant.tanks
  var openings = @openings(), movers = List<Size>()
  proof none_misplaced(self)
  for i, tank in plant.tanks {
    invariant movers.size == misplaced(tanks[..i], self)
    invariant every place: Opening {
      openings.count_of(place) == max(@room_for(place) - places(tanks[..i]).count_of(place), 0)
    }

    invariant are_movers(movers, tanks, i)
    invariant adds_up(self, openings, places(tanks[..i]), leavers(tanks, movers))

    proof one_more_tank(tanks[..i], tank, self)
    prove identical(tanks[..i + 1], tanks[..i] + [tank])
    spec own_place = Opening { volume: tank.volume, duty: tank.duty }
    prove openings.has(own_place) == (places(tanks[..i]).count_of(own_place) < @room_for(own_place))
    if openings.find(Opening { volume: tank.volume, duty: tank.duty }) is some(own) {
      _ = openings.remove(own)
    } else if tank.duty != :out {
      movers.push(i)
    }
  }

  // Each tank that couldn't stay takes an opening of its size. `taken` is where the tanks are now.
  var duties = plant.tanks.map(tank => tank.duty)
  spec var taken: List<Opening> = places(tanks)
  prove every volume: Volume { at_work(taken, volume) == @count_of(volume) } by {
    counts_in_service(tanks, volume)
  }

  for done, i in movers {
    invariant range_list(0, tanks.size).count(j => duties[j] != tanks[j].duty) <= done
    invariant duties.size == tanks.size and taken.size == tanks.size
    invariant every j in 0..tanks.size {
      taken[j] == Opening { volume: tanks[j].volume, duty: duties[j] }
        and (duties[j] == :out) == (tanks[j].duty == :out)
    }

    invariant every j in 0..tanks.size {
      duties[j] == tanks[j].duty or any k in 0..done { movers[k] == j }
    }

    invariant every opening in openings { opening.duty != :out }
    invariant adds_up(self, openings, taken, leavers(tanks, movers[done..]))
    invariant every volume: Volume { at_work(taken, volume) == @count_of(volume) }

    proof has_an_opening(self, openings, taken, leavers(tanks, movers[done..]))
    free = openings.find_where(opening => opening.volume == plant.tanks[i].volume)
      else panic("the arrangement is of other tanks")
    spec taken = taken.with_item_at(i, openings[free])
    spec earlier = duties
    duties[i] = openings.remove(free).duty
    proof count_differs_at(
      range_list(0, tanks.size),
      i,
      j => duties[j] != tanks[j].duty,
      j => earlier[j] != tanks[j].duty,
    )
  }

  moved = plant.reassigned(duties)
  prove identical(places(moved.tanks), taken)
  proof misplaced_is_distance(plant, self)
  proof is_filled(self, openings, moved)
  moved
}
