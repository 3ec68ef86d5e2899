// All that the advice needs to know of a plant: the kinds of tank that are on each duty. Tanks of
// one size can only stand in for each other if they're piped alike, so two layouts may make the
// same arrangement, and yet take different numbers of moves to reach.
import ./arrangement { Arrangement, volumes_on }
import ./plant {
  Duty, Kind, Piping, Plant, Tank, Volume, is_reassignment, keeps_last_duties, kinds_in_service,
  moves_between,
}

part proofs/layout
part proofs/moves

// Each list is in order, from the smallest tank to the largest.
pub data Layout { rougher: List<Kind> = [], scavenger: List<Kind> = [], cleaner: List<Kind> = [] }

pub spec fn is_ascending(kinds: [Kind]) -> Bool {
  every later in 0..kinds.size {
    every earlier in 0..later { kinds[earlier] <= kinds[later] }
  }
}

// How many tanks of this kind are at work.
pub spec fn Layout.count_of(self, kind: Kind) -> Int {
  @rougher.count_of(kind) + @scavenger.count_of(kind) + @cleaner.count_of(kind)
}

pub spec fn Layout.is_in_order(self) -> Bool {
  is_ascending(@rougher) and is_ascending(@scavenger) and is_ascending(@cleaner)
}

pub spec fn Layout.is_piped(self) -> Bool {
  (every kind in @rougher { kind.piping.rougher })
    and (every kind in @scavenger { kind.piping.scavenger })
    and every kind in @cleaner { kind.piping.cleaner }
}

// Each of these tanks has one duty, which it's piped for, and no other tank has any.
pub spec fn Layout.is_of(self, kinds: [Kind]) -> Bool {
  @is_in_order() and @is_piped() and every kind: Kind { @count_of(kind) == kinds.count_of(kind) }
}

pub fn Layout.of(plant: Plant) -> Layout {
  claim is_permutation(result.rougher, kinds_with(plant.tanks, :rougher))
  claim is_permutation(result.scavenger, kinds_with(plant.tanks, :scavenger))
  claim is_permutation(result.cleaner, kinds_with(plant.tanks, :cleaner))
  claim result.is_of(kinds_in_service(plant.tanks))
  claim result.arrangement() == Arrangement.of(plant)

  proof splits_by_duty(plant.tanks)
  proof has_its_volumes(plant, :rougher)
  proof has_its_volumes(plant, :scavenger)
  proof has_its_volumes(plant, :cleaner)
  Layout {
    rougher: kinds_on(plant, :rougher),
    scavenger: kinds_on(plant, :scavenger),
    cleaner: kinds_on(plant, :cleaner),
  }
}

spec fn kinds_with(tanks: [Tank], duty: Duty) -> [Kind] {
  tanks.filter(tank => tank.duty == duty).map(tank => tank.kind())
}

fn kinds_on(plant: Plant, duty: Duty) -> List<Kind> {
  plant.column(duty).map(tank => tank.kind()).sorted()
}

pub fn Layout.arrangement(self) -> Arrangement {
  Arrangement {
    rougher: volumes_of(@rougher),
    scavenger: volumes_of(@scavenger),
    cleaner: volumes_of(@cleaner),
  }
}

fn volumes_of(kinds: [Kind]) -> List<Volume> { kinds.map(kind => kind.volume) }

// How many tanks this has on a duty, beyond those of their kind that the other has there.
pub spec fn Layout.distance_to(self, other: Layout) -> Int {
  surplus(@rougher, other.rougher)
    + surplus(@scavenger, other.scavenger)
    + surplus(@cleaner, other.cleaner)
}

// The fewest tanks that have to change duty to get from this layout to another of the same
// tanks.
pub fn Layout.moves_to(self, other: Layout) -> Int {
  proved require @is_in_order() and other.is_in_order()
  claim result == @distance_to(other)
  claim 0 <= result <= @rougher.size + @scavenger.size + @cleaner.size
  claim never panics

  leaving(@rougher, other.rougher)
    + leaving(@scavenger, other.scavenger)
    + leaving(@cleaner, other.cleaner)
}

// How many of the kinds in `from` have no partner in `to`. Both are sorted.
fn leaving(from: [Kind], to: [Kind]) -> Int {
  proved require is_ascending(from) and is_ascending(to)
  claim result == surplus(from, to) and 0 <= result <= from.size

  var partners = 0, at = 0
  for i, kind in from {
    invariant 0 <= at <= to.size and 0 <= partners <= i and i - partners == surplus(from[..i], to)
    invariant every other: Kind {
      (i > 0 and other < from[i - 1])
        or to[at..].count_of(other) == max(to.count_of(other) - from[..i].count_of(other), 0)
    }

    while at < to.size and to[at] < kind {
      invariant every other: Kind {
        other < kind
          or to[at..].count_of(other) == max(to.count_of(other) - from[..i].count_of(other), 0)
      }

      at += 1
    }

    prove (at < to.size and to[at] == kind) == (to[at..].count_of(kind) > 0)
    proof one_more_from(from[..i], to, kind)
    if at < to.size and to[at] == kind { (partners, at) = (partners + 1, at + 1) }
  }

  from.size - partners
}

// A place for a tank of this kind, on this duty.
data Opening { kind: Kind, duty: Duty }

fn Layout.openings(self) -> List<Opening> {
  claim every place: Opening { result.count_of(place) == @room_for(place) }
  claim if @is_piped() {
    every place in result { place.kind.piping.allows(place.duty) }
  }

  @rougher.map(kind => Opening { kind, duty: :rougher })
    + @scavenger.map(kind => Opening { kind, duty: :scavenger })
    + @cleaner.map(kind => Opening { kind, duty: :cleaner })
}

// The plant with its tanks in this layout. As many as can keep their own duty.
pub fn Layout.given_to(self, plant: Plant) -> Plant {
  proved require @is_of(kinds_in_service(plant.tanks))
  claim is_reassignment(plant, result) and Layout.of(result) == self
  claim keeps_last_duties(plant, result)
  claim moves_between(plant, result) <= Layout.of(plant).distance_to(self)
  claim never panics

  spec tanks = plant.tanks
  var openings = @openings(), movers = List<Size>()
  proof none_misplaced(self)
  for i, tank in plant.tanks {
    invariant movers.size == misplaced(tanks[..i], self)
    invariant every place: Opening {
      openings.count_of(place) == max(@room_for(place) - places(tanks[..i]).count_of(place), 0)
    }

    invariant are_movers(movers, tanks, i)
    invariant adds_up(self, openings, places(tanks[..i]), leavers(tanks, movers))

    proof one_more_tank(tanks[..i], tank, self)
    prove identical(tanks[..i + 1], tanks[..i] + [tank])
    spec own_place = Opening { kind: tank.kind(), duty: tank.duty }
    prove openings.has(own_place) == (places(tanks[..i]).count_of(own_place) < @room_for(own_place))
    if openings.find(Opening { kind: tank.kind(), duty: tank.duty }) is some(own) {
      _ = openings.remove(own)
    } else if tank.duty != :out {
      movers.push(i)
    }
  }

  // Each tank that couldn't stay takes an opening of its kind. `taken` is where the tanks are now.
  var duties = plant.tanks.map(tank => tank.duty)
  spec var taken: List<Opening> = places(tanks)
  prove every kind: Kind { at_work(taken, kind) == @count_of(kind) } by {
    counts_in_service(tanks, kind)
  }

  for done, i in movers {
    invariant range_list(0, tanks.size).count(j => duties[j] != tanks[j].duty) <= done
    invariant duties.size == tanks.size and taken.size == tanks.size
    invariant every j in 0..tanks.size {
      taken[j] == Opening { kind: tanks[j].kind(), duty: duties[j] }
        and (duties[j] == :out) == (tanks[j].duty == :out)
    }

    invariant every j in 0..tanks.size {
      duties[j] == tanks[j].duty or any k in 0..done { movers[k] == j }
    }

    invariant every j in 0..tanks.size { tanks[j].piping.allows(duties[j]) }
    invariant every opening in openings {
      opening.duty != :out and opening.kind.piping.allows(opening.duty)
    }

    invariant adds_up(self, openings, taken, leavers(tanks, movers[done..]))
    invariant every kind: Kind { at_work(taken, kind) == @count_of(kind) }

    proof has_an_opening(self, openings, taken, leavers(tanks, movers[done..]))
    free = openings.find_where(opening => opening.kind == plant.tanks[i].kind())
      else panic("the layout is of other tanks")
    spec taken = taken.with_item_at(i, openings[free])
    spec earlier = duties
    duties[i] = openings.remove(free).duty
    proof count_differs_at(
      range_list(0, tanks.size),
      i,
      j => duties[j] != tanks[j].duty,
      j => earlier[j] != tanks[j].duty,
    )
  }

  moved = plant.reassigned(duties)
  prove identical(places(moved.tanks), taken)
  proof misplaced_is_distance(plant, self)
  proof is_filled(self, openings, moved)
  moved
}
