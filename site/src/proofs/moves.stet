// Why the moves that are counted between two arrangements are the fewest that will do.
part of arrangement

// How many of the volumes in `from` have no partner in `to`, added up over every size of tank.
spec fn surplus(from: [Volume], to: [Volume]) -> Int {
  range_list(1, 1001).sum(size => spare(from, to, size))
}

spec fn spare(from: [Volume], to: [Volume], size: Int) -> Int {
  if 1 <= size <= 1000 { max(from.count_of(size) - to.count_of(size), 0) } else { 0 }
}

proof fn nothing_to_spare(to: [Volume]) { claim surplus([], to) == 0 }

proof fn none_misplaced(goal: Arrangement) {
  claim misplaced([], goal) == 0

  nothing_to_spare(goal.rougher)
  nothing_to_spare(goal.scavenger)
  nothing_to_spare(goal.cleaner)
}

proof fn one_more_from(from: [Volume], to: [Volume], volume: Volume) {
  claim surplus(from + [volume], to)
    == surplus(from, to) + Int(from.count_of(volume) >= to.count_of(volume))

  sum_differs_at(
    range_list(1, 1001),
    volume - 1,
    size => spare(from + [volume], to, size),
    size => spare(from, to, size),
  )
}

proof fn one_more_to(from: [Volume], to: [Volume], volume: Volume) {
  claim surplus(from, to + [volume])
    == surplus(from, to) - Int(from.count_of(volume) > to.count_of(volume))

  sum_differs_at(
    range_list(1, 1001),
    volume - 1,
    size => spare(from, to + [volume], size),
    size => spare(from, to, size),
  )
}

proof fn order_is_ignored(from: [Volume], to: [Volume], other_from: [Volume], other_to: [Volume]) {
  about surplus(from, to), surplus(other_from, other_to)

  require is_permutation(from, other_from), is_permutation(to, other_to)

  claim surplus(from, to) == surplus(other_from, other_to)
}

// How many of these tanks the arrangement has no room for on their own duty.
spec fn misplaced(tanks: [Tank], goal: Arrangement) -> Int {
  surplus(volumes_with(tanks, :rougher), goal.rougher)
    + surplus(volumes_with(tanks, :scavenger), goal.scavenger)
    + surplus(volumes_with(tanks, :cleaner), goal.cleaner)
}

proof fn misplaced_is_distance(plant: Plant, goal: Arrangement) {
  claim misplaced(plant.tanks, goal) == Arrangement.of(plant).distance_to(goal)
}

proof fn one_more_tank(tanks: [Tank], tank: Tank, goal: Arrangement) {
  spec place = Opening { volume: tank.volume, duty: tank.duty }
  claim misplaced(tanks + [tank], goal)
    == misplaced(tanks, goal)
      + Int(tank.duty != :out and places(tanks).count_of(place) >= goal.room_for(place))

  prove every duty: Duty {
    tank.duty == duty or identical(volumes_with(tanks + [tank], duty), volumes_with(tanks, duty))
  }

  prove identical(
    volumes_with(tanks + [tank], tank.duty),
    volumes_with(tanks, tank.duty) + [tank.volume],
  )
  counts_places(tanks, tank.volume, tank.duty)
  one_more_from(volumes_with(tanks, :rougher), goal.rougher, tank.volume)
  one_more_from(volumes_with(tanks, :scavenger), goal.scavenger, tank.volume)
  one_more_from(volumes_with(tanks, :cleaner), goal.cleaner, tank.volume)
}

spec fn surplus_on(before: [Tank], after: [Tank], duty: Duty) -> Int {
  surplus(volumes_with(before, duty), volumes_with(after, duty))
}

// A tank only adds to the surplus of the duty that it leaves.
proof fn one_more_pair(before: [Tank], after: [Tank], was: Tank, now: Tank, duty: Duty) {
  require was.volume == now.volume
  claim surplus_on(before + [was], after + [now], duty)
    <= surplus_on(before, after, duty) + Int(was.duty == duty and now.duty != duty)

  (from, to) = (volumes_with(before, duty), volumes_with(after, duty))

  // The tank joins this duty before, after, both or neither. Without these steps the search is
  // long.
  prove identical(
    volumes_with(before + [was], duty),
    if was.duty == duty { from + [was.volume] } else { from },
  )
  prove identical(
    volumes_with(after + [now], duty),
    if now.duty == duty { to + [was.volume] } else { to },
  )
  one_more_from(from, to, was.volume)
  one_more_to(from, to, was.volume)
  one_more_from(from, to + [was.volume], was.volume)
}

proof fn one_move_at_a_time(before: [Tank], after: [Tank]) {
  require before.size == after.size,
    every i in 0..before.size { before[i].volume == after[i].volume }
  claim surplus_on(before, after, :rougher)
      + surplus_on(before, after, :scavenger)
      + surplus_on(before, after, :cleaner)
    <= range_list(0, before.size).count(i => before[i].duty != after[i].duty)

  if before.size == 0 {
    nothing_to_spare([])
  } else {
    last = before.size - 1
    one_move_at_a_time(before[..last], after[..last])
    prove identical(before, before[..last] + [before[last]])
    prove identical(after, after[..last] + [after[last]])
    one_more_pair(before[..last], after[..last], before[last], after[last], :rougher)
    one_more_pair(before[..last], after[..last], before[last], after[last], :scavenger)
    one_more_pair(before[..last], after[..last], before[last], after[last], :cleaner)
  }
}

proof fn keeps_in_service(before: [Tank], after: [Tank]) {
  require before.size == after.size
  require every i in 0..before.size {
    before[i].volume == after[i].volume and (before[i].duty == :out) == (after[i].duty == :out)
  }

  claim identical(volumes_in_service(before), volumes_in_service(after))

  if before.size > 0 {
    last = before.size - 1
    keeps_in_service(before[..last], after[..last])
    prove identical(after, after[..last] + [after[last]])
  }
}

// There's no shorter way from one arrangement to another than the distance between them.
pub proof fn no_short_cut(before: Plant, after: Plant) {
  require is_reassignment(before, after)
  claim Arrangement.of(before).distance_to(Arrangement.of(after)) <= moves_between(before, after)
  claim Arrangement.of(after).is_of(volumes_in_service(before.tanks))

  keeps_in_service(before.tanks, after.tanks)
  one_move_at_a_time(before.tanks, after.tanks)
  misplaced_is_distance(before, Arrangement.of(after))
}
