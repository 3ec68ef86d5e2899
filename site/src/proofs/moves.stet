// Why the moves that are counted between two layouts are the fewest that will do.
part of layout

// How many of the kinds in `from` have no partner in `to`, added up over every kind of tank.
spec fn surplus(from: [Kind], to: [Kind]) -> Int {
  range_list(0, kind_numbers).sum(number => spare(from, to, number))
}

spec fn spare(from: [Kind], to: [Kind], number: Int) -> Int {
  kind = kind_numbered(number)
  if number_of(kind) == number { max(from.count_of(kind) - to.count_of(kind), 0) } else { 0 }
}

// The kinds are numbered so that they can be summed over. There are 1,000 sizes and 7 pipings.
const kind_numbers = 7000

spec fn number_of(kind: Kind) -> Int {
  bits = 4 * Int(kind.piping.rougher) + 2 * Int(kind.piping.scavenger) + Int(kind.piping.cleaner)
  7 * (kind.volume - 1) + bits - 1
}

spec fn kind_numbered(number: Int) -> Kind {
  bits = number.floor_mod(7) + 1
  Kind {
    volume: number.clamp(0, kind_numbers - 1) / 7 + 1,
    piping: Piping { rougher: bits >= 4, scavenger: bits % 4 >= 2, cleaner: bits % 2 == 1 },
  }
}

proof fn nothing_to_spare(to: [Kind]) { claim surplus([], to) == 0 }

proof fn none_misplaced(goal: Layout) {
  claim misplaced([], goal) == 0

  nothing_to_spare(goal.rougher)
  nothing_to_spare(goal.scavenger)
  nothing_to_spare(goal.cleaner)
}

proof fn one_more_from(from: [Kind], to: [Kind], kind: Kind) {
  claim surplus(from + [kind], to)
    == surplus(from, to) + Int(from.count_of(kind) >= to.count_of(kind))

  sum_differs_at(
    range_list(0, kind_numbers),
    number_of(kind),
    number => spare(from + [kind], to, number),
    number => spare(from, to, number),
  )
}

proof fn one_more_to(from: [Kind], to: [Kind], kind: Kind) {
  claim surplus(from, to + [kind])
    == surplus(from, to) - Int(from.count_of(kind) > to.count_of(kind))

  sum_differs_at(
    range_list(0, kind_numbers),
    number_of(kind),
    number => spare(from, to + [kind], number),
    number => spare(from, to, number),
  )
}

proof fn order_is_ignored(from: [Kind], to: [Kind], other_from: [Kind], other_to: [Kind]) {
  about surplus(from, to), surplus(other_from, other_to)

  require is_permutation(from, other_from), is_permutation(to, other_to)

  claim surplus(from, to) == surplus(other_from, other_to)
}

// How many of these tanks the layout has no room for on their own duty.
spec fn misplaced(tanks: [Tank], goal: Layout) -> Int {
  surplus(kinds_with(tanks, :rougher), goal.rougher)
    + surplus(kinds_with(tanks, :scavenger), goal.scavenger)
    + surplus(kinds_with(tanks, :cleaner), goal.cleaner)
}

proof fn misplaced_is_distance(plant: Plant, goal: Layout) {
  claim misplaced(plant.tanks, goal) == Layout.of(plant).distance_to(goal)
}

proof fn one_more_tank(tanks: [Tank], tank: Tank, goal: Layout) {
  spec place = Opening { kind: tank.kind(), duty: tank.duty }
  claim misplaced(tanks + [tank], goal)
    == misplaced(tanks, goal)
      + Int(tank.duty != :out and places(tanks).count_of(place) >= goal.room_for(place))

  prove every duty: Duty {
    tank.duty == duty or identical(kinds_with(tanks + [tank], duty), kinds_with(tanks, duty))
  }

  prove identical(
    kinds_with(tanks + [tank], tank.duty),
    kinds_with(tanks, tank.duty) + [tank.kind()],
  )
  counts_places(tanks, tank.kind(), tank.duty)
  one_more_from(kinds_with(tanks, :rougher), goal.rougher, tank.kind())
  one_more_from(kinds_with(tanks, :scavenger), goal.scavenger, tank.kind())
  one_more_from(kinds_with(tanks, :cleaner), goal.cleaner, tank.kind())
}

spec fn surplus_on(before: [Tank], after: [Tank], duty: Duty) -> Int {
  surplus(kinds_with(before, duty), kinds_with(after, duty))
}

// A tank only adds to the surplus of the duty that it leaves.
proof fn one_more_pair(before: [Tank], after: [Tank], was: Tank, now: Tank, duty: Duty) {
  require was.kind() == now.kind()
  claim surplus_on(before + [was], after + [now], duty)
    <= surplus_on(before, after, duty) + Int(was.duty == duty and now.duty != duty)

  (from, to) = (kinds_with(before, duty), kinds_with(after, duty))

  // The tank joins this duty before, after, both or neither. Without these steps the search is
  // long.
  prove identical(
    kinds_with(before + [was], duty),
    if was.duty == duty { from + [was.kind()] } else { from },
  )
  prove identical(
    kinds_with(after + [now], duty),
    if now.duty == duty { to + [was.kind()] } else { to },
  )
  one_more_from(from, to, was.kind())
  one_more_to(from, to, was.kind())
  one_more_from(from, to + [was.kind()], was.kind())
}

proof fn one_move_at_a_time(before: [Tank], after: [Tank]) {
  require before.size == after.size,
    every i in 0..before.size { before[i].kind() == after[i].kind() }
  claim surplus_on(before, after, :rougher)
      + surplus_on(before, after, :scavenger)
      + surplus_on(before, after, :cleaner)
    <= range_list(0, before.size).count(i => before[i].duty != after[i].duty)

  if before.size == 0 {
    nothing_to_spare([])
  } else {
    last = before.size - 1
    one_move_at_a_time(before[..last], after[..last])
    prove identical(before, before[..last] + [before[last]])
    prove identical(after, after[..last] + [after[last]])
    one_more_pair(before[..last], after[..last], before[last], after[last], :rougher)
    one_more_pair(before[..last], after[..last], before[last], after[last], :scavenger)
    one_more_pair(before[..last], after[..last], before[last], after[last], :cleaner)
  }
}

proof fn keeps_in_service(before: [Tank], after: [Tank]) {
  require before.size == after.size
  require every i in 0..before.size {
    before[i].kind() == after[i].kind() and (before[i].duty == :out) == (after[i].duty == :out)
  }

  claim identical(kinds_in_service(before), kinds_in_service(after))

  if before.size > 0 {
    last = before.size - 1
    keeps_in_service(before[..last], after[..last])
    prove identical(after, after[..last] + [after[last]])
  }
}

// There's no shorter way from one layout to another than the distance between them.
pub proof fn no_short_cut(before: Plant, after: Plant) {
  require is_reassignment(before, after)
  claim Layout.of(before).distance_to(Layout.of(after)) <= moves_between(before, after)
  claim Layout.of(after).is_of(kinds_in_service(before.tanks))

  keeps_in_service(before.tanks, after.tanks)
  one_move_at_a_time(before.tanks, after.tanks)
  misplaced_is_distance(before, Layout.of(after))
}
