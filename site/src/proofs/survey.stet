// Why a survey's trials are layouts of its tanks, and why it misses none.
part of survey

spec fn is_way(way: Layout, kind: Kind, count: Int) -> Bool {
  way.rougher.size + way.scavenger.size + way.cleaner.size == count
    and way.is_piped()
    and are_all(way.rougher, kind)
    and are_all(way.scavenger, kind)
    and are_all(way.cleaner, kind)
}

spec fn are_all(kinds: [Kind], kind: Kind) -> Bool {
  every it in kinds { it == kind }
}

spec fn Sharing.is_of(self, kinds: [Kind]) -> Bool {
  count = kinds.count_of(@kind)
  @ways.size >= 1
    and (every way in @ways { is_way(way, @kind, count) })
    and has_ways_below(@ways, @kind, count, count + 1)
}

// They include every way that the piping allows, of those that have fewer than `end` roughers.
spec fn has_ways_below(ways: [Layout], kind: Kind, count: Int, end: Int) -> Bool {
  every roughers in 0..end {
    every scavengers in 0..=count - roughers {
      not is_allowed(kind, count, roughers, scavengers) or has_way(ways, roughers, scavengers)
    }
  }
}

proof fn has_only_its_kind(way: Layout, kind: Kind, count: Int) {
  require is_way(way, kind, count)
  claim way.count_of(kind) == count
  claim every other: Kind { other == kind or way.count_of(other) == 0 }
}

spec fn are_in_order(sharings: [Sharing]) -> Bool {
  every later in 0..sharings.size {
    every earlier in 0..later { sharings[earlier].kind < sharings[later].kind }
  }
}

// Each kind of tank has one sharing.
spec fn are_sharings_of(sharings: [Sharing], kinds: [Kind]) -> Bool {
  are_in_order(sharings)
    and (every sharing in sharings { sharing.is_of(kinds) })
    and every kind in kinds { sharings.any(sharing => sharing.kind == kind) }
}

spec fn has_way(ways: [Layout], roughers: Int, scavengers: Int) -> Bool {
  any way in ways {
    way.rougher.size == roughers and way.scavenger.size == scavengers
  }
}

spec fn combinations(sharings: [Sharing]) -> Int {
  claim result >= 1

  first = sharings.first() else return 1
  max(first.ways.size, 1) * combinations(sharings[1..])
}

proof fn one_more_digit(sharings: [Sharing], last: Sharing) {
  require last.ways.size >= 1
  claim combinations(sharings + [last]) == combinations(sharings) * last.ways.size

  if sharings.size > 0 { one_more_digit(sharings[1..], last) }
}

// Which of the ways this layout shares out the tanks of that kind in.
spec fn digit_of(sharing: Sharing, it: Layout) -> Int {
  claim 0 <= result < max(sharing.ways.size, 1)

  sharing.ways.find_where(way => it.has_as_many(way, sharing.kind)) else 0
}

// When the survey comes to this layout.
spec fn number_of(sharings: [Sharing], it: Layout) -> Int {
  claim 0 <= result < combinations(sharings)

  first = sharings.first() else return 0
  digit_of(first, it) + max(first.ways.size, 1) * number_of(sharings[1..], it)
}

// What's left of a number once so many digits have been read.
spec fn digits_from(sharings: [Sharing], number: Int, read_so_far: Int) -> Int {
  require 0 <= read_so_far <= sharings.size

  if read_so_far == 0 { return number }
  digits_from(sharings, number, read_so_far - 1) / max(sharings[read_so_far - 1].ways.size, 1)
}

spec fn picked(sharings: [Sharing], number: Int, at: Int) -> Layout {
  require 0 <= at < sharings.size

  sharings[at].ways.get(digits_from(sharings, number, at) % max(sharings[at].ways.size, 1))
    else Layout {}
}

proof fn digits_read_back(sharings: [Sharing], it: Layout, at: Int) {
  require 0 <= at <= sharings.size
  claim digits_from(sharings, number_of(sharings, it), at) == number_of(sharings[at..], it)

  if at > 0 { digits_read_back(sharings, it, at - 1) }
}

proof fn has_a_digit(sharing: Sharing, kinds: [Kind], it: Layout) {
  require sharing.is_of(kinds), it.is_of(kinds)
  claim it.has_as_many(sharing.ways[digit_of(sharing, it)], sharing.kind)

  (roughers, scavengers) = (it.rougher.count_of(sharing.kind), it.scavenger.count_of(sharing.kind))
  prove has_way(sharing.ways, roughers, scavengers)
  prove every way in sharing.ways {
    if way.rougher.size == roughers and way.scavenger.size == scavengers {
      it.has_as_many(way, sharing.kind)
    }
  }
}

proof fn is_the_one_numbered(sharings: [Sharing], kinds: [Kind], it: Layout, built: Layout) {
  require are_sharings_of(sharings, kinds), it.is_of(kinds), built.is_of(kinds)
  require every at in 0..sharings.size {
    built.has_as_many(picked(sharings, number_of(sharings, it), at), sharings[at].kind)
  }

  claim it == built

  prove every at in 0..sharings.size { it.has_as_many(built, sharings[at].kind) } by {
    digits_read_back(sharings, it, at)
    has_a_digit(sharings[at], kinds, it)
  }

  same_counts(it, built)
}
