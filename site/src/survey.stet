// Tries every layout that the piping allows of the tanks in service. There may be 59,049 of them,
// so the work is done a little at a time.
import ./arrangement { Arrangement }
import ./circuit { balance }
import ./layout { Layout, is_ascending, same_counts }
import ./ore { Ore }
import ./plant { Kind, Plant, kinds_in_service, max_tanks }
import ./pumps { Limits, running_score }
import ./score { Percent, Score }

part proofs/survey

// What a survey is of. It doesn't depend on the duties, so one survey lasts while they're changed.
pub type Subject {
  pub readonly ore: Ore,
  pub readonly limits: Limits,
  pub readonly kinds: List<Kind>,
}
  claim @kinds.size <= max_tanks and is_ascending(@kinds)

pub fn Subject.of(ore: Ore, plant: Plant) -> Subject {
  claim identical(result.ore, ore) and identical(result.limits, plant.limits)
  claim is_permutation(result.kinds, kinds_in_service(plant.tanks))

  in_service = plant.tanks.filter(tank => tank.duty != :out)
  Subject { ore, limits: plant.limits, kinds: in_service.map(tank => tank.kind()).sorted() }
}

// What this layout scores, if it can run.
pub spec fn Subject.score_of(self, layout: Layout) -> Score? {
  running_score(balance(@ore, layout.arrangement()), @limits)
}

pub data Trial { layout: Layout, score: Score }

// The ways to share the tanks of one kind among the duties.
data Sharing { kind: Kind, ways: List<Layout> }

// This counts arrangements and not layouts, so swapping tanks of one size adds nothing to it.
pub data Census { allowed: Int = 0, unsettled: Int = 0, overloaded: Int = 0 }

pub type Survey {
  pub readonly subject: Subject,
  sharings: List<Sharing>,
  pub readonly total: Int,
  pub readonly tried: Int = 0,
  pub readonly census: Census = Census {},
  // The arrangements that have been counted. They're only kept if one could come up again.
  counted: Set<Arrangement>?,
  // The layouts that can run.
  pub readonly trials: List<Trial> = [],
}
  claim are_sharings_of(@sharings, @subject.kinds) and 0 <= @tried <= @total
  claim @census.unsettled >= 0 and @census.overloaded >= 0
  claim @census.unsettled + @census.overloaded <= @census.allowed <= @tried
  // Each trial is of the subject's tanks and ore, and has the score that it was found to have.
  claim every trial in @trials {
    trial.layout.is_of(@subject.kinds) and @subject.score_of(trial.layout) == trial.score
  }
  // The layouts are numbered from 0, and none that has had its turn is missing.
  claim @total == combinations(@sharings)
  claim every it: Layout {
    if it.is_of(@subject.kinds) and number_of(@sharings, it) < @tried {
      is_recorded(@trials, @subject, it)
    }
  }

// If this layout can run, it's one of the trials.
pub spec fn is_recorded(trials: [Trial], subject: Subject, layout: Layout) -> Bool {
  if subject.score_of(layout) is some(score) { trials.has(Trial { layout, score }) } else { true }
}

// A finished survey has left out no layout of its tanks.
pub proof fn misses_nothing(survey: Survey, layout: Layout) {
  require survey.tried == survey.total, layout.is_of(survey.subject.kinds)
  claim is_recorded(survey.trials, survey.subject, layout)
}

pub fn Survey.new(subject: Subject) -> Survey {
  claim identical(result.subject, subject) and result.tried == 0

  var sharings = List<Sharing>(), total = 1
  for i, kind in subject.kinds {
    invariant total == combinations(sharings) and are_in_order(sharings)
    invariant every sharing in sharings {
      sharing.is_of(subject.kinds) and i > 0 and sharing.kind <= subject.kinds[i - 1]
    }

    if i > 0 and subject.kinds[i - 1] == kind { continue }
    ways = ways_to_share(kind, subject.kinds.count(other => other == kind))
    total *= ways.size
    proof one_more_digit(sharings, Sharing { kind, ways })
    sharings.push(Sharing { kind, ways })
  }

  has_repeats = Set.of(subject.kinds.map(kind => kind.volume)).size < sharings.size
  Survey { subject, sharings, total, counted: if has_repeats { some(Set()) } else { none } }
}

fn ways_to_share(kind: Kind, count: Size) -> List<Layout> {
  claim result.size >= 1 and every way in result { is_way(way, kind, count) }
  claim has_ways_below(result, kind, count, count + 1)

  var ways = List<Layout>()
  for roughers in 0..=count {
    for scavengers in 0..=count - roughers {
      invariant has_ways_below(ways, kind, count, roughers)

      if not is_allowed(kind, count, roughers, scavengers) { continue }
      ways.push(Layout {
        rougher: List.filled(roughers, kind),
        scavenger: List.filled(scavengers, kind),
        cleaner: List.filled(count - roughers - scavengers, kind),
      })
    }
  }

  ways
}

// Whether the piping lets so many of these tanks rough, so many scavenge, and the rest clean.
fn is_allowed(kind: Kind, count: Int, roughers: Int, scavengers: Int) -> Bool {
  (roughers == 0 or kind.piping.rougher)
    and (scavengers == 0 or kind.piping.scavenger)
    and (roughers + scavengers == count or kind.piping.cleaner)
}

// The number is read as digits, one for each kind of tank, and each digit picks a sharing.
fn Survey.layout(self, number: Int) -> Layout {
  require number >= 0
  claim result.is_of(@subject.kinds)
  claim every it: Layout {
    if it.is_of(@subject.kinds) and number_of(@sharings, it) == number { it == result }
  }

  var whole = Layout {}, digits = number
  for i, sharing in @sharings {
    invariant digits >= 0 and whole.is_in_order()
    invariant every j in 0..i {
      whole.count_of(@sharings[j].kind) == @subject.kinds.count_of(@sharings[j].kind)
    }

    invariant every kind: Kind {
      whole.count_of(kind) == 0 or any j in 0..i { @sharings[j].kind == kind }
    }

    invariant digits == digits_from(@sharings, number, i)
    invariant every j in 0..i {
      whole.has_as_many(picked(@sharings, number, j), @sharings[j].kind)
    }

    ways = sharing.ways
    part = ways[digits % ways.size]
    proof has_only_its_kind(part, sharing.kind, @subject.kinds.count_of(sharing.kind))
    whole.rougher.extend(part.rougher)
    whole.scavenger.extend(part.scavenger)
    whole.cleaner.extend(part.cleaner)
    digits /= ways.size
  }

  prove every it: Layout {
    if it.is_of(@subject.kinds) and number_of(@sharings, it) == number { it == whole }
  } by {
    is_the_one_numbered(@sharings, @subject.kinds, it, whole)
  }

  whole
}

pub fn Survey.is_done(self) -> Bool { @tried == @total }

// Tries up to `count` more layouts.
pub fn Survey.advance(edit self, count: Int) {
  claim identical(@subject, old @subject) and @total == old @total
  claim if count > 0 { @tried == min(old @tried + count, @total) }
  claim never panics

  for _ in 0..min(count, @total - @tried) {
    layout = @layout(@tried)
    arrangement = layout.arrangement()
    outcome = balance(@subject.ore, arrangement)
    is_new = if edit @counted is some(counted) { counted.add(arrangement) } else { true }
    if is_new {
      @census.allowed += 1
      if not outcome.is_settled { @census.unsettled += 1 }
      if not @subject.limits.overloads(outcome).is_empty() { @census.overloaded += 1 }
    }

    if running_score(outcome, @subject.limits) is some(score) {
      @trials.push(Trial { layout, score })
    }

    @tried += 1
  }
}

// A tank that lacks a duty rules out at least the arrangement that has every tank on that duty.
pub fn Survey.is_narrowed_by_piping(self) -> Bool {
  @subject.kinds.any(kind => not kind.piping.is_full())
}

pub fn Survey.reaches(self, target: Percent) -> Bool {
  @trials.any(trial => trial.score.meets(target))
}

// The scores that no other matches on one count and beats on the other, from the purest down.
pub fn Survey.frontier(self) -> List<Score> {
  scores = @trials.map(trial => trial.score).sorted_by(it => (-it.purity.units, -it.recovery.units))
  var frontier = List<Score>()
  for score in scores {
    if frontier.last() is some(purer) and purer.recovery >= score.recovery { continue }
    frontier.push(score)
  }

  frontier
}
