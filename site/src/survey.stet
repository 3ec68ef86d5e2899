// Tries every arrangement of the tanks that are in service. There may be 59,049 of them, so the
// work is done a little at a time.
import ./arrangement { Arrangement, is_ascending, same_counts }
import ./circuit { balance }
import ./ore { Ore }
import ./plant { Plant, Volume, max_tanks, volumes_in_service }
import ./score { Percent, Score }

part proofs/survey

// What a survey is of. It doesn't depend on the duties, so one survey lasts while they're changed.
pub type Subject { pub readonly ore: Ore, pub readonly volumes: List<Volume> }
  claim @volumes.size <= max_tanks and is_ascending(@volumes)

pub fn Subject.of(ore: Ore, plant: Plant) -> Subject {
  claim identical(result.ore, ore)
  claim is_permutation(result.volumes, volumes_in_service(plant.tanks))

  in_service = plant.tanks.filter(tank => tank.duty != :out)
  Subject { ore, volumes: in_service.map(tank => tank.volume).sorted() }
}

pub data Trial { arrangement: Arrangement, score: Score }

// The ways to share the tanks of one size among the duties.
data Sharing { volume: Volume, ways: List<Arrangement> }

pub type Survey {
  pub readonly subject: Subject,
  sharings: List<Sharing>,
  pub readonly total: Int,
  pub readonly tried: Int = 0,
  pub readonly unsettled: Int = 0,
  // The arrangements that settle and make a concentrate.
  pub readonly trials: List<Trial> = [],
}
  claim are_sharings_of(@sharings, @subject.volumes) and 0 <= @unsettled <= @tried <= @total
  // Each trial is of the subject's tanks and ore, and has the score that it was found to have.
  claim every trial in @trials {
    trial.arrangement.is_of(@subject.volumes)
      and Score.of(balance(@subject.ore, trial.arrangement)) == trial.score
  }
  // The arrangements are numbered from 0, and none that has had its turn is missing.
  claim @total == combinations(@sharings)
  claim every it: Arrangement {
    if it.is_of(@subject.volumes) and number_of(@sharings, it) < @tried {
      is_recorded(@trials, @subject.ore, it)
    }
  }

// If this arrangement settles and makes a concentrate, it's one of the trials.
pub spec fn is_recorded(trials: [Trial], ore: Ore, arrangement: Arrangement) -> Bool {
  if Score.of(balance(ore, arrangement)) is some(score) {
    trials.has(Trial { arrangement, score })
  } else {
    true
  }
}

// A finished survey has left out no arrangement of its tanks.
pub proof fn misses_nothing(survey: Survey, arrangement: Arrangement) {
  require survey.tried == survey.total, arrangement.is_of(survey.subject.volumes)
  claim is_recorded(survey.trials, survey.subject.ore, arrangement)
}

pub fn Survey.new(subject: Subject) -> Survey {
  claim identical(result.subject, subject) and result.tried == 0

  var sharings = List<Sharing>(), total = 1
  for i, volume in subject.volumes {
    invariant total == combinations(sharings) and are_in_order(sharings)
    invariant every sharing in sharings {
      sharing.is_of(subject.volumes) and i > 0 and sharing.volume <= subject.volumes[i - 1]
    }

    if i > 0 and subject.volumes[i - 1] == volume { continue }
    ways = ways_to_share(volume, subject.volumes.count(other => other == volume))
    total *= ways.size
    proof one_more_digit(sharings, Sharing { volume, ways })
    sharings.push(Sharing { volume, ways })
  }

  Survey { subject, sharings, total }
}

fn ways_to_share(volume: Volume, count: Size) -> List<Arrangement> {
  claim result.size >= 1 and every way in result { is_way(way, volume, count) }
  claim every roughers in 0..=count {
    every scavengers in 0..=count - roughers { has_way(result, roughers, scavengers) }
  }

  var ways = List<Arrangement>()
  for roughers in 0..=count {
    for scavengers in 0..=count - roughers {
      ways.push(Arrangement {
        rougher: List.filled(roughers, volume),
        scavenger: List.filled(scavengers, volume),
        cleaner: List.filled(count - roughers - scavengers, volume),
      })
    }
  }

  ways
}

// The number is read as digits, one for each size of tank, and each digit picks a sharing.
fn Survey.arrangement(self, number: Int) -> Arrangement {
  require number >= 0
  claim result.is_of(@subject.volumes)
  claim every it: Arrangement {
    if it.is_of(@subject.volumes) and number_of(@sharings, it) == number { it == result }
  }

  var whole = Arrangement {}, digits = number
  for i, sharing in @sharings {
    invariant digits >= 0 and whole.is_in_order()
    invariant every j in 0..i {
      whole.count_of(@sharings[j].volume) == @subject.volumes.count_of(@sharings[j].volume)
    }

    invariant every volume: Volume {
      whole.count_of(volume) == 0 or any j in 0..i { @sharings[j].volume == volume }
    }

    invariant digits == digits_from(@sharings, number, i)
    invariant every j in 0..i {
      whole.has_as_many(picked(@sharings, number, j), @sharings[j].volume)
    }

    ways = sharing.ways
    part = ways[digits % ways.size]
    whole.rougher.extend(part.rougher)
    whole.scavenger.extend(part.scavenger)
    whole.cleaner.extend(part.cleaner)
    digits /= ways.size
  }

  prove every it: Arrangement {
    if it.is_of(@subject.volumes) and number_of(@sharings, it) == number { it == whole }
  } by {
    is_the_one_numbered(@sharings, @subject.volumes, it, whole)
  }

  whole
}

pub fn Survey.is_done(self) -> Bool { @tried == @total }

// Tries up to `count` more arrangements.
pub fn Survey.advance(edit self, count: Int) {
  claim identical(@subject, old @subject) and @total == old @total
  claim if count > 0 { @tried == min(old @tried + count, @total) }
  claim never panics

  for _ in 0..min(count, @total - @tried) {
    arrangement = @arrangement(@tried)
    outcome = balance(@subject.ore, arrangement)
    if not outcome.is_settled { @unsettled += 1 }
    if Score.of(outcome) is some(score) { @trials.push(Trial { arrangement, score }) }
    @tried += 1
  }
}

pub fn Survey.reaches(self, target: Percent) -> Bool {
  @trials.any(trial => trial.score.meets(target))
}

// The scores that no other matches on one count and beats on the other, from the purest down.
pub fn Survey.frontier(self) -> List<Score> {
  scores = @trials.map(trial => trial.score).sorted_by(it => (-it.purity.units, -it.recovery.units))
  var frontier = List<Score>()
  for score in scores {
    if frontier.last() is some(purer) and purer.recovery >= score.recovery { continue }
    frontier.push(score)
  }

  frontier
}
