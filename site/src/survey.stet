// Tries every arrangement of the tanks that are in service. There may be 59,049 of them, so the
// work is done a little at a time.
import ./arrangement { Arrangement, is_ascending }
import ./circuit { balance }
import ./ore { Ore }
import ./plant { Plant, Volume, max_tanks, volumes_in_service }
import ./score { Percent, Score }

part proofs/survey

// What a survey is of. It doesn't depend on the duties, so one survey lasts while they're changed.
pub type Subject { pub readonly ore: Ore, pub readonly volumes: List<Volume> }
  claim @volumes.size <= max_tanks and is_ascending(@volumes)

pub fn Subject.of(ore: Ore, plant: Plant) -> Subject {
  claim identical(result.ore, ore)
  claim is_permutation(result.volumes, volumes_in_service(plant.tanks))

  in_service = plant.tanks.filter(tank => tank.duty != :out)
  Subject { ore, volumes: in_service.map(tank => tank.volume).sorted() }
}

pub data Trial { arrangement: Arrangement, score: Score }

// The ways to share the tanks of one size among the duties.
data Sharing { volume: Volume, ways: List<Arrangement> }

pub type Survey {
  pub readonly subject: Subject,
  sharings: List<Sharing>,
  pub readonly total: Int,
  pub readonly tried: Int = 0,
  pub readonly unsettled: Int = 0,
  // The arrangements that settle and make a concentrate.
  pub readonly trials: List<Trial> = [],
}
  claim are_sharings_of(@sharings, @subject.volumes) and 0 <= @tried <= @total
  // Each trial is of the subject's tanks and ore, and has the score that it was found to have.
  claim every trial in @trials {
    trial.arrangement.is_of(@subject.volumes)
      and Score.of(balance(@subject.ore, trial.arrangement)) == trial.score
  }

pub fn Survey.new(subject: Subject) -> Survey {
  claim identical(result.subject, subject) and result.tried == 0

  var sharings = List<Sharing>(), total = 1
  for i, volume in subject.volumes {
    invariant total >= 1 and are_in_order(sharings)
    invariant every sharing in sharings {
      sharing.is_of(subject.volumes) and i > 0 and sharing.volume <= subject.volumes[i - 1]
    }

    invariant every j in 0..i {
      sharings.any(sharing => sharing.volume == subject.volumes[j])
    }

    if i > 0 and subject.volumes[i - 1] == volume { continue }
    ways = ways_to_share(volume, subject.volumes.count(other => other == volume))
    total *= ways.size
    sharings.push(Sharing { volume, ways })
  }

  Survey { subject, sharings, total }
}

fn ways_to_share(volume: Volume, count: Size) -> List<Arrangement> {
  claim result.size >= 1 and every way in result { is_way(way, volume, count) }

  var ways = List<Arrangement>()
  for roughers in 0..=count {
    for scavengers in 0..=count - roughers {
      ways.push(Arrangement {
        rougher: List.filled(roughers, volume),
        scavenger: List.filled(scavengers, volume),
        cleaner: List.filled(count - roughers - scavengers, volume),
      })
    }
  }

  ways
}

// The number is read as digits, one for each size of tank, and each digit picks a sharing.
fn Survey.arrangement(self, number: Int) -> Arrangement {
  require number >= 0
  claim result.is_of(@subject.volumes)

  var whole = Arrangement {}, digits = number
  for i, sharing in @sharings {
    invariant digits >= 0 and whole.is_in_order()
    invariant every j in 0..i {
      whole.count_of(@sharings[j].volume) == @subject.volumes.count_of(@sharings[j].volume)
    }

    invariant every volume: Volume {
      whole.count_of(volume) == 0 or any j in 0..i { @sharings[j].volume == volume }
    }

    ways = sharing.ways
    part = ways[digits % ways.size]
    whole.rougher.extend(part.rougher)
    whole.scavenger.extend(part.scavenger)
    whole.cleaner.extend(part.cleaner)
    digits /= ways.size
  }

  whole
}

pub fn Survey.is_done(self) -> Bool { @tried == @total }

// Tries up to `count` more arrangements.
pub fn Survey.advance(edit self, count: Int) {
  claim identical(@subject, old @subject) and @total == old @total
  claim if count > 0 { @tried == min(old @tried + count, @total) }

  for _ in 0..min(count, @total - @tried) {
    arrangement = @arrangement(@tried)
    outcome = balance(@subject.ore, arrangement)
    if not outcome.is_settled { @unsettled += 1 }
    if Score.of(outcome) is some(score) { @trials.push(Trial { arrangement, score }) }
    @tried += 1
  }
}

pub fn Survey.reaches(self, target: Percent) -> Bool {
  @trials.any(trial => trial.score.meets(target))
}

// The scores that no other matches on one count and beats on the other, from the purest down.
pub fn Survey.frontier(self) -> List<Score> {
  scores = @trials.map(trial => trial.score).sorted_by(it => (-it.purity.units, -it.recovery.units))
  var frontier = List<Score>()
  for score in scores {
    if frontier.last() is some(purer) and purer.recovery >= score.recovery { continue }
    frontier.push(score)
  }

  frontier
}
