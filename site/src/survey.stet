// Tries every arrangement of the tanks that are in service. There may be 59,049 of them, so the
// work is done a little at a time.
import ./arrangement { Arrangement }
import ./circuit { balance }
import ./ore { Ore }
import ./plant { Plant, Volume, volumes_in_service }
import ./score { Percent, Score }

// What a survey is of. It doesn't depend on the duties, so one survey lasts while they're changed.
pub data Subject { ore: Ore, volumes: List<Volume> }

pub fn Subject.of(ore: Ore, plant: Plant) -> Subject {
  claim identical(result.ore, ore)
  claim is_permutation(result.volumes, volumes_in_service(plant.tanks))

  in_service = plant.tanks.filter(tank => tank.duty != :out)
  Subject { ore, volumes: in_service.map(tank => tank.volume).sorted() }
}

pub data Trial { arrangement: Arrangement, score: Score }

pub type Survey {
  pub readonly subject: Subject,
  // For each size of tank, the ways to share those tanks among the duties.
  sharings: List<List<Arrangement>>,
  pub readonly total: Int,
  pub readonly tried: Int = 0,
  pub readonly unsettled: Int = 0,
  // The arrangements that settle and make a concentrate.
  pub readonly trials: List<Trial> = [],
}

pub fn Survey.new(subject: Subject) -> Survey {
  var sharings = List<List<Arrangement>>(), total = 1
  for volume in Set.of(subject.volumes) {
    ways = ways_to_share(volume, subject.volumes.count(other => other == volume))
    total *= ways.size
    sharings.push(ways)
  }

  Survey { subject, sharings, total }
}

fn ways_to_share(volume: Volume, count: Size) -> List<Arrangement> {
  var ways = List<Arrangement>()
  for roughers in 0..=count {
    for scavengers in 0..=count - roughers {
      ways.push(Arrangement {
        rougher: List.filled(roughers, volume),
        scavenger: List.filled(scavengers, volume),
        cleaner: List.filled(count - roughers - scavengers, volume),
      })
    }
  }

  ways
}

// The number is read as digits, one for each size of tank, and each digit picks a sharing.
fn Survey.arrangement(self, number: Int) -> Arrangement {
  var whole = Arrangement {}, digits = number
  for ways in @sharings {
    part = ways[digits % ways.size]
    whole.rougher.extend(part.rougher)
    whole.scavenger.extend(part.scavenger)
    whole.cleaner.extend(part.cleaner)
    digits /= ways.size
  }

  whole
}

pub fn Survey.is_done(self) -> Bool { @tried == @total }

// Tries up to `count` more arrangements.
pub fn Survey.advance(edit self, count: Int) {
  for _ in 0..min(count, @total - @tried) {
    arrangement = @arrangement(@tried)
    outcome = balance(@subject.ore, arrangement)
    if not outcome.is_settled { @unsettled += 1 }
    if Score.of(outcome) is some(score) { @trials.push(Trial { arrangement, score }) }
    @tried += 1
  }
}

pub fn Survey.reaches(self, target: Percent) -> Bool {
  @trials.any(trial => trial.score.meets(target))
}

// The scores that no other matches on one count and beats on the other, from the purest down.
pub fn Survey.frontier(self) -> List<Score> {
  scores = @trials.map(trial => trial.score).sorted_by(it => (-it.purity.units, -it.recovery.units))
  var frontier = List<Score>()
  for score in scores {
    if frontier.last() is some(purer) and purer.recovery >= score.recovery { continue }
    frontier.push(score)
  }

  frontier
}
