import ./helpers {
  FewTanks, every_reassignment, is_over, piped, piped_sample, plant_of, small_plant, survey_of,
  with_limits,
}
import ./plant { Duty, Volume }
import ./sample { sample_ore, sample_plant }

test "a survey of nine tanks finds what the Python reference did" {
  volumes: List<Volume> = [130, 130, 130, 70, 70, 50, 30, 20, 20]
  survey = survey_of(sample_ore, plant_of(volumes.map(volume => (volume, :rougher))))
  expect survey.census == Census { allowed: 3240, unsettled: 163 }
  expect survey.frontier().size == 44
  expect survey.frontier()[20] == Score { purity: 28.4, recovery: 93.9 }
}

test "only what the piping allows is counted, and swapping tanks of one size adds nothing" {
  expect survey_of(sample_ore, piped_sample()).census.allowed == 18
  expect survey_of(sample_ore, piped(sample_plant, "rsc rsc rsc rsc s rsc rsc rsc c")).census
    == Census { allowed: 486, unsettled: 7 }

  // Of these six layouts, two are the same arrangement.
  twins = piped(plant_of([(130, :rougher), (130, :scavenger)]), "rs rsc")
  survey = survey_of(sample_ore, twins)
  expect (survey.total, survey.census.allowed) == (6, 5)
}

test "the overloaded arrangements are counted apart from those that don't settle" {
  expect survey_of(sample_ore, with_limits(sample_plant, Limits { scavenger_froth: 45.0 })).census
    == Census { allowed: 1944, unsettled: 8, overloaded: 986 }
}

test "a survey tries each arrangement that a plain search does, once" (tanks: FewTanks) {
  limits = each(Limits {}, Limits { scavenger_froth: 20.0, cleaner_tail: 5.0 })
  plant = with_limits(small_plant(tanks), limits)
  survey = survey_of(sample_ore, plant)
  arrangements = Set.of(every_reassignment(plant).map(other => Arrangement.of(other)))
  expect survey.census.allowed == arrangements.size

  var unsettled = 0, overloaded = 0
  for arrangement in arrangements {
    outcome = balance(sample_ore, arrangement)
    if not outcome.is_settled { unsettled += 1 }
    if is_over(outcome, limits) { overloaded += 1 }
    found = survey.trials.first_where(trial => trial.layout.arrangement() == arrangement)
    expect found?.score == if is_over(outcome, limits) { none } else { Score.of(outcome) }
  }

  expect (survey.census.unsettled, survey.census.overloaded) == (unsettled, overloaded)
}

// Each kind of tank is shared out by itself, so this is every sharing that there is.
test "a survey is set up for any number of tanks with any piping" {
  piping = each("r", "s", "c", "rs", "rc", "sc", "rsc")
  for count in 1..=10 {
    duty: Duty = if piping.has('r') {
      :rougher
    } else if piping.has('s') {
      :scavenger
    } else {
      :cleaner
    }

    plant = piped(plant_of(List.filled(count, (50, duty))), "{piping} ".repeat(count).trim())
    total = [1, count + 1, (count + 1) * (count + 2) / 2][piping.size - 1]
    expect Survey(Subject.of(sample_ore, plant)).total == total
  }
}

// With full piping, setting up depends only on which tanks are of a size, so this is every case.
test "a survey is set up for every way that up to ten tanks can share sizes" {
  for count in 0..=10 {
    // Each bit says whether a tank is larger than the one before it.
    for steps in 0..1 << max(count - 1, 0) {
      var volumes = List<Volume>(), volume = 10
      for i in 0..count {
        volumes.push(volume)
        volume += (steps >> i) & 1
      }

      // There are (n + 1)(n + 2) / 2 ways to share n tanks of a size among three duties.
      var total = 1
      for size in Set.of(volumes) {
        alike = volumes.count(other => other == size)
        total *= (alike + 1) * (alike + 2) / 2
      }

      plant = plant_of(volumes.map(size => (size, :rougher)))
      expect Survey(Subject.of(sample_ore, plant)).total == total
    }
  }
}

test "the frontier is the scores that nothing improves on" (tanks: FewTanks) {
  survey = survey_of(sample_ore, small_plant(tanks))
  scores = survey.trials.map(trial => trial.score)
  for score in scores {
    is_bettered = scores.any(
      other => other != score and other.purity >= score.purity and other.recovery >= score.recovery
    )
    expect survey.frontier().has(score) == not is_bettered
  }
}
