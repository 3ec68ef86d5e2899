// The figures here come from the Python reference.
import ./arrangement { Arrangement }
import ./circuit { balance }
import ./sample { sample_ore, sample_plant }

fn overloads_of(arrangement: Arrangement, limits: Limits) -> List<Text> {
  limits.overloads(balance(sample_ore, arrangement))
    .map(it => "{it.pipe.name} {it.load}>{it.limit}")
}

test "a stream is overloaded once its load is more than its own limit" {
  sample = Arrangement.of(sample_plant)
  expect overloads_of(sample, Limits {}) == []
  expect overloads_of(sample, Limits { scavenger_froth: 50.6, cleaner_tail: 13.9 }) == []
  expect overloads_of(sample, Limits { scavenger_froth: 50.5 }) == ["scavenger_froth 50.6>50.5"]
  expect overloads_of(sample, Limits { cleaner_tail: 13.8 }) == ["cleaner_tail 13.9>13.8"]
  expect overloads_of(sample, Limits { scavenger_froth: 0.1, cleaner_tail: 0.1 }).size == 2
}

test "a load is the mineral and the rock, to the nearest tenth" {
  expect load_of(Stream { mineral: 10_000_000_000, rock: 40_649_999_999 }) == 50.6
  expect load_of(Stream { mineral: 10_000_000_000, rock: 40_650_000_000 }) == 50.7
}

test "an arrangement that doesn't settle isn't called overloaded" {
  runaway = Arrangement { rougher: [130, 130, 130], scavenger: [50, 70, 70], cleaner: [20] }
  expect overloads_of(runaway, Limits { scavenger_froth: 0.1, cleaner_tail: 0.1 }) == []
}
