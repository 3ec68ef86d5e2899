import ./ore { Conditions }
import ./plant { Volume }
import ./sample { sample_ore }
import ./stream { tonnes }

// The sample's tanks, with Tank 3 at work in the rougher.
const all_nine = Arrangement {
  rougher: [130, 130, 130],
  scavenger: [50, 70, 70],
  cleaner: [20, 20, 30],
}

fn figures(result: Balance) -> Text {
  "{result.purity()?.to_fixed(3) else "no"}% Cu, {result.recovery().to_fixed(3)}% in {result.returns.size} passes"
}

// These figures come from a separate program, which was written in Python with floats.
test "the sample with Tank 3 as a third rougher settles where the reference does" {
  result = balance(sample_ore, all_nine)
  expect result.is_settled and figures(result) == "25.668% Cu, 94.169% in 8 passes"
  expect (tonnes(result.last.returning().solids()) / 600.0).to_fixed(3) == "0.118"
}

test "less cleaning gives a purer concentrate, and loses more copper" {
  expect figures(balance(sample_ore, Arrangement { ..all_nine, cleaner: [20, 20] }))
    == "28.944% Cu, 92.587% in 12 passes"
}

test "with no cleaner, the rougher's froth is the concentrate" {
  result = balance(sample_ore, Arrangement { ..all_nine, cleaner: [] })
  expect figures(result) == "12.744% Cu, 95.268% in 5 passes"
  expect result.last.concentrate() == result.last.rougher.froth
}

test "copper piles up behind a cleaner that's too small, and the balance doesn't settle" {
  result = balance(sample_ore, Arrangement { ..all_nine, cleaner: [20] })
  expect not result.is_settled and result.banks.cleaner.is_froth_full(result.last.rougher.froth)
  expect result.returns[99].mineral > result.returns[98].mineral
}

test "with no tanks, all the copper is lost" {
  result = balance(sample_ore, Arrangement {})
  expect result.is_settled and figures(result) == "no% Cu, 0.000% in 1 passes"
  expect result.copper_lost().to_fixed(3) == "129.600"
}

// A plain model, in floats and a tank at a time. It returns the mineral and the rock that float.
fn plain_froth(mineral: F64, rock: F64, volumes: [Volume], pulp: Conditions) -> (F64, F64) {
  if mineral + rock <= 0.0 { return (0.0, 0.0) }
  water = (mineral + rock) * 100.0 / pulp.solids - (mineral + rock)
  cubic_metres_a_minute = ((mineral + rock) / 2.8 + water) / 60.0
  var mineral_left = mineral, rock_left = rock
  for volume in volumes {
    minutes = 0.85 * F64(volume) / cubic_metres_a_minute
    mineral_left -= mineral_left * pulp.mineral_rate * minutes / (1.0 + pulp.mineral_rate * minutes)
    rock_left -= rock_left * pulp.rock_rate * minutes / (1.0 + pulp.rock_rate * minutes)
  }

  (mineral - mineral_left, rock - rock_left)
}

// The mineral and the rock in the concentrate after so many passes.
fn plain_concentrate(ore: Ore, tanks: Arrangement, passes: Int) -> (F64, F64) {
  fed = ore.feed_rate * ore.feed_grade / ore.mineral_grade
  limit = tanks.cleaner.sum(volume => F64(volume).pow(2.0 / 3.0) * ore.froth_load)
  var back = (0.0, 0.0), sold = (0.0, 0.0)
  for _ in 0..passes {
    (mineral, rock) = (fed + back.0, ore.feed_rate - fed + back.1)
    rough = plain_froth(mineral, rock, tanks.rougher, ore.rougher)
    scavenged = plain_froth(mineral - rough.0, rock - rough.1, tanks.scavenger, ore.scavenger)
    clean = plain_froth(rough.0, rough.1, tanks.cleaner, ore.cleaner)
    carried = if clean.0 + clean.1 > limit { limit / (clean.0 + clean.1) } else { 1.0 }
    sold = if tanks.cleaner.is_empty() { rough } else { (clean.0 * carried, clean.1 * carried) }
    back = (scavenged.0 + rough.0 - sold.0, scavenged.1 + rough.1 - sold.1)
  }

  sold
}

test "any ore and any tanks give what the plain model does" (ore: Ore, tanks: Arrangement) {
  result = balance(ore, tanks)
  (mineral, rock) = plain_concentrate(ore, tanks, result.returns.size)
  expect tonnes(result.last.concentrate().mineral).is_near(mineral, 1e-6 * ore.feed_rate)
  expect tonnes(result.last.concentrate().rock).is_near(rock, 1e-6 * ore.feed_rate)
}

test "a settled recovery is still there a thousand passes later" (tanks: Arrangement) {
  result = balance(sample_ore, tanks)
  if not result.is_settled { return }
  (mineral, _) = plain_concentrate(sample_ore, tanks, 1000)
  expect result.recovery().is_near(100.0 * mineral / tonnes(result.feed.mineral), 0.05)
}
