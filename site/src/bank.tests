import ./stream { flow_of }

// At 25% solids, 28 t/h is 10 m³ of solids and 84 of water, so 94 m³ of tank holds it for 51
// minutes.
const feed = Stream { mineral: flow_of(7.0), rock: flow_of(21.0) }
const conditions = Conditions { mineral_rate: 3.0 / 51.0, rock_rate: 0.25 / 51.0, solids: 25.0 }

fn lifts(bank: Bank, mineral: F64, rock: F64) -> Bool {
  froth = bank.split(feed).froth
  tonnes(froth.mineral).is_near(mineral, 1e-6) and tonnes(froth.rock).is_near(rock, 1e-6)
}

test "one tank lifts kt / (1 + kt) of each" {
  bank = Bank { volumes: [94], conditions }
  expect bank.minutes(feed)?.to_fixed(3) == "51.000"
  expect lifts(bank, 7.0 * 0.75, 21.0 * 0.2)
}

test "a second tank works on what the first has left" {
  expect lifts(Bank { volumes: [94, 94], conditions }, 7.0 * 0.9375, 21.0 * 0.36)
}

test "a full froth carries only its limit, in the same proportions" {
  bank = Bank { volumes: [94], conditions, froth_limit: 9.45 / 3.0 }
  expect bank.is_froth_full(feed) and lifts(bank, 1.75, 1.4)
  expect not Bank { ..bank, froth_limit: 9.46 }.is_froth_full(feed)
}

expect froth_limit([8, 27], 1.5).is_near(1.5 * (4.0 + 9.0), 1e-9)

test "nothing floats without a tank, or without a feed" {
  expect Bank { volumes: [], conditions }.split(feed).tail == feed
  bank = Bank { volumes: [94], conditions }
  expect bank.split(Stream {}).froth == Stream {} and bank.minutes(Stream {}) is none
}

test "one more tank never lifts less" (volumes: List<Volume>, extra: Volume, pulp: Conditions) {
  fewer = Bank { volumes, conditions: pulp }.split(feed).froth
  more = Bank { volumes: volumes + [extra], conditions: pulp }.split(feed).froth
  expect more.mineral >= fewer.mineral and more.rock >= fewer.rock
}

test "the first of two tanks does most of the work" {
  bank = Bank { volumes: [94, 94], conditions }
  expect bank.contributions(feed, [94, 94]).map(it => it.to_fixed(6)) == ["0.800000", "0.200000"]
  expect bank.contributions(Stream {}, [94, 94]) == [0.0, 0.0]
}
