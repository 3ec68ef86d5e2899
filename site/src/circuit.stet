// Balances the circuit. The rougher's tail goes to the scavenger and its froth to the cleaner. The
// scavenger's froth and the cleaner's tail both go back to join the rougher's feed.
//
// What's sent back changes what the rougher does, which changes what's sent back. So the plant is
// started empty and run a pass at a time, until the returning streams stop changing.
import ./arrangement { Arrangement }
import ./bank { Bank, froth_limit }
import ./ore { Conditions, Ore }
import ./plant { Duty, Plant, Volume }
import ./stream { Split, Stream }

// A pass takes a real plant about half an hour, so this is some two days of running.
pub const max_passes = 100

// The tolerance is one part in this many of what's fed, which is 0.01%.
pub const tolerance_parts = 10_000

pub data Banks { rougher: Bank, scavenger: Bank, cleaner: Bank }

fn Banks.of(ore: Ore, arrangement: Arrangement) -> Banks {
  Banks {
    rougher: Bank { volumes: arrangement.rougher, conditions: ore.rougher },
    scavenger: Bank { volumes: arrangement.scavenger, conditions: ore.scavenger },
    cleaner: Bank {
      volumes: arrangement.cleaner,
      conditions: ore.cleaner,
      froth_limit: froth_limit(arrangement.cleaner, ore.froth_load),
    },
  }
}

// One trip of the pulp through the three banks.
pub data Pass { rougher_feed: Stream, rougher: Split, scavenger: Split, cleaner: Split }

pub fn Pass.concentrate(self) -> Stream { @cleaner.froth }
pub fn Pass.tailings(self) -> Stream { @scavenger.tail }
pub fn Pass.returning(self) -> Stream { @scavenger.froth.plus(@cleaner.tail) }

fn Banks.run(self, rougher_feed: Stream) -> Pass {
  claim result.rougher_feed == rougher_feed and is_made_by(self, result)
  claim rougher_feed.mineral
    == result.cleaner.froth.mineral
      + result.cleaner.tail.mineral
      + result.scavenger.froth.mineral
      + result.scavenger.tail.mineral
  claim rougher_feed.rock
    == result.cleaner.froth.rock
      + result.cleaner.tail.rock
      + result.scavenger.froth.rock
      + result.scavenger.tail.rock

  rougher = @rougher.split(rougher_feed)
  Pass {
    rougher_feed,
    rougher,
    scavenger: @scavenger.split(rougher.tail),
    cleaner: @clean(rougher.froth),
  }
}

// With no cleaner, the rougher's froth is sold as it is.
fn Banks.clean(self, froth: Stream) -> Split {
  if @cleaner.volumes.is_empty() { Split { froth, tail: Stream {} } } else { @cleaner.split(froth) }
}

// What the returning streams are still changing in, by more than the tolerance.
pub type Changing = copper | rock | both

// The changes in the two returning streams are added without their signs, so that one can't hide
// the other by shrinking while it grows.
fn still_changing(feed: Stream, before: Pass, now: Pass) -> Changing? {
  mineral_change = (now.scavenger.froth.mineral - before.scavenger.froth.mineral).abs()
    + (now.cleaner.tail.mineral - before.cleaner.tail.mineral).abs()
  rock_change = (now.scavenger.froth.rock - before.scavenger.froth.rock).abs()
    + (now.cleaner.tail.rock - before.cleaner.tail.rock).abs()
  is_copper_changing = mineral_change > feed.mineral / tolerance_parts
  is_rock_changing = rock_change > feed.rock / tolerance_parts
  if is_copper_changing and is_rock_changing { return :both }
  if is_copper_changing { return :copper }
  if is_rock_changing { :rock } else { none }
}

spec fn is_within_tolerance(entered: Int, left: Int) -> Bool {
  (entered - left).abs() * 10_000 <= entered
}

spec fn is_copper_steady(feed: Stream, a: Pass, b: Pass) -> Bool {
  pairs = [(a.scavenger.froth, b.scavenger.froth), (a.cleaner.tail, b.cleaner.tail)]
  pairs.sum(((was, now)) => (now.mineral - was.mineral).abs()) * 10_000 <= feed.mineral
}

spec fn is_rock_steady(feed: Stream, a: Pass, b: Pass) -> Bool {
  pairs = [(a.scavenger.froth, b.scavenger.froth), (a.cleaner.tail, b.cleaner.tail)]
  pairs.sum(((was, now)) => (now.rock - was.rock).abs()) * 10_000 <= feed.rock
}

spec fn is_steady(feed: Stream, a: Pass, b: Pass) -> Bool {
  is_copper_steady(feed, a, b) and is_rock_steady(feed, a, b)
}

// Each bank works on the stream that's piped to it.
spec fn is_made_by(banks: Banks, pass: Pass) -> Bool {
  pass.rougher == banks.rougher.split(pass.rougher_feed)
    and pass.scavenger == banks.scavenger.split(pass.rougher.tail)
    and if banks.cleaner.volumes.is_empty() {
      pass.cleaner.froth == pass.rougher.froth and is_dry(pass.cleaner.tail)
    } else {
      pass.cleaner == banks.cleaner.split(pass.rougher.froth)
    }
}

spec fn is_dry(stream: Stream) -> Bool { stream.mineral == 0 and stream.rock == 0 }

// The rougher is fed the fresh feed, and all that the pass before sent back.
spec fn follows(feed: Stream, before: Pass, now: Pass) -> Bool {
  (scavenged, dropped) = (before.scavenger.froth, before.cleaner.tail)
  now.rougher_feed.mineral == feed.mineral + scavenged.mineral + dropped.mineral
    and now.rougher_feed.rock == feed.rock + scavenged.rock + dropped.rock
}

// These banks were started empty, at pass 0, and then run on this feed.
spec fn is_run(banks: Banks, feed: Stream, passes: [Pass]) -> Bool {
  passes.size > 0
    and is_dry(passes[0].rougher_feed)
    and (every pass in passes { is_made_by(banks, pass) })
    and every i in 1..passes.size { follows(feed, passes[i - 1], passes[i]) }
}

// The bank has just these tanks, and floats as the metallurgist said that this duty does.
spec fn is_bank_of(tanks: Bank, volumes: [Volume], conditions: Conditions, limit: F64) -> Bool {
  tanks.volumes == volumes
    and identical(tanks.conditions, conditions)
    and identical(tanks.froth_limit, limit)
}

pub type Balance {
  pub readonly ore: Ore,
  pub readonly banks: Banks,
  pub readonly feed: Stream,
  // Every pass that was made, after the empty one that the plant starts from.
  passes: ProofOnly<List<Pass>>,
  pub readonly last: Pass,
  // What was sent back by each pass.
  pub readonly returns: List<Stream>,
  pub readonly is_settled: Bool,
  pub readonly changing: Changing?,
}
  // In a settled result, the mineral that leaves matches what entered to 0.01%, and so does the
  // rock. The copper is a fixed share of the mineral.
  claim if @is_settled {
    is_within_tolerance(@feed.mineral, @last.concentrate().mineral + @last.tailings().mineral)
      and is_within_tolerance(@feed.rock, @last.concentrate().rock + @last.tailings().rock)
  }
  claim 1 <= @feed.mineral <= 20_000_000_000_000 and 1 <= @feed.rock <= 20_000_000_000_000
  // No more goes round than has been fed, so the streams can be added up.
  claim @last.returning().mineral <= 100 * 20_000_000_000_000
  claim @last.returning().rock <= 100 * 20_000_000_000_000
  // The result is the last of a run of passes that its own banks made, from its own ore.
  claim @feed == @ore.feed() and is_run(@banks, @feed, @passes)
  claim @passes.size == @returns.size + 1 and @last == @passes[@returns.size]
  claim every i, sent in @returns { sent == @passes[i + 1].returning() }
  // No result takes more than 100 passes, and an arrangement isn't flagged until it has had them
  // all.
  claim 1 <= @returns.size <= 100
  claim @is_settled or @returns.size == 100
  // A result is called settled exactly when its returning streams have stopped changing, and they
  // hadn't at any earlier pass.
  claim @is_settled == is_steady(@feed, @passes[@returns.size - 1], @last)
  claim every i in 1..@returns.size { not is_steady(@feed, @passes[i - 1], @passes[i]) }
  // Each material is said to be changing exactly when the last pass changed it too much.
  claim (@changing is some(:copper | :both))
    != is_copper_steady(@feed, @passes[@returns.size - 1], @last)
  claim (@changing is some(:rock | :both))
    != is_rock_steady(@feed, @passes[@returns.size - 1], @last)

pub fn balance(ore: Ore, arrangement: Arrangement) -> Balance {
  // It's a balance of the ore and the tanks that were asked for. Only the cleaner's froth can fill.
  claim identical(result.ore, ore) and result.feed == ore.feed()
  claim is_bank_of(result.banks.rougher, arrangement.rougher, ore.rougher, F64.infinity())
  claim is_bank_of(result.banks.scavenger, arrangement.scavenger, ore.scavenger, F64.infinity())
  claim is_bank_of(
    result.banks.cleaner,
    arrangement.cleaner,
    ore.cleaner,
    froth_limit(arrangement.cleaner, ore.froth_load),
  )
  claim never panics
  claim terminates

  banks = Banks.of(ore, arrangement)
  feed = ore.feed()
  var before = banks.run(Stream {})
  var returns = List<Stream>()
  spec var passes: List<Pass> = [before]
  loop {
    invariant returns.size < 100 and passes.size == returns.size + 1
    invariant before == passes[returns.size] and is_run(banks, feed, passes)
    invariant every i in 0..returns.size { returns[i] == passes[i + 1].returning() }
    invariant every i in 1..passes.size { not is_steady(feed, passes[i - 1], passes[i]) }

    // No more can be going round than has been fed, so the sums can't overflow.
    invariant before.rougher_feed.mineral <= returns.size * 20_000_000_000_000
    invariant before.rougher_feed.rock <= returns.size * 20_000_000_000_000
    decreases 100 - returns.size

    now = banks.run(feed.plus(before.returning()))
    spec passes = passes + [now]
    returns.push(now.returning())
    changing = still_changing(feed, before, now)
    is_settled = changing is none
    if is_settled or returns.size == max_passes {
      return Balance {
        ore,
        banks,
        feed,
        passes: proof_only(passes),
        last: now,
        returns,
        is_settled,
        changing,
      }
    }

    before = now
  }
}

// Whether the last pass changed what's sent back of it by no more than the tolerance.
pub spec fn Balance.has_copper_settled(self) -> Bool {
  is_copper_steady(@feed, @passes[@returns.size - 1], @last)
}

pub spec fn Balance.has_rock_settled(self) -> Bool {
  is_rock_steady(@feed, @passes[@returns.size - 1], @last)
}

// A duty's bank, and what it was fed in the last pass.
pub fn Balance.bank_at_work(self, duty: Duty) -> (Bank, Stream)? {
  match duty {
    :rougher => (@banks.rougher, @last.rougher_feed)
    :scavenger => (@banks.scavenger, @last.rougher.tail)
    :cleaner => (@banks.cleaner, @last.rougher.froth)
    :out => none
  }
}

// The copper that each of the plant's working tanks lifts, in tonnes an hour, by its name.
pub fn Balance.lifted_by_tank(self, plant: Plant) -> Map<Text, F64> {
  var lifted = Map<Text, F64>()
  for duty in Duty.all {
    (bank, feed) = @bank_at_work(duty) else continue
    tanks = plant.column(duty)
    whole = @ore.copper(bank.split(feed).froth.mineral)
    for i, share in bank.contributions(feed, tanks.map(tank => tank.volume)) {
      lifted[tanks[i].name] = whole * share
    }
  }

  lifted
}

// The share of the copper fed that reaches the concentrate, as a percentage.
pub fn Balance.recovery(self) -> F64 {
  spec share = F64(@last.cleaner.froth.mineral) / F64(@feed.mineral)
  claim if @is_settled {
    0.0 <= result <= 100.02 and (result - share * 100.0).abs() <= 1e-9
  }

  100.0 * F64(@last.concentrate().mineral) / F64(@feed.mineral)
}

// The percentage of the concentrate that's copper, or none if there's no concentrate.
pub fn Balance.purity(self) -> F64? { @ore.purity(@last.concentrate()) }

// The copper that goes to the tailings, in tonnes a day.
pub fn Balance.copper_lost(self) -> F64 {
  claim if @is_settled { is_loss_of(result, self) }

  24.0 * @ore.copper(@last.tailings().mineral)
}

// To a gram, this is the copper in a day of the scavenger's tail.
pub spec fn is_loss_of(tonnes_a_day: F64, outcome: Balance) -> Bool {
  mineral_a_day = F64(outcome.last.scavenger.tail.mineral) * 24.0 / 1e9
  (tonnes_a_day - mineral_a_day * (outcome.ore.mineral_grade / 100.0)).abs() <= 1e-6
}
