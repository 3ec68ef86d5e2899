// Balances the circuit. The rougher's tail goes to the scavenger and its froth to the cleaner. The
// scavenger's froth and the cleaner's tail both go back to join the rougher's feed.
//
// What's sent back changes what the rougher does, which changes what's sent back. So the plant is
// started empty and run a pass at a time, until the returning streams stop changing.
import ./arrangement { Arrangement }
import ./bank { Bank, froth_limit }
import ./ore { Ore }
import ./plant { Duty, Plant }
import ./stream { Split, Stream }

// A pass takes a real plant about half an hour, so this is some two days of running.
pub const max_passes = 100

// The tolerance is one part in this many of what's fed, which is 0.01%.
pub const tolerance_parts = 10_000

pub data Banks { rougher: Bank, scavenger: Bank, cleaner: Bank }

fn Banks.of(ore: Ore, arrangement: Arrangement) -> Banks {
  Banks {
    rougher: Bank { volumes: arrangement.rougher, conditions: ore.rougher },
    scavenger: Bank { volumes: arrangement.scavenger, conditions: ore.scavenger },
    cleaner: Bank {
      volumes: arrangement.cleaner,
      conditions: ore.cleaner,
      froth_limit: froth_limit(arrangement.cleaner, ore.froth_load),
    },
  }
}

// One trip of the pulp through the three banks.
pub data Pass { rougher_feed: Stream, rougher: Split, scavenger: Split, cleaner: Split }

pub fn Pass.concentrate(self) -> Stream { @cleaner.froth }
pub fn Pass.tailings(self) -> Stream { @scavenger.tail }
pub fn Pass.returning(self) -> Stream { @scavenger.froth.plus(@cleaner.tail) }

fn Banks.run(self, rougher_feed: Stream) -> Pass {
  claim result.rougher_feed == rougher_feed
  claim rougher_feed.mineral
    == result.cleaner.froth.mineral
      + result.cleaner.tail.mineral
      + result.scavenger.froth.mineral
      + result.scavenger.tail.mineral
  claim rougher_feed.rock
    == result.cleaner.froth.rock
      + result.cleaner.tail.rock
      + result.scavenger.froth.rock
      + result.scavenger.tail.rock

  rougher = @rougher.split(rougher_feed)
  Pass {
    rougher_feed,
    rougher,
    scavenger: @scavenger.split(rougher.tail),
    cleaner: @clean(rougher.froth),
  }
}

// With no cleaner, the rougher's froth is sold as it is.
fn Banks.clean(self, froth: Stream) -> Split {
  if @cleaner.volumes.is_empty() { Split { froth, tail: Stream {} } } else { @cleaner.split(froth) }
}

// The changes in the two returning streams are added without their signs, so that one can't hide
// the other by shrinking while it grows.
fn has_settled(feed: Stream, before: Pass, now: Pass) -> Bool {
  mineral_change = (now.scavenger.froth.mineral - before.scavenger.froth.mineral).abs()
    + (now.cleaner.tail.mineral - before.cleaner.tail.mineral).abs()
  rock_change = (now.scavenger.froth.rock - before.scavenger.froth.rock).abs()
    + (now.cleaner.tail.rock - before.cleaner.tail.rock).abs()
  mineral_change <= feed.mineral / tolerance_parts and rock_change <= feed.rock / tolerance_parts
}

spec fn is_within_tolerance(entered: Int, left: Int) -> Bool {
  (entered - left).abs() * 10_000 <= entered
}

spec fn is_steady(feed: Stream, a: Pass, b: Pass) -> Bool {
  pairs = [(a.scavenger.froth, b.scavenger.froth), (a.cleaner.tail, b.cleaner.tail)]
  pairs.sum(((was, now)) => (now.mineral - was.mineral).abs()) * 10_000 <= feed.mineral
    and pairs.sum(((was, now)) => (now.rock - was.rock).abs()) * 10_000 <= feed.rock
}

pub type Balance {
  pub readonly ore: Ore,
  pub readonly banks: Banks,
  pub readonly feed: Stream,
  previous: Pass,
  pub readonly last: Pass,
  // What was sent back by each pass.
  pub readonly returns: List<Stream>,
  pub readonly is_settled: Bool,
}
  // In a settled result, the mineral that leaves matches what entered to 0.01%, and so does the
  // rock. The copper is a fixed share of the mineral.
  claim if @is_settled {
    is_within_tolerance(@feed.mineral, @last.concentrate().mineral + @last.tailings().mineral)
      and is_within_tolerance(@feed.rock, @last.concentrate().rock + @last.tailings().rock)
  }
  // The rougher is fed the fresh feed, and all that the pass before sent back.
  claim @last.rougher_feed == @feed.plus(@previous.returning())
  // A result is called settled exactly when its returning streams have stopped changing.
  claim @is_settled == is_steady(@feed, @previous, @last)
  // An arrangement isn't flagged until it has had all of its passes.
  claim @is_settled or @returns.size == max_passes

pub fn balance(ore: Ore, arrangement: Arrangement) -> Balance {
  claim result.feed == ore.feed()

  banks = Banks.of(ore, arrangement)
  feed = ore.feed()
  var before = banks.run(Stream {})
  var returns = List<Stream>()
  loop {
    now = banks.run(feed.plus(before.returning()))
    returns.push(now.returning())
    is_settled = has_settled(feed, before, now)
    if is_settled or returns.size == max_passes {
      return Balance { ore, banks, feed, previous: before, last: now, returns, is_settled }
    }

    before = now
  }
}

// A duty's bank, and what it was fed in the last pass.
pub fn Balance.bank_at_work(self, duty: Duty) -> (Bank, Stream)? {
  match duty {
    :rougher => (@banks.rougher, @last.rougher_feed)
    :scavenger => (@banks.scavenger, @last.rougher.tail)
    :cleaner => (@banks.cleaner, @last.rougher.froth)
    :out => none
  }
}

// The copper that each of the plant's working tanks lifts, in tonnes an hour, by its name.
pub fn Balance.lifted_by_tank(self, plant: Plant) -> Map<Text, F64> {
  var lifted = Map<Text, F64>()
  for duty in Duty.all {
    (bank, feed) = @bank_at_work(duty) else continue
    tanks = plant.column(duty)
    whole = @ore.copper(bank.split(feed).froth.mineral)
    for i, share in bank.contributions(feed, tanks.map(tank => tank.volume)) {
      lifted[tanks[i].name] = whole * share
    }
  }

  lifted
}

// The share of the copper fed that reaches the concentrate, as a percentage.
pub fn Balance.recovery(self) -> F64 {
  100.0 * F64(@last.concentrate().mineral) / F64(@feed.mineral)
}

// The percentage of the concentrate that's copper, or none if there's no concentrate.
pub fn Balance.purity(self) -> F64? { @ore.purity(@last.concentrate()) }

// The copper that goes to the tailings, in tonnes a day.
pub fn Balance.copper_lost(self) -> F64 { 24.0 * @ore.copper(@last.tailings().mineral) }
