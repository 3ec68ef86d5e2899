// What the metallurgist supplies: the ore that's fed, and how it floats in each duty.
import ./stream { Stream, flow_of, tonnes }

pub type FeedRate = F64 where 1.0 <= it <= 20_000.0, "Enter from 1 to 20,000."
pub type FeedGrade = F64 where 0.01 <= it <= 15.0, "Enter from 0.01 to 15."
pub type MineralGrade = F64 where 20.0 <= it <= 100.0, "Enter from 20 to 100."
pub type Rate = F64 where 0.0 <= it <= 20.0, "Enter from 0 to 20."
pub type SolidsPercent = F64 where 5.0 <= it <= 60.0, "Enter from 5 to 60."
pub type FrothLoad = F64 where 0.1 <= it <= 100.0, "Enter from 0.1 to 100."

// The rates are first-order constants, per minute. `solids` is the pulp's solids by weight.
pub data Conditions { mineral_rate: Rate, rock_rate: Rate, solids: SolidsPercent }

pub data Ore {
  // Dry tonnes an hour.
  feed_rate: FeedRate,
  // The percentage of copper in the feed, and in the pure mineral.
  feed_grade: FeedGrade,
  mineral_grade: MineralGrade,
  rougher: Conditions,
  scavenger: Conditions,
  cleaner: Conditions,
  // The most that a square metre of a cleaner's froth can carry, in tonnes an hour.
  froth_load: FrothLoad,
}

pub fn Ore.feed(self) -> Stream {
  // To a milligram an hour, the mineral holds all the copper that's fed, and the rest is rock.
  claim (F64(result.mineral) - @feed_rate * @feed_grade / @mineral_grade * 1e9).abs() <= 1.0
  claim (F64(result.mineral + result.rock) - @feed_rate * 1e9).abs() <= 2.0
  claim 1 <= result.mineral <= 20_000_000_000_000 and 1 <= result.rock <= 20_000_000_000_000

  mineral = @feed_rate * @feed_grade / @mineral_grade
  Stream { mineral: flow_of(mineral), rock: flow_of(@feed_rate - mineral) }
}

// The copper in a flow of mineral, in tonnes an hour.
pub fn Ore.copper(self, mineral: Int) -> F64 { tonnes(mineral) * @mineral_grade / 100.0 }

// The percentage of a stream that's copper, or none if nothing flows.
pub fn Ore.purity(self, stream: Stream) -> F64? {
  spec share = F64(stream.mineral) / F64(stream.mineral + stream.rock)
  claim (result is none) == (stream.mineral + stream.rock == 0)
  claim if result is some(purity) {
    0.0 <= purity <= @mineral_grade + 1e-9 and (purity - share * @mineral_grade).abs() <= 1e-9
  }

  if stream.solids() == 0 { return none }
  @mineral_grade * F64(stream.mineral) / F64(stream.solids())
}
