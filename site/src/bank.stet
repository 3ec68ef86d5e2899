// A bank is the tanks that share a duty. The pulp passes through them one after another, and each
// is well mixed, so a tank that holds it for t minutes lifts kt / (1 + kt) of what floats at rate
// k.
import ./ore { Conditions, FrothLoad }
import ./plant { Volume }
import ./stream { Split, Stream, tonnes }

// Air and the rotor take up the rest of a tank.
const pulp_share = 0.85

// In tonnes a cubic metre. Water's is 1.
const solids_density = 2.8

// `froth_limit` is the most that the whole bank can lift, in tonnes an hour.
pub data Bank { volumes: List<Volume>, conditions: Conditions, froth_limit: F64 = F64.infinity() }

// A tank is taken to be as tall as it's wide, which gives the area of its froth.
pub fn froth_limit(volumes: [Volume], load: FrothLoad) -> F64 {
  load * volumes.sum(volume => F64(volume).cbrt().powi(2))
}

pub fn Bank.volume(self) -> Int { @volumes.sum(volume => Int(volume)) }

// How long a cubic metre of tank holds this feed. The more that comes, the sooner it leaves.
fn Bank.minutes_per_volume(self, feed: Stream) -> F64 {
  water_per_tonne = (100.0 - @conditions.solids) / @conditions.solids
  pulp_an_hour = tonnes(feed.solids()) * (1.0 / solids_density + water_per_tonne)
  60.0 * pulp_share / pulp_an_hour
}

// How long the pulp stays in the whole bank, or none if there's no pulp.
pub fn Bank.minutes(self, feed: Stream) -> F64? {
  if feed.solids() == 0 { return none }
  F64(@volume()) * @minutes_per_volume(feed)
}

// The share that these tanks would lift, if their froth could carry any amount.
fn share_lifted(volumes: [Volume], rate_per_volume: F64) -> F64 {
  var slowing = 1.0
  for volume in volumes { slowing *= 1.0 + rate_per_volume * F64(volume) }
  1.0 - 1.0 / slowing
}

// The shares of the mineral and of the rock that reach the lip.
data Shares { mineral: F64 = 0.0, rock: F64 = 0.0, is_froth_full: Bool = false }

fn Bank.shares(self, feed: Stream) -> Shares {
  if feed.solids() == 0 { return Shares {} }

  minutes = @minutes_per_volume(feed)
  mineral = share_lifted(@volumes, @conditions.mineral_rate * minutes)
  rock = share_lifted(@volumes, @conditions.rock_rate * minutes)
  floating = tonnes(feed.mineral) * mineral + tonnes(feed.rock) * rock
  if floating <= @froth_limit { return Shares { mineral, rock } }

  // A full froth drops mineral and rock alike.
  carried = @froth_limit / floating
  Shares { mineral: mineral * carried, rock: rock * carried, is_froth_full: true }
}

pub fn Bank.split(self, feed: Stream) -> Split {
  claim result.froth.mineral + result.tail.mineral == feed.mineral
  claim result.froth.rock + result.tail.rock == feed.rock

  shares = @shares(feed)
  feed.split(shares.mineral, shares.rock)
}

pub fn Bank.is_froth_full(self, feed: Stream) -> Bool { @shares(feed).is_froth_full }

// The share of the bank's floated mineral that each tank lifts, when they stand in this order. The
// order makes no difference to the bank's total, but a tank near the head gets the richer pulp.
pub fn Bank.contributions(self, feed: Stream, in_order: [Volume]) -> List<F64> {
  rate = if feed.solids() == 0 { 0.0 } else { @conditions.mineral_rate * @minutes_per_volume(feed) }
  whole = share_lifted(in_order, rate)
  if whole == 0.0 { return List.filled(in_order.size, 0.0) }
  List.filled_by(
    in_order.size,
    i => (share_lifted(in_order[..i + 1], rate) - share_lifted(in_order[..i], rate)) / whole,
  )
}
