// The most that the pumps can send back. A limit judges a balance, and never changes one.
import ./circuit { Balance }
import ./pipe { Pipe }
import ./score { Score }
import ./stream { Stream }

// Solids, in tonnes an hour.
pub type Load = Decimal(1)

pub type Limit = Load where 0.1 <= it <= 100_000.0, "Enter from 0.1 to 100,000, or leave it blank."

pub data Limits { scavenger_froth: Limit? = none, cleaner_tail: Limit? = none }

pub data Overload { pipe: Pipe, load: Load, limit: Limit }

const milligrams_per_tenth = 100_000_000

fn load_of(stream: Stream) -> Load {
  Load.units((stream.solids() + milligrams_per_tenth / 2) / milligrams_per_tenth)
}

// Solids that are 0.05 t/h or more over a limit are nearer to the next tenth than to it.
pub spec fn exceeds(stream: Stream, limit: Limit?) -> Bool {
  limit is some(most) and stream.mineral + stream.rock >= most.units * 100_000_000 + 50_000_000
}

pub spec fn is_overloaded(outcome: Balance, limits: Limits) -> Bool {
  outcome.is_settled
    and (exceeds(outcome.last.scavenger.froth, limits.scavenger_froth)
      or exceeds(outcome.last.cleaner.tail, limits.cleaner_tail))
}

// The streams that are over their limits. A balance that hasn't settled has none.
pub fn Limits.overloads(self, outcome: Balance) -> List<Overload> {
  claim result.is_empty() != is_overloaded(outcome, self)

  // Each is named just when it's over its own limit.
  claim result.any(it => it.pipe == :scavenger_froth and @scavenger_froth == it.limit)
    == (outcome.is_settled and exceeds(outcome.last.scavenger.froth, @scavenger_froth))
  claim result.any(it => it.pipe == :cleaner_tail and @cleaner_tail == it.limit)
    == (outcome.is_settled and exceeds(outcome.last.cleaner.tail, @cleaner_tail))

  // Nobody is warned of a load that isn't the stream's, or that reads as within the limit.
  claim every it in result {
    stream = it.pipe.stream(outcome)
    (it.load.units * 100_000_000 - stream.mineral - stream.rock).abs() <= 50_000_000
      and it.load > it.limit
  }

  claim never panics

  var found = List<Overload>()
  if not outcome.is_settled { return found }
  if overload(:scavenger_froth, @scavenger_froth, outcome) is some(it) { found.push(it) }
  if overload(:cleaner_tail, @cleaner_tail, outcome) is some(it) { found.push(it) }
  found
}

fn overload(pipe: Pipe, most: Limit?, outcome: Balance) -> Overload? {
  (limit, load) = (try most, load_of(pipe.stream(outcome)))
  if load > limit { Overload { pipe, load, limit } } else { none }
}

// The score of a balance that can run: it settles, makes a concentrate and isn't overloaded.
pub fn running_score(outcome: Balance, limits: Limits) -> Score? {
  claim result == if is_overloaded(outcome, limits) { none } else { Score.of(outcome) }
  claim never panics

  if limits.overloads(outcome).is_empty() { Score.of(outcome) } else { none }
}
