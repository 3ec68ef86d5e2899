// The circuit's streams by name, in the order that the pulp meets them.
import ./circuit { Balance }
import ./stream { Stream }

pub table Pipe    | label: Str        | goes_to: Str {
  feed            | "Feed"            | "Rougher"
  rougher_froth   | "Rougher froth"   | "Cleaner"
  rougher_tail    | "Rougher tail"    | "Scavenger"
  scavenger_froth | "Scavenger froth" | "Back to rougher"
  cleaner_tail    | "Cleaner tail"    | "Back to rougher"
  concentrate     | "Concentrate"     | "Smelter"
  tailings        | "Tailings"        | "Dam"
}

pub fn Pipe.is_returning(self) -> Bool { self is :scavenger_froth | :cleaner_tail }

pub fn Pipe.stream(self, outcome: Balance) -> Stream {
  match self {
    :feed => outcome.feed
    :rougher_froth => outcome.last.rougher.froth
    :rougher_tail => outcome.last.rougher.tail
    :scavenger_froth => outcome.last.scavenger.froth
    :cleaner_tail => outcome.last.cleaner.tail
    :concentrate => outcome.last.concentrate()
    :tailings => outcome.last.tailings()
  }
}
