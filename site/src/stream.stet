// Streams of mineral and rock. They're counted in whole milligrams an hour, so that adding them up
// and splitting them loses nothing to rounding.

const milligrams_per_tonne = 1e9

pub type Flow = Int where it >= 0

pub data Stream { mineral: Flow = 0, rock: Flow = 0 }

pub fn Stream.plus(self, other: Stream) -> Stream {
  Stream { mineral: @mineral + other.mineral, rock: @rock + other.rock }
}

pub fn Stream.solids(self) -> Flow { @mineral + @rock }

pub fn tonnes(flow: Int) -> F64 { F64(flow) / milligrams_per_tonne }

pub fn flow_of(tonnes_an_hour: F64) -> Flow {
  (tonnes_an_hour * milligrams_per_tonne).round().to_int_clamped(low: 0)
}

// What a bank makes of its feed: the froth that it lifts, and the tail that's left.
pub data Split { froth: Stream, tail: Stream }

// Lifts a share of the mineral and a share of the rock, each from 0 to 1.
pub fn Stream.split(self, mineral_share: F64, rock_share: F64) -> Split {
  claim result.froth.mineral + result.tail.mineral == @mineral
  claim result.froth.rock + result.tail.rock == @rock

  mineral = (F64(@mineral) * mineral_share).to_int_clamped(0, @mineral)
  rock = (F64(@rock) * rock_share).to_int_clamped(0, @rock)
  Split {
    froth: Stream { mineral, rock },
    tail: Stream { mineral: @mineral - mineral, rock: @rock - rock },
  }
}
