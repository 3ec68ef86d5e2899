// The plant that the page opens with. Its figures are made up, but are of a usual size.
import ./ore { Conditions, Ore }

// The mineral is chalcopyrite. The scavenger is pulled hard, so it lifts more of everything.
pub const sample_ore = Ore {
  feed_rate: 600.0,
  feed_grade: 0.9,
  mineral_grade: 34.6,
  rougher: Conditions { mineral_rate: 0.18, rock_rate: 0.003, solids: 35.0 },
  scavenger: Conditions { mineral_rate: 0.26, rock_rate: 0.012, solids: 33.0 },
  cleaner: Conditions { mineral_rate: 0.16, rock_rate: 0.012, solids: 20.0 },
  froth_load: 1.4,
}
