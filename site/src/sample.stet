// The plant that the page opens with. Its figures are made up, but are of a usual size.
import ./ore { Conditions, Ore }
import ./plant { Plant, Tank }

// The mineral is chalcopyrite. The scavenger is pulled hard, so it lifts more of everything.
pub const sample_ore = Ore {
  feed_rate: 600.0,
  feed_grade: 0.9,
  mineral_grade: 34.6,
  rougher: Conditions { mineral_rate: 0.18, rock_rate: 0.003, solids: 35.0 },
  scavenger: Conditions { mineral_rate: 0.26, rock_rate: 0.012, solids: 33.0 },
  cleaner: Conditions { mineral_rate: 0.16, rock_rate: 0.012, solids: 20.0 },
  froth_load: 1.4,
}

pub table Example | label: Str {
  usual           | "Usual ore"
  rich            | "Rich"
  weathered       | "Weathered"
  talc            | "Full of talc"
}

// Weathering slows the mineral, and talc is a rock that floats by itself.
pub fn Example.ore(self) -> Ore {
  match self {
    :usual => sample_ore
    :rich => Ore { ..sample_ore, feed_grade: 1.5 }
    :weathered => with_rates_scaled(mineral: 0.6, rock: 1.0)
    :talc => with_rates_scaled(mineral: 1.0, rock: 2.0)
  }
}

fn with_rates_scaled(mineral: F64, rock: F64) -> Ore {
  Ore {
    ..sample_ore,
    rougher: scaled(sample_ore.rougher, mineral, rock),
    scavenger: scaled(sample_ore.scavenger, mineral, rock),
    cleaner: scaled(sample_ore.cleaner, mineral, rock),
  }
}

fn scaled(pulp: Conditions, mineral: F64, rock: F64) -> Conditions {
  Conditions {
    ..pulp,
    mineral_rate: (pulp.mineral_rate * mineral).round_to(4),
    rock_rate: (pulp.rock_rate * rock).round_to(4),
  }
}

// One of the large roughers is out, so that there's something to decide.
pub const sample_plant: Plant = build_plant() catch _ { panic("the sample's names differ") }

fn build_plant() -> Plant {
  var plant = Plant()
  plant.add(Tank { name: "Tank 1", volume: 130, duty: :rougher })
  plant.add(Tank { name: "Tank 2", volume: 130, duty: :rougher })
  plant.add(Tank { name: "Tank 3", volume: 130, duty: :out })
  plant.add(Tank { name: "Tank 4", volume: 70, duty: :scavenger })
  plant.add(Tank { name: "Tank 5", volume: 70, duty: :scavenger })
  plant.add(Tank { name: "Tank 6", volume: 50, duty: :scavenger })
  plant.add(Tank { name: "Tank 7", volume: 30, duty: :cleaner })
  plant.add(Tank { name: "Tank 8", volume: 20, duty: :cleaner })
  plant.add(Tank { name: "Tank 9", volume: 20, duty: :cleaner })
  plant
}
