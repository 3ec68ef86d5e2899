import ./arrangement { Arrangement }
import ./circuit { balance }
import ./sample { sample_ore }

// The Python reference gives 25.668% and 94.169%.
test "a score is the balance's purity and recovery, to the nearest tenth" {
  tanks = Arrangement { rougher: [130, 130, 130], scavenger: [50, 70, 70], cleaner: [20, 20, 30] }
  expect Score.of(balance(sample_ore, tanks)) == Score { purity: 25.7, recovery: 94.2 }
  expect Score.of(balance(sample_ore, Arrangement { ..tanks, cleaner: [20] })) is none
  expect Score.of(balance(sample_ore, Arrangement { ..tanks, rougher: [] })) is none
}
