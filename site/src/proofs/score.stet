// Why a figure that's worked out in floats still rounds to the tenth that it should.
part of score

proof fn rounds_alike(shown: Percent, worked_out: F64, figure: F64) {
  require 0.0 <= worked_out <= 101.0, 0.0 <= shown <= 101.0
  require (F64(shown.units) / 10.0 - worked_out).abs() <= 0.050_000_1
  require (worked_out - figure).abs() <= 1e-9
  claim is_nearest_tenth(shown, figure)
}

proof fn rounds_below(shown: Percent, worked_out: F64, figure: F64) {
  require 0.0 <= worked_out <= 101.0, 0.0 <= shown <= 101.0, 20.0 <= figure <= 100.0
  require (F64(shown.units) / 10.0 - worked_out).abs() <= 0.050_000_1
  require worked_out <= figure + 1e-9
  claim is_at_most(shown, figure)
}
