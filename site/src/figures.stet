// How numbers are rounded and written on the page.
import ./circuit { tolerance_parts }

// Stands in for a figure that there isn't.
pub const blank = "–"

pub const tolerance = "{(100.0 / F64(tolerance_parts)).to_fixed(2)}%"

// A purity, a recovery or a day's loss as it's shown. Compare and subtract these, and not the
// floats that they came from, so that what the page says agrees with the figures beside it.
pub type Tenths = Decimal(1)

pub fn tenths(figure: F64) -> Tenths {
  // No plant is fed as much as 100,000 tonnes of copper a day.
  claim if 0.0 <= figure <= 100_000.0 { (F64(result.units) / 10.0 - figure).abs() <= 0.050_000_1 }
  claim if 0.0 <= figure <= 101.0 { 0.0 <= result <= 101.0 }
  claim if 0.0 <= figure <= 100.04 { result <= 100.0 }

  Tenths.units((figure * 10.0).round().to_int_clamped())
}

// For working out where something is drawn.
pub fn exact(shown: Tenths) -> F64 { F64(shown.units) / 10.0 }

// A flow, with more decimal places the smaller it is.
pub fn amount(value: F64) -> Text {
  size = value.abs()
  if size >= 999.95 { return value.to_fixed(0) }
  if size >= 9.995 { return value.to_fixed(1) }
  value.to_fixed(if size >= 0.9995 or size == 0.0 { 2 } else { 3 })
}

// Names a suggestion. There's at most one for each number of tanks that could be moved.
pub fn letter(index: Size) -> Text { "{Char('A' + u8(index))}" }

// A difference, with its sign.
pub fn change(difference: Tenths) -> Text {
  sign = if difference == 0.0 { "±" } else if difference > 0.0 { "+" } else { "−" }
  "{sign}{difference.abs()}"
}

expect [0.0, 0.0314, 5.4, 9.999, 584.39].map(amount) == ["0.00", "0.031", "5.40", "10.0", "584.4"]
expect amount(12_345.6) == "12346"
expect [1.26, -0.3, -0.04].map(tenths).map(change) == ["+1.3", "−0.3", "±0.0"]

test tenths {
  26.94  => 26.9
  26.96  => 27.0
  100.01 => 100.0
}
