// How numbers are written on the page.
import ./circuit { tolerance_parts }

// Stands in for a figure that there isn't.
pub const blank = "–"

pub const tolerance = "{(100.0 / F64(tolerance_parts)).to_fixed(2)}%"

// A flow, with more decimal places the smaller it is.
pub fn amount(value: F64) -> Text {
  size = value.abs()
  if size >= 999.95 { return value.to_fixed(0) }
  if size >= 9.995 { return value.to_fixed(1) }
  value.to_fixed(if size >= 0.9995 or size == 0.0 { 2 } else { 3 })
}

// A figure as it's shown, so that a difference that's shown is that of the figures beside it.
pub fn tenths(value: F64) -> F64 { (value * 10.0).round() / 10.0 }

// Names a suggestion. There's at most one for each number of tanks that could be moved.
pub fn letter(index: Size) -> Text { "{Char('A' + u8(index))}" }

// A difference, with its sign.
pub fn change(difference: F64) -> Text {
  size = difference.abs().to_fixed(1)
  sign = if size == "0.0" { "±" } else if difference > 0.0 { "+" } else { "−" }
  "{sign}{size}"
}

expect [0.0, 0.0314, 5.4, 9.999, 584.39].map(amount) == ["0.00", "0.031", "5.40", "10.0", "584.4"]
expect amount(12_345.6) == "12346"
expect [1.26, -0.3, -0.04].map(change) == ["+1.3", "−0.3", "±0.0"]
