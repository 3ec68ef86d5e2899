// One axis of a chart: which figures it spans, and where they fall in the drawing.
pub data Axis { low: F64, high: F64, step: F64, from: F64, to: F64 }

// An axis that holds these figures and has round ends, with about `steps` steps between them. It's
// drawn with its low end at `from`, and its high end at `to`.
pub fn Axis.around(least: F64, most: F64, steps: Int, from: F64, to: F64) -> Axis {
  step = round_step(max(most - least, 1e-6) / F64(steps))
  low = (least / step).floor() * step
  Axis { low, high: max((most / step).ceil() * step, low + step), step, from, to }
}

// The least of 1, 2, 5, 10, 20 and so on that's at least this large.
fn round_step(size: F64) -> F64 {
  decade = F64(10).pow(size.log10().floor())
  decade * ([1.0, 2.0, 5.0].first_where(factor => factor * decade >= size) else 10.0)
}

pub fn Axis.has(self, figure: F64) -> Bool { @low <= figure <= @high }

pub fn Axis.place(self, figure: F64) -> F64 {
  (@from + (figure - @low) / (@high - @low) * (@to - @from)).round_to(1)
}

// The figure at a place in the drawing, or at the nearer end if that's off the axis.
pub fn Axis.figure_at(self, place: F64) -> F64 {
  @low + ((place - @from) / (@to - @from)).clamp(0.0, 1.0) * (@high - @low)
}

pub fn Axis.ticks(self) -> List<F64> {
  count = ((@high - @low) / @step).round().to_int_clamped(0, 100)
  List.filled_by(count + 1, i => (@low + F64(i) * @step).round_to(9))
}

test "an axis has round ends, and may run up the page" {
  axis = Axis.around(64.5, 94.4, 4, 200.0, 0.0)
  expect axis.ticks() == [60.0, 70.0, 80.0, 90.0, 100.0]
  expect axis.place(90.0) == 50.0
    and axis.figure_at(150.0) == 70.0
    and axis.figure_at(-9.0) == 100.0
}

test "an axis round a single figure still has a length" {
  axis = Axis.around(0.0, 0.0, 4, 0.0, 100.0)
  expect axis.high > axis.low and axis.place(0.0) == 0.0
}
