// A range of cents along one side of a chart.
import ../rules/money { divide_rounded }

pub data Axis { low: Int, high: Int } where low < high

// Returns an axis with room for zero and all the values, and a margin at each end.
pub fn around(values: [Int], least_span: Int) -> Axis {
  (low, high) = (min(values.min() else 0, 0), max(values.max() else 0, 0))
  margin = max(max((high - low) / 6, (least_span - (high - low)) / 2), 1)
  Axis { low: low - margin, high: high + margin }
}

pub fn Axis.span(self) -> Int { @high - @low }
pub fn Axis.has(self, value: Int) -> Bool { @low <= value <= @high }

pub fn Axis.including(self, value: Int) -> Axis {
  Axis { low: min(@low, value), high: max(@high, value) }
}

// How far along the axis a value is, from 0 to 100.
pub fn Axis.percent(self, value: Int) -> F64 {
  (F64(value - @low) / F64(@span()) * 10_000.0).round() / 100.0
}

pub fn Axis.value_at(self, fraction: F64) -> Int {
  @low + ((fraction * F64(@span())).round().to_int() else 0)
}

// Returns the smallest round amount, such as $2 or $50, that cuts the axis into at most this many
// parts.
pub fn Axis.step(self, parts: Int) -> Int {
  var power = 1
  loop {
    for factor in [1, 2, 5] {
      if factor * power >= @span().ceil_div(parts) { return factor * power }
    }

    power *= 10
  }
}

// The step that a dragged corner moves by.
pub fn Axis.fine_step(self) -> Int { @step(100) }

pub fn Axis.rounded(self, value: Int) -> Int { divide_rounded(value, @fine_step()) * @fine_step() }

pub fn Axis.ticks(self, parts: Int) -> List<Int> {
  step = @step(parts)
  first = @low.ceil_div(step)
  List.filled_by(@high.floor_div(step) - first + 1, at => (first + at) * step)
}
