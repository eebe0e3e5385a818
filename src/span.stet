// The range of a column. Fitting works on positions within it, so a column's unit doesn't matter.

pub data Span { low: F64, high: F64 }

// Returns none if the width is too large for an F64.
pub fn Span.around(values: [F64]) -> Span? {
  require not values.is_empty()

  claim if result is some(span) { span.is_range_of(values) }

  var low = values[0], high = values[0]
  for at, value in values {
    invariant low.is_nan() or values.has(low)
    invariant high.is_nan() or values.has(high)
    invariant low.is_nan() or every earlier in values[..at] { low <= earlier }
    invariant high.is_nan() or every earlier in values[..at] { earlier <= high }

    low = min(low, value)
    high = max(high, value)
  }

  if (high - low).is_finite() { Span { low, high } } else { none }
}

pub fn Span.width(self) -> F64 { @high - @low }

// Maps low to 0 and high to 1. If they're the same, every position is 0.
pub fn Span.position(self, value: F64) -> F64 {
  if @low == @high { 0.0 } else { (value - @low) / @width() }
}

// The reverse of `position`, which is exact at both ends.
pub fn Span.value_at(self, position: F64) -> F64 {
  if position == 1.0 { @high } else { @low + position * @width() }
}

pub spec fn Span.is_range_of(self, values: [F64]) -> Bool {
  values.has(@low) and values.has(@high) and every value in values { @low <= value <= @high }
}
