// Rows whose outcome is a daily cycle at the actual hour, less that cycle at the planned hour.
import additive { Column, Dataset }
import math { tau }

pub fn daily(hour: F64) -> F64 { 100.0 * (tau * hour / 24.0).sin() }

pub fn hours(planned: [F64], actual: [F64], noise: [F64]) -> Dataset {
  y = List.filled_by(planned.size, i => daily(actual[i]) - daily(planned[i]) + noise[i])
  Dataset([
    Column.numbers("planned", planned),
    Column.numbers("actual", actual),
    Column.numbers("y", y),
  ])
}

// Every quarter of an hour is planned five times, and is met up to an hour early or late.
pub fn quarter_hours() -> Dataset {
  planned = List.filled_by(480, i => F64(i % 96) / 4.0)
  actual = List.filled_by(480, i => planned[i] + 0.5 * F64(i % 5 - 2))
  hours(planned, actual, [0.0; 480])
}
