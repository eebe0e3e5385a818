// Two curves may explain a lot together, though neither explains anything alone.
import additive { Column, Dataset, Model, Term, fit }
import math { tau }
import random

fn daily(hour: F64) -> F64 { 100.0 * (tau * hour / 24.0).sin() }

fn hours(planned: [F64], actual: [F64], noise: [F64]) -> Dataset {
  y = List.filled_by(planned.size, i => daily(actual[i]) - daily(planned[i]) + noise[i])
  Dataset([
    Column.numbers("planned", planned),
    Column.numbers("actual", actual),
    Column.numbers("y", y),
  ])
}

fn fit_cycles(rows: Dataset, is_reversed: Bool) -> Model {
  terms = [Term.cyclic("planned", 24.0), Term.cyclic("actual", 24.0)]
  fit(rows, "y", if is_reversed { terms.reversed() } else { terms })
}

test "a cycle at the actual hour, less that cycle at the planned hour, is found" {
  planned = List.filled_by(480, i => F64(i % 96) / 4.0)
  actual = List.filled_by(480, i => planned[i] + 0.5 * F64(i % 5 - 2))
  model = fit_cycles(hours(planned, actual, [0.0; 480]), each(false, true))
  expect model.effects.all(effect => effect.shape == :curved) and model.explained > 0.999
  expect model.warnings.map(warning => "{warning.imitator} imitates {warning.input}").sorted()
    == ["actual imitates planned", "planned imitates actual"]
  expect model.predict(hours([0.0], [1.0], [0.0]))[0].value.is_near(25.9, 0.1)
}

test "it's found in drawn rows with noise too" {
  var rng = random.new(each(0..20))
  planned = List.filled_by(500, _ => 24.0 * rng.float())
  actual = planned.map(hour => hour + 2.0 * rng.float() - 1.0)
  rows = hours(planned, actual, planned.map(_ => rng.normal()))
  expect fit_cycles(rows, each(false, true)).explained > 0.95
}
