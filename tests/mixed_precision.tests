// Finer measurements in one part of a range mustn't cost the curve in a part that's full of rows.
import additive { Model, Term, fit }
import math
import random
import ./helpers { xy_rows }

fn fit_curve(xs: [F64], outcome: fn(F64) -> F64) -> Model {
  fit(xy_rows(xs, xs.map(x => outcome(x))), "y", [Term.smooth("x")])
}

fn temperatures() -> List<F64> {
  List.filled_by(23_000, i => F64(i % 46 - 10)) + List.filled_by(1000, j => 20.0 + F64(j) / 100.0)
}

test "hundredths between 20 and 30 degrees don't flatten a peak at freezing" {
  model = fit_curve(temperatures(), x => 50.0 * (-(x / 3.0).powi(2)).exp())
  expect model.explained > 0.99
  for (x, expected) in [(0.0, 50.0), (-5.0, 3.1), (-10.0, 0.0)] {
    expect model.predict(xy_rows([x], [0.0]))[0].value.is_near(expected, 2.5)
  }
}

test "nor do they lose a wave over the whole range" {
  expect fit_curve(temperatures(), x => 10.0 * (x / 2.0).sin()).explained > 0.99
}

fn expect_predictions(model: Model, expected: [(F64, F64)]) {
  for (x, value) in expected {
    expect model.predict(xy_rows([x], [0.0]))[0].value.is_near(value, 0.1)
  }
}

test "one finer row beside a whole degree doesn't make that degree look finely measured" {
  xs = temperatures() + List.filled_by(30, k => F64(k) - 9.99)
  model = fit_curve(xs, x => 10.0 * (x / 2.0).sin())
  expect model.explained > 0.999
  expect_predictions(model, [(-5.0, -5.98), (3.0, 9.97)])
}

test "two values that have most of the rows leave segments for the others" {
  xs = [0.0, 50.0].repeat(3000).sorted() + List.filled_by(1000, j => 100.0 + F64(j) / 100.0)
  model = fit_curve(xs, x => 10.0 * (3.0 * x).sin())
  expect model.explained > 0.99
  expect_predictions(model, [(0.0, 0.0), (50.0, -7.15), (105.0, 7.45)])
}

test "a long tail is fitted" {
  expect fit_curve(List.filled_by(1000, i => (F64(i) / 100.0).exp()), x => x.ln()).explained > 0.995
}

test "an input that's mostly one value is fitted" {
  xs = List.filled_by(10_000, i => if i % 10 == 0 { F64(i) / 1000.0 } else { 0.0 })
  expect fit_curve(xs, x => 10.0 * (2.0 * x).sin()).explained > 0.995
}

// The share of the outcome's variance that the model misses in these rows.
fn missed_in(model: Model, xs: [F64], outcome: fn(F64) -> F64) -> F64 {
  ys = xs.map(x => outcome(x))
  predictions = model.predict(xy_rows(xs, ys))
  mean = math.sum(ys) / F64(ys.size)
  math.sum_of_pairs(ys, predictions, (y, prediction) => (y - prediction.value).powi(2))
    / ys.sum(y => (y - mean).powi(2))
}

// The finer rows lie in a stretch of any width, may thin out on both sides of it, and may have a
// second precision among them.
test "wherever some rows are finer, the curve is about as good as if they were rounded" (
  seed: u32,
) {
  var rng = random.new(seed)
  values = 4 + rng.below(60)
  top = F64(values - 1)
  whole = List.filled_by(3000, _ => F64(rng.below(values)))
  (middle, spread) = (top * rng.float(), top * rng.float() / 4.0)
  (has_tails, digits) = (rng.chance(0.5), [1 + rng.below(6), 1 + rng.below(6)])
  finer = List
    .filled_by(1 + rng.below(600), row => {
      x = middle + spread * if has_tails { rng.normal() } else { rng.float() }
      scale = 10.0.powi(digits[row % 2])
      (x * scale).round() / scale
    })
    .filter(x => 0.0 <= x <= top)

  (frequency, phase) = (min(20.0 / top, 1.0), 6.0 * rng.float())
  missed = [finer, finer.map(x => x.round())].map(added => {
    model = fit_curve(whole + added, x => (frequency * x + phase).sin())
    missed_in(model, whole, x => (frequency * x + phase).sin())
  })

  expect missed[0] < missed[1] + 0.005
}
