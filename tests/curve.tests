import additive { Point, Term, fit }
import math { tau }
import random
import ./demand { days, demand_model, history }
import ./helpers { points_of, xy_rows }

test "the curves follow the true effects" {
  effects = demand_model(1).effects
  hourly = points_of(effects[1].curve())
  for point in hourly {
    expect (point.amount - hourly[0].amount).is_near(10.0 * (tau * point.x / 24.0).sin(), 0.6)
  }

  expect points_of(effects[0].curve()).min_by(point => point.amount) is some(low)
    and low.x.is_near(18.0, 1.5)
}

test "an absent effect is flat" {
  effects = demand_model(1).effects
  expect points_of(effects[4].curve()).map(point => point.amount) == [0.0, 0.0]
  expect effects[5].curve() is :levels(levels) and levels.map(level => level.amount) == [0.0; 4]
  expect points_of(effects[6].curve())
    == [0.0, 29.5].map(x => Point { x, amount: 0.0, support: :observed })
}

test "the levels are what predictions use" {
  model = demand_model(1)
  :levels(levels) = model.effects[2].curve() else panic("days are categories")
  expect levels.map(level => level.category) == days
  expect levels.map(level => level.amount)
    == model.predict(history(1))[..7].map(prediction => prediction.contributions[2].amount)
}

test "the points cover the range, and are what predictions use" {
  xs = List.filled_by(80, i => (F64(i) / 10.0).exp())
  model = fit(xy_rows(xs, xs.map(x => x.ln())), "y", [each(Term.smooth("x"), Term.straight("x"))])
  points = points_of(model.effects[0].curve())
  grid = points.map(point => point.x)
  expect grid.is_sorted() and grid.first() == xs.first() and grid.last() == xs.last()
  expect model.predict(xy_rows(grid, grid)).map(prediction => prediction.contributions[0].amount)
    == points.map(point => point.amount)
}

test "a cyclic curve joins smoothly, even if the data jumps or stops at the wrap" (seed: u32) {
  var rng = random.new(seed)
  period = 0.1 + 400.0 * rng.float()
  covered = if rng.chance(0.5) { 1.0 } else { 0.4 }
  xs = List.filled_by(60, _ => covered * period * rng.float())
  sawtooth = xs.map(x => x / period + rng.normal() / 100.0)
  model = fit(xy_rows(xs, sawtooth), "y", [Term.cyclic("x", period, rng.between(3, 12))])
  points = points_of(model.effects[0].curve())
  expect model.effects[0].shape == :curved
  expect points[0].x == 0.0 and points.last() == Point { ..points[0], x: period }

  step = 1e-7
  near = [-step * period, 0.0, step * period]
  [before, at, after] = model.predict(xy_rows(near, near)) else panic("there are three rows")
  expect ((at.value - before.value) / step).is_near((after.value - at.value) / step, 1e-3)
}

// The outcome stays between 0 and 1.1, but rises steeply within each cluster. A smooth term keeps
// its knots out of the clusters. A cycle's are evenly spaced, so only the least stiffness holds it
// back.
test "a curve's swing between tight clusters of rows is limited" {
  var rng = random.new(each(0..10))
  spread = 10.0.powi(-each(1..6))
  levels = List.filled_by(6, _ => rng.float())
  xs = List.filled_by(60, row => F64(row % 6) + spread * rng.float())
  ys = List.filled_by(60, row => levels[row % 6] + 0.1 * (xs[row] - F64(row % 6)) / spread)
  (term, limit) = each((Term.smooth("x"), 0.8), (Term.cyclic("x", 8.0), 6.0))
  expect points_of(fit(xy_rows(xs, ys), "y", [term]).effects[0].curve())
    .all(point => point.amount.abs() < limit)
}
