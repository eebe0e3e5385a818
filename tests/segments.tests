// A curve has the segments that its term asks for, and is plotted in the steps that are asked for.
import additive { Effect, Term, fit }
import math { tau }
import ./helpers { points_of, xy_rows }

// 1,201 even values from 0 to 12, so that every knot of up to 48 segments falls on one.
fn even_xs() -> List<F64> { List.filled_by(1201, i => F64(i) / 100.0) }

fn plotted_xs(effect: Effect, steps: Int) -> List<F64> {
  points_of(effect.curve(steps)).map(point => point.x)
}

fn fit_waves(term: Term, waves: Int) -> additive.Model {
  xs = even_xs()
  fit(xy_rows(xs, xs.map(x => (F64(waves) * tau * x / 12.0).sin())), "y", [term])
}

fn expect_even(xs: [F64], intervals: Int) {
  expect xs.size == intervals + 1
  for i, x in xs { expect x.is_near(12.0 * F64(i) / F64(intervals), 1e-12) }
}

test "a curve is plotted in equal steps within each of its segments" {
  segments = each(3, 8, 48)
  term = each(Term.smooth("x", segments), Term.cyclic("x", 12.0, segments))
  effect = fit_waves(term, 1).effects[0]
  for steps in [1, 2, 5, 100] { expect_even(plotted_xs(effect, steps), segments * steps) }
}

test "by default there are 24 segments, of 8 steps each" {
  effect = fit_waves(each(Term.smooth("x"), Term.cyclic("x", 12.0)), 1).effects[0]
  expect_even(plotted_xs(effect, 1), 24)
  expect effect.curve() == effect.curve(steps: 8)
}

test "one segment is enough for a smooth term to curve" {
  expect_even(plotted_xs(fit_waves(Term.smooth("x", 1), 1).effects[0], 4), 4)
}

test "more segments find detail that the default can't" {
  (default, finer) = each(
    (Term.smooth("x"), Term.smooth("x", 48)),
    (Term.cyclic("x", 12.0), Term.cyclic("x", 12.0, 48)),
  )
  expect fit_waves(default, 15).explained < 0.2
  expect fit_waves(finer, 15).explained > 0.99
}

test "more segments find a wave inside two clusters that are 100 widths apart" {
  xs = List.filled_by(400, row => F64(100 * (row % 2)) + F64(row / 2) / 200.0)
  rows = xy_rows(xs, xs.map(x => (2.0 * tau * x).cos()))
  expect fit(rows, "y", [Term.smooth("x")]).explained == 0.0
  expect fit(rows, "y", [Term.smooth("x", 200)]).explained > 0.9
}

test "segments hold equal shares of the distinct values, even if most rows have one of them" {
  xs = List.filled_by(41, i => F64(i * i)) + List.filled(60, 0.0)
  effect = fit(xy_rows(xs, xs.map(x => x.sqrt())), "y", [Term.smooth("x", 4)]).effects[0]
  expect plotted_xs(effect, 2).map(x => x.round())
    == [0.0, 50.0, 100.0, 250.0, 400.0, 650.0, 900.0, 1250.0, 1600.0]
}

test "a line is plotted by its two ends, whatever the steps" {
  xs = even_xs()
  expect plotted_xs(fit(xy_rows(xs, xs), "y", [Term.smooth("x")]).effects[0], 5) == [0.0, 12.0]
}

test "a segment for each day of the year is accepted" {
  set_time_limit(120s)
  days = List.filled_by(730, i => F64(i))
  term = each(Term.cyclic("x", 365.0, 365), Term.smooth("x", 365))
  model = fit(xy_rows(days, days.map(day => (tau * day / 365.0).sin())), "y", [term])
  expect model.effects[0].shape == :curved and model.explained > 0.999
  expect plotted_xs(model.effects[0], 1).size == 366
}

test "a segment for each second of the day is refused, and doesn't end the program" {
  seconds = List.filled_by(86_400, i => F64(i))
  term = each(Term.cyclic("x", 86_400.0, Int.max_value()), Term.smooth("x", 86_400))
  expect fit(xy_rows(seconds, seconds), "y", [term]) fails :too_many_segments("x", 2000)
}

test "the limit is on the segments that a curve would get" {
  xs = List.filled_by(2002, i => F64(i))
  term = each(Term.cyclic("x", 12.0, 2001), Term.smooth("x", 2001))
  expect fit(xy_rows(xs, xs), "y", [term]) fails :too_many_segments("x", 2000)

  few = xs.map(x => x % 5.0)
  model = fit(xy_rows(few, few.map(x => x * x)), "y", [Term.smooth("x", Int.max_value())])
  expect plotted_xs(model.effects[0], 1) == [0.0, 1.0, 2.0, 3.0, 4.0]
}
