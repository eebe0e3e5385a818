// A curve's value is marked where it comes from a wide gap between the fitted rows.
import additive { Column, Dataset, Model, Support, Term, fit }
import ./demand { shop_hours, shop_model, shop_sales }
import ./helpers { points_of, xy_rows }

fn supports(model: Model, xs: [F64]) -> List<Support> {
  predictions = model.predict(xy_rows(xs, xs))
  expect predictions == model.predict_allowing_unseen(xy_rows(xs, xs))
  predictions.map(prediction => prediction.contributions[0].support)
}

test "a shop's night isn't passed off as observed" {
  model = shop_model()
  expect model.predict(xy_rows([1.0], [0.0]))[0].value.is_near(-140.9, 0.05)
  expect supports(model, [1.0, 8.5, 17.5, 24.0, -1.0]) == [Support.in_gap; 5]
  expect supports(model, [9.0, 12.5, 17.0, 33.0, 41.0]) == [Support.observed; 5]
}

test "a shop's plot is observed from opening to closing, and in a gap elsewhere" {
  points = points_of(shop_model().effects[0].curve())
  expect points.size == 193
    and points[72].x.is_near(9.0, 1e-12)
    and points[136].x.is_near(17.0, 1e-12)
  for i, point in points {
    expect point.support == if 72 <= i <= 136 { :observed } else { :in_gap }
  }
}

test "hours that differ by rounding from day to day count as the same" {
  times = List.filled_by(900, row => F64(row / 9) + F64(9 + row % 9) / 24.0)
  model = fit(xy_rows(times, shop_sales()), "y", [Term.cyclic("x", 1.0)])
  expect supports(model, [9.0, 17.0, 1.0].map(hour => 2000.0 + hour / 24.0))
    == [:observed, :observed, :in_gap]
}

fn weekly_model(outcomes: [F64]) -> Model {
  days = List.filled_by(20 * outcomes.size, row => F64(row % outcomes.size))
  fit(xy_rows(days, outcomes.repeat(20)), "y", [Term.cyclic("x", 7.0)])
}

test "a missing weekday is a gap, but the stretch between two weekdays isn't" {
  outcomes: List<F64> = [10.0, 14.0, 15.0, 13.0, 18.0, 25.0]
  expect supports(weekly_model(outcomes), [6.0, 2.5]) == [:in_gap, :observed]
  expect supports(weekly_model(outcomes + [8.0]), [2.5, 6.0, 6.5]) == [Support.observed; 3]
}

// The whole numbers from 0 to 100, without those that are nearer to 50 than this.
fn around_50(distance: F64) -> List<F64> {
  List.filled_by(101, i => F64(i)).filter(x => (x - 50.0).abs() >= distance)
}

fn parabola_model(xs: [F64]) -> Model {
  fit(xy_rows(xs, xs.map(x => (x - 50.0).powi(2))), "y", [Term.smooth("x")])
}

test "a smooth curve has a gap where over a tenth of its range has no rows" {
  expect supports(parabola_model(around_50(10.0)), [40.5, 50.0, 40.0, 60.0, 101.0])
    == [:in_gap, :in_gap, :observed, :observed, :extrapolated]
  expect supports(parabola_model(around_50(each(4.0, 5.0))), [50.0]) == [:observed]
  expect supports(parabola_model(around_50(10.0) + [45.0, 55.000001]), [50.0]) == [:in_gap]
}

test "a hole of just over a tenth is found wherever it is among dense rows" {
  (start, term) = (each(0..180), each(Term.smooth("x", 4), Term.cyclic("x", 200.0, 4)))
  (low, high) = (F64(start), F64(start) + 20.01)
  xs = List.filled_by(201, i => F64(i)).filter(x => not (low < x < high)) + [high]
  model = fit(xy_rows(xs, xs.map(x => (x - 100.0).powi(2))), "y", [term])
  expect supports(model, [low, low + 10.0, high]) == [:observed, :in_gap, :observed]
}

test "a straight effect has no gaps" {
  xs = around_50(10.0)
  model = fit(xy_rows(xs, xs.map(x => 2.0 * x)), "y", [Term.smooth("x")])
  expect model.effects[0].shape == :straight
  expect supports(model, [50.0]) == [:observed]
  expect model.predict(xy_rows([50.0], [0.0]))[0].value.is_near(100.0, 1e-9)
}

test "a value within a billionth of the range from a gap's end is at that end" {
  model = parabola_model(around_50(10.0))
  expect supports(model, [40.0 + 0.9e-7, 60.0 - 0.9e-7]) == [Support.observed; 2]
  expect supports(model, [40.0 + 1.1e-7, 60.0 - 1.1e-7]) == [Support.in_gap; 2]
}

test "a gap's end is observed from either side of the wrap" {
  (shift, error) = (each(9.0, 17.0), each(-1e-12, 0.0, 1e-12))
  hours = shop_hours().map(hour => hour - shift + error)
  model = fit(xy_rows(hours, shop_sales()), "y", [Term.cyclic("x", 24.0)])
  expect supports(model, [-1e-8, 0.0, 1e-8, 24.0]) == [Support.observed; 4]
  expect supports(model, [if shift == 9.0 { -1e-7 } else { 1e-7 }, 12.0]) == [Support.in_gap; 2]
}

test "each curve has the gaps of its own input" {
  (hours, sales) = (shop_hours(), shop_sales())
  prices = List.filled_by(900, row => [0.0, 1.0, 2.0, 18.0, 19.0][row % 5])
  rows = Dataset([
    Column.numbers("hour", hours),
    Column.numbers("price", prices),
    Column.numbers("y", List.filled_by(900, row => sales[row] + (prices[row] - 9.0).powi(2))),
  ])

  model = fit(rows, "y", [Term.cyclic("hour", 24.0), Term.smooth("price")])
  asked = Dataset([Column.numbers("hour", [1.0, 12.0]), Column.numbers("price", [1.0, 12.0])])
  expect model.predict(asked).map(prediction => prediction.contributions.map(part => part.support))
    == [[:in_gap, :observed], [:observed, :in_gap]]
}
