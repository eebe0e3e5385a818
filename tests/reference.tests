// Measuring an effect from a value that the user chooses.
import additive { Model, Term, fit }
import math { tau }
import ./demand { shop_model }
import ./grouped { at, dataset, fit_by_g, predict_at, two_lines, whole_numbers }
import ./helpers { points_of, xy_rows }

// The outcome is 10 + 2x in a, and start_of_b + 2x in b.
fn parallel_lines(start_of_b: F64 = 50.0) -> Model {
  fit(dataset(two_lines(start_of_b, 2.0)), "y", [Term.smooth("x"), Term.categorical("g")])
}

fn curve_through(xs: [F64], term: Term, outcome: fn(F64) -> F64) -> Model {
  fit(xy_rows(xs, xs.map(outcome)), "y", [term])
}

fn levels_of(model: Model) -> List<F64> {
  :levels(levels) = model.effects[1].curve() else panic("g is categorical")
  levels.map(level => level.amount)
}

fn expect_near(numbers: [F64], expected: [F64]) {
  expect numbers.size == expected.size
  for i, number in numbers { expect number.is_near(expected[i], 0.01) }
}

// The prediction's value, and then each of its contributions.
fn account(model: Model, g: Str, x: F64) -> List<F64> {
  prediction = model.predict_allowing_unseen(at(g, x))[0]
  [prediction.value] + prediction.contributions.map(part => part.amount)
}

test "a line is measured from a number, and the first model stays as it was" {
  first = parallel_lines()
  model = first.measured_from("x", :number(0.0))
  expect_near([model.baseline, model.effects[0].slope() else 0.0], [30.0, 2.0])
  points = points_of(model.effects[0].curve())
  expect points.map(point => point.x) == [0.0, 10.0]
  expect_near(points.map(point => point.amount), [0.0, 20.0])
  expect_near(account(model, "b", 8.0), [66.0, 16.0, 20.0])
  expect model.effects[0].reference == :number(0.0) and model.effects[1].reference is none

  expect_near([first.baseline] + account(first, "b", 8.0), [40.0, 66.0, 6.0, 20.0])
  expect first.effects.all(effect => effect.reference is none)
}

test "two inputs are measured from references, in either order" {
  model = each(
    parallel_lines().measured_from("x", :number(0.0)).measured_from("g", :category("a")),
    parallel_lines().measured_from("g", :category("a")).measured_from("x", :number(0.0)),
  )
  expect_near([model.baseline] + levels_of(model), [10.0, 0.0, 40.0])
  expect_near(account(model, "b", 8.0), [66.0, 16.0, 40.0])
  expect_near(account(model, "b", 12.0), [74.0, 24.0, 40.0])
  expect predict_at(model, "b", 12.0).contributions[0].support == :extrapolated
}

test "a second reference replaces the first" {
  model = parallel_lines().measured_from("x", :number(0.0)).measured_from("x", :number(2.5))
  expect model.effects[0].reference == :number(2.5)
  expect_near([model.baseline] + account(model, "b", 8.0), [35.0, 66.0, 11.0, 20.0])
}

test "a curve is measured from a number, and keeps its shape, freedom and scores" {
  first =
    curve_through(whole_numbers(0, 40), Term.smooth("x"), x => { 100.0 + (x - 18.0).powi(2) / 6.0 })

  model = first.measured_from("x", :number(18.0))
  start = points_of(model.effects[0].curve())[0]
  expect_near([first.baseline, model.baseline, start.amount], [124.0, 100.0, 54.0])
  expect_near(account(model, "a", 30.0), [124.0, 24.0])
  (before, after) = (first.effects[0], model.effects[0])
  expect after.shape == :curved
    and after.freedom == before.freedom
    and after.scores == before.scores
}

test "a cyclic reference is taken modulo the period, and is read back as it was given" {
  first = curve_through(whole_numbers(0, 23).repeat(10), Term.cyclic("x", 24.0), hour => {
    100.0 + 30.0 * (tau * hour / 24.0).sin()
  })

  hour = each(18.0, -6.0, 42.0)
  model = first.measured_from("x", :number(hour))
  [start, .., end] = points_of(model.effects[0].curve()) else panic("a curve has two ends")
  expect_near(
    [model.baseline, start.x, start.amount, end.x, end.amount],
    [70.0, 0.0, 30.0, 24.0, 30.0],
  )
  expect_near(account(model, "a", 6.0), [130.0, 60.0])
  expect model.effects[0].reference == :number(hour)
}

test "the reference of an absent categorical effect moves nothing" {
  first = parallel_lines(start_of_b: 10.0)
  model = first.measured_from("g", :category("b"))
  expect model.baseline == first.baseline and levels_of(model) == [0.0, 0.0]
  expect model.effects[1].shape == :absent and model.effects[1].reference == :category("b")
  expect_near([model.baseline] + account(model, "b", 8.0), [20.0, 26.0, 6.0])
}

test "the reference of an absent numeric effect moves nothing, however far away it is" {
  first =
    curve_through(whole_numbers(0, 10), each(Term.smooth("x"), Term.cyclic("x", 24.0)), _ => 7.0)
  x = each(3.0, 18.0, -1e308)
  model = first.measured_from("x", :number(x))
  expect model.baseline == 7.0
    and points_of(model.effects[0].curve()) == points_of(first.effects[0].curve())
  expect model.effects[0].reference == :number(x) and account(model, "a", 3.0) == [7.0]
}

test "an unseen category still counts as average, and not as the reference" {
  model = parallel_lines().measured_from("g", :category("a"))
  expect_near(account(parallel_lines(), "c", 8.0), [46.0, 6.0, 0.0])
  expect_near(account(model, "c", 8.0), [46.0, 6.0, 20.0])
  expect model.predict_allowing_unseen(at("c", 8.0))[0].contributions[1].support == :unseen("c")
  expect model.predict(at("c", 8.0)) fails :unseen_category("g", "c", 0)
}

test "a reference that doesn't suit its input is refused, even if the effect is absent" {
  model = each(
    parallel_lines(),
    fit(dataset(two_lines(10.0, 2.0)[..1]), "y", [Term.smooth("x"), Term.categorical("g")]),
  )
  expect model.measured_from("z", :number(0.0)) fails :no_term("z")
  expect model.measured_from("y", :number(0.0)) fails :no_term("y")
  expect model.measured_from("x", :category("a")) fails :reference_not_number("x")
  expect model.measured_from("g", :number(3.0)) fails :reference_not_category("g")
  expect model.measured_from("g", :category("c")) fails :unseen_reference("g", "c")
  for x in [0.0 / 0.0, F64.infinity(), -F64.infinity()] {
    expect model.measured_from("x", :number(x)) fails :reference_not_finite("x")
  }
}

test "a split effect is refused a reference, but its column may have one" {
  first = fit_by_g(two_lines(50.0, -3.0))
  expect first.measured_from("x", :number(0.0)) fails :split_reference("x", "g")

  model = first.measured_from("g", :category("a"))
  expect_near([model.baseline] + account(model, "b", 8.0), [20.0, 26.0, -9.0, 15.0])
  expect_near(account(model, "c", 8.0), [first.baseline, 0.0, 7.5])
}

test "a term that's by a column, but isn't split, takes a reference like any other" {
  model = fit_by_g(two_lines(50.0, 2.0)).measured_from("x", :number(0.0))
  expect_near([model.baseline] + account(model, "b", 8.0), [30.0, 66.0, 16.0, 20.0])
}

test "a reference in a wide gap is refused, and one at either end of the gap isn't" {
  first = shop_model()
  for hour in [0.0, 8.9, 17.1, 25.0, -1.0] {
    expect first.measured_from("x", :number(hour)) fails :reference_in_gap("x")
  }

  for hour in [9.0, 12.5, 17.0, 33.0] {
    model = first.measured_from("x", :number(hour))
    expect account(model, "a", hour) == [predict_at(first, "a", hour).value, 0.0]
    expect predict_at(model, "a", 1.0).contributions[0].support == :in_gap
  }
}

test "a line has no gaps, so it takes a reference where a curve would be refused" {
  xs = whole_numbers(0, 20) + whole_numbers(80, 100)
  curved = curve_through(xs, Term.smooth("x"), x => x * x)
  expect curved.measured_from("x", :number(50.0)) fails :reference_in_gap("x")

  straight = curve_through(xs, Term.smooth("x"), x => 2.0 * x).measured_from("x", :number(40.0))
  expect_near([straight.baseline], [80.0])
}

test "a reference beyond the fitted range follows the tangent, and changes no support" {
  first = curve_through(whole_numbers(0, 40), Term.smooth("x"), x => (x - 18.0).powi(2))
  model = first.measured_from("x", :number(-10.0))
  expect_near([model.baseline], [predict_at(first, "a", -10.0).value])
  expect [-10.0, 0.0].map(x => predict_at(model, "a", x).contributions[0].support)
    == [:extrapolated, :observed]
}

// The outcome's range is 60, and x adds 2 for each unit.
test "a reference may move the baseline by a billion times the outcome's range, and no more" {
  first = parallel_lines()
  side = each(1.0, -1.0)
  model = first.measured_from("x", :number(side * 2.99e10))
  expect predict_at(model, "b", 8.0).value.is_near(66.0, 60e-6)
  for x in [3.01e10, 1e18, 1e308] {
    expect first.measured_from("x", :number(side * x)) fails :reference_too_far("x")
  }
}

test "a reference that could overflow a prediction is refused" {
  curved = curve_through(whole_numbers(0, 40), Term.smooth("x"), x => x * x)
  expect curved.measured_from("x", :number(F64.max_value())) fails :reference_too_far("x")

  huge = curve_through(whole_numbers(0, 10), Term.smooth("x"), x => 1e300 * x)
  expect huge.measured_from("x", :number(-1e8)) fails :reference_too_far("x")

  large = curve_through(whole_numbers(0, 10), Term.smooth("x"), x => 1e289 * x)
  expect large.measured_from("x", :number(1.0)).baseline.is_near(1e289, 1e280)
}

test "a far reference leaves no trace once it's replaced" {
  direct = parallel_lines().measured_from("x", :number(0.3))
  replaced = parallel_lines().measured_from("x", :number(1e10)).measured_from("x", :number(0.3))
  expect replaced.baseline == direct.baseline
    and points_of(replaced.effects[0].curve()) == points_of(direct.effects[0].curve())
}
