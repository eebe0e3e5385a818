import additive { Column, Dataset, Term, Unseen, fit }
import math
import ./demand { demand_model, history }
import ./helpers { xy_rows }

// It has no columns for the terms that are absent.
fn plan(days: [Text], temperature: F64 = 18.0, hour: F64 = 6.0, price: F64 = 10.0) -> Dataset {
  Dataset([
    Column.categories("day", days),
    Column.numbers("temperature", days.map(_ => temperature)),
    Column.numbers("hour", days.map(_ => hour)),
    Column.numbers("price", days.map(_ => price)),
  ])
}

test "a prediction is the baseline plus one contribution from each retained term" {
  model = demand_model(1)
  predictions = model.predict(plan(["Mon", "Sun"]))
  for row, truth in [80.0, 72.0] {
    parts = predictions[row].contributions
    expect parts.map(part => part.input) == ["temperature", "hour", "day", "price"]
    expect predictions[row].value
      == model.baseline + parts[0].amount + parts[1].amount + parts[2].amount + parts[3].amount
    expect predictions[row].value.is_near(truth, 0.7)
    expect parts.all(part => part.support == :observed)
  }
}

test "an unseen category is refused, or else counts as average and is marked" {
  model = demand_model(1)
  rows = plan(["Mon", "Holiday"])
  expect model.predict(rows) fails :unseen_category("day", "Holiday", 1)
  predictions = model.predict_allowing_unseen(rows)
  expect predictions[0] == model.predict(plan(["Mon"]))[0]
  holiday = predictions[1].contributions[2]
  expect holiday.amount == 0.0 and holiday.support == :unseen("Holiday")
  expect predictions.map(prediction => prediction.unseen)
    == [[], [Unseen { input: "day", category: "Holiday" }]]
}

test "a number outside the fitted range is marked, unless it's cyclic" {
  model = demand_model(1)
  parts = model.predict(plan(["Mon"], temperature: 45.0, hour: -42.0, price: 0.0))[0].contributions
  expect parts.map(part => part.support) == [:extrapolated, :observed, :observed, :extrapolated]
  expect parts[1] == model.predict(plan(["Mon"], hour: 6.0))[0].contributions[1]
  expect parts[3].amount.is_near(30.0, 2.0)
}

// A parabola, fitted from 2 to 6. Its slope is -2 at the low end, and 6 at the high one.
fn parabola_model(term: Term) -> additive.Model {
  xs = List.filled_by(201, i => 2.0 + F64(i) / 50.0)
  fit(xy_rows(xs, xs.map(x => (x - 3.0).powi(2))), "y", [term])
}

test "beyond the fitted range, a curved effect follows its tangent" {
  model = parabola_model(Term.smooth("x"))
  (end, outward, true_rise) = each((2.0, -1.0, 2.0), (6.0, 1.0, 6.0))
  distances = [-1e-6, 0.0, 0.1, 4.0, 1000.0]
  xs = distances.map(distance => end + outward * distance)
  values = model.predict(xy_rows(xs, xs)).map(prediction => prediction.value)
  rise = (values[1] - values[0]) / 1e-6
  expect rise.is_near(true_rise, 0.01 * true_rise)
  for row, distance in distances {
    expect values[row].is_near(values[1] + rise * distance, 1e-5 * distance.abs())
  }
}

test "the smallest and largest fitted values are observed, and the next ones out aren't" {
  model = parabola_model(each(Term.smooth("x"), Term.straight("x")))
  xs = [2.0 - 1e-15, 2.0, 6.0, 6.0 + 1e-15]
  expect model.predict(xy_rows(xs, xs)).map(prediction => prediction.contributions[0].support)
    == [:extrapolated, :observed, :observed, :extrapolated]
}

test "a prediction that can't be made is refused" {
  model = demand_model(1)
  expect model.predict(xy_rows([1.0], [2.0])) fails :missing_column("temperature")
  expect model.predict(plan(["Mon"], price: 1e308)) fails :overflow("demand")
  expect model.predict(plan(["Mon"], temperature: 1e308)) fails :overflow("demand")
  expect parabola_model(Term.smooth("x"))
    .predict(Dataset([Column.categories("x", ["2"])])) fails :expected_numbers("x")
}

test "a category is compared exactly, and adds no contribution if its term is absent" {
  model = demand_model(1)
  day = each("mon", "Mon ", "")
  expect model.predict(plan([day])) fails :unseen_category("day", _, 0)

  rows = Dataset([Column.categories("c", ["a", "b", "a", "b"]), Column.numbers("y", [1.0; 4])])
  predictions = fit(rows, "y", [Term.categorical("c")])
    .predict_allowing_unseen(Dataset([Column.categories("c", [day])]))
  expect predictions.size == 1 and predictions[0].value == 1.0
  expect predictions[0].contributions.is_empty()
  expect predictions[0].unseen == [Unseen { input: "c", category: day }]
}

test "the predictions bear out the score, and each effect averages zero" {
  model = demand_model(2)
  rows = history(2)
  predictions = model.predict(rows)
  demand = rows.numbers("demand")
  missed = math.sum_of_pairs(demand, predictions, (y, prediction) => (y - prediction.value).powi(2))
  unexplained = missed / demand.sum(y => (y - model.baseline).powi(2))
  expect model.explained.is_near(1.0 - unexplained, 1e-10)

  // This is the formula in docs/limits.md, for two curves, a line and a categorical term.
  freedom = model.effects.sum(effect => effect.freedom)
  penalty = 2.8 * freedom * 400.0 / (399.0 - freedom) + 6.0 * 400.0.ln()
  expect model.score.is_near(400.0 * (unexplained + 400e-12).ln() + penalty, 1e-6)
  for i in 0..4 {
    expect predictions.sum(prediction => prediction.contributions[i].amount).is_near(0.0, 1e-7)
  }
}

test "a line and categories get their least-squares values, though each hides the other" {
  // Within the groups the slope is (1 + 4) / (2 + 2), and across them it's negative.
  rows = Dataset([
    Column.numbers("x", [1.0, 2.0, 3.0, 11.0, 12.0, 13.0].repeat(10)),
    Column.numbers("y", [20.0, 22.0, 21.0, 1.0, 3.0, 5.0].repeat(10)),
    Column.categories("group", List.filled_by(60, i => if i % 6 < 3 { "a" } else { "b" })),
  ])

  model = fit(rows, "y", [Term.straight("x"), Term.categorical("group")])
  predictions = model.predict(rows)
  for row, expected in [19.75, 21.0, 22.25, 1.75, 3.0, 4.25] {
    expect predictions[row].value.is_near(expected, 1e-7)
  }
}

test "a model of weekdays that are all alike doesn't pass off a Saturday as one of them" {
  rows = Dataset([
    Column.categories(
      "day",
      List.filled_by(100, row => ["Mon", "Tue", "Wed", "Thu", "Fri"][row % 5]),
    ),
    Column.numbers("y", List.filled_by(100, row => F64(row / 5))),
  ])

  model = fit(rows, "y", [Term.categorical("day")])
  expect model.effects[0].shape == :absent
  expect model.predict(plan(["Fri", "Sat"])) fails :unseen_category("day", "Sat", 1)
}
