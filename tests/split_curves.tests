// Each category of a split term has its own shape, range, gaps and plot.
import additive { Model, Point, Support, Term }
import math { tau }
import random
import ./grouped { Row, category, dataset, fit_by_g, predict_at, shapes, whole_numbers }
import ./helpers { points_of }

fn expect_prediction(model: Model, g: Str, x: F64, value: F64, support: Support) {
  prediction = predict_at(model, g, x)
  expect prediction.value.is_near(value, 0.01) and prediction.contributions[0].support == support
}

fn three_ranges() -> List<Row> {
  category("a", whole_numbers(0, 40) + whole_numbers(60, 100), x => (x - 50.0).powi(2))
    + category("b", whole_numbers(0, 50), x => 2.0 * x)
    + category("c", whole_numbers(0, 100), _ => 7.0)
}

fn three_kinds_of_day() -> List<Row> {
  hours = whole_numbers(0, 23).repeat(10)
  category("weekday", hours, hour => 100.0 + 30.0 * (tau * hour / 24.0).sin())
    + category("weekend", hours, hour => 60.0 + 20.0 * (tau * hour / 24.0).cos())
    + category("holiday", hours, _ => 40.0)
}

test "ranges and gaps are those of the category's own rows" {
  model = fit_by_g(three_ranges())
  expect shapes(model) == ["a is curved", "b is straight", "c is absent"]
  expect ["a", "b", "c"].map(g => predict_at(model, g, 50.0).contributions[0].support)
    == [:in_gap, :observed, :observed]
  expect_prediction(model, "a", 80.0, 900.0, :observed)
  expect_prediction(model, "b", 80.0, 160.0, :extrapolated)
  expect_prediction(model, "c", 80.0, 7.0, :observed)
  expect predict_at(model, "c", 80.0).contributions[0].amount == 0.0
  expect_prediction(model, "c", 1e308, 7.0, :extrapolated)
  expect points_of(model.effects[0].categories()[1].curve()).map(point => point.x) == [0.0, 50.0]
}

test "a cycle is never extrapolated, even in a category where it's absent" {
  model = fit_by_g(three_kinds_of_day(), Term.cyclic("x", 24.0))
  expect shapes(model) == ["weekday is curved", "weekend is curved", "holiday is absent"]
  for hour in [6.0, 30.0] { expect_prediction(model, "weekday", hour, 130.0, :observed) }
  for hour in [0.0, 24.0] { expect_prediction(model, "weekend", hour, 80.0, :observed) }
  for hour in [30.0, -1.0] { expect_prediction(model, "holiday", hour, 40.0, :observed) }
}

test "each category's cycle joins itself smoothly" {
  model = fit_by_g(three_kinds_of_day(), Term.cyclic("x", 24.0))
  step = 1e-6
  for g in ["weekday", "weekend"] {
    (before, at, after) =
      (predict_at(model, g, -step), predict_at(model, g, 0.0), predict_at(model, g, step))
    expect ((at.value - before.value) / step).is_near((after.value - at.value) / step, 1e-4)
  }
}

test "a category's cycle has a gap where only other categories are open" {
  wave = category("always", whole_numbers(0, 23).repeat(5), hour => (tau * hour / 24.0).sin())
  shop = category("shop", whole_numbers(9, 17).repeat(5), hour => (hour - 13.0).powi(2))
  model = fit_by_g(wave + shop, Term.cyclic("x", 24.0))
  expect ["always", "shop"].map(g => predict_at(model, g, 1.0).contributions[0].support)
    == [:observed, :in_gap]
}

test "the plots are what predictions use, in the order that the categories first appeared" {
  (rows, term) = each(
    (three_ranges().reversed(), Term.smooth("x")),
    (three_kinds_of_day(), Term.cyclic("x", 24.0)),
  )
  model = fit_by_g(rows, term)
  :split(curves) = model.effects[0].curve(steps: 3) else panic("it's split")
  var names = rows.map(row => row.g)
  names.dedup()
  expect curves.map(curve => curve.category) == names
  expect curves.map(curve => curve.points)
    == model.effects[0].categories().map(part => points_of(part.curve(steps: 3)))
  for curve in curves {
    asked = curve.points.map(point => Row { g: curve.category, x: point.x, y: 0.0 })
    for i, prediction in model.predict(dataset(asked)) {
      part = prediction.contributions[0]
      expect Point { x: asked[i].x, amount: part.amount, support: part.support } == curve.points[i]
    }
  }
}

test "a term that's declared straight never curves in a category" {
  xs = whole_numbers(0, 20)
  model =
    fit_by_g(category("a", xs, x => x * x) + category("b", xs, x => -x * x), Term.straight("x"))
  expect model.effects[0].is_split()
  expect model.effects[0].categories().all(part => part.scores.curved is none)
}

fn noisy_wave(edit rng: random.Rng, g: Str, wave: fn(F64) -> F64) -> List<Row> {
  List.filled_by(200, _ => {
    x = 6.0 * rng.float()
    Row { g, x, y: wave(x) + 0.3 * rng.normal() }
  })
}

test "each category has its own smoothness" {
  var rng = random.new(1)
  rows = noisy_wave(edit rng, "a", x => (x / 2.0).sin())
    + noisy_wave(edit rng, "b", x => (4.0 * x).sin())
  [a, b] = fit_by_g(rows).effects[0].categories() else panic("it's split")
  expect a.shape == :curved and a.freedom < 6.0 and b.freedom > 12.0
}

test "noise doesn't split a curve that the categories share" {
  set_time_limit(120s)
  shared = List.filled_by(100, seed => seed).count(seed => {
    var rng = random.new(seed)
    rows = noisy_wave(edit rng, "a", x => x.sin()) + noisy_wave(edit rng, "b", x => x.sin())
    fit_by_g(rows).effects[0].shape == :curved
  })

  expect shared >= 95
}

test "noise doesn't hide that a sine and a cosine differ" {
  set_time_limit(120s)
  for seed in 0..100 {
    var rng = random.new(seed)
    rows = noisy_wave(edit rng, "a", x => x.sin()) + noisy_wave(edit rng, "b", x => x.cos())
    expect shapes(fit_by_g(rows)) == ["a is curved", "b is curved"]
  }
}
