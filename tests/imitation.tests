import additive { Column, Dataset, Model, Options, Term, fit }
import math { tau }
import random
import ./demand { demand_model }

fn normals(seed: Int, count: Int = 200) -> List<F64> {
  var rng = random.new(seed)
  List.filled_by(count, _ => rng.normal())
}

fn fit_two(a: [F64], b: [F64], signal: [F64], options: Options = Options {}) -> Model {
  noise = normals(99, a.size)
  y = List.filled_by(a.size, i => signal[i] + noise[i] / 10.0)
  rows = Dataset([Column.numbers("a", a), Column.numbers("b", b), Column.numbers("y", y)])
  fit(rows, "y", [Term.smooth("a"), Term.smooth("b")], options)
}

fn warned_pairs(model: Model) -> List<Text> {
  model.warnings.map(warning => "{warning.imitator} imitates {warning.input}")
}

test "unrelated inputs get no warning, even with few rows" {
  expect demand_model(1).warnings.is_empty()
  for seed in 0..10 {
    a = normals(seed, 25)
    expect fit_two(a, normals(seed + 10, 25), a).warnings.is_empty()
  }
}

test "an exact copy is dropped, and is still warned of" {
  celsius = normals(1)
  model = fit_two(celsius, celsius.map(c => 1.8 * c + 32.0), celsius.map(c => c * c))
  expect model.effects.count(effect => effect.is_retained()) == 1
  expect model.warnings.size == 1 and model.warnings[0].share.is_near(1.0, 1e-4)
}

test "a curve can imitate a line that it isn't correlated with, in one direction only" {
  a = normals(1)
  squares = a.map(x => x * x)
  model = fit_two(a, squares, squares)
  expect model.warnings.map(warning => "{warning}") == ["a can imitate 100% of the effect of b"]
  expect fit_two(a, squares, a).warnings.is_empty()
}

test "between two lines, the share is their squared correlation" {
  (a, other) = (normals(1), normals(2))
  b = List.filled_by(200, i => a[i] + other[i])
  both = List.filled_by(200, i => a[i] + b[i])
  expect fit_two(a, b, both).warnings.is_empty()

  centered = [a, b].map(xs => xs.map(x => x - math.sum(xs) / 200.0))
  squares = centered.map(xs => math.dot(xs, xs))
  expected = math.dot(centered[0], centered[1]).powi(2) / (squares[0] * squares[1])
  warnings = fit_two(a, b, both, Options { warning_share: 0.3 }).warnings
  expect warnings.size == 2 and warnings.all(warning => warning.share.is_near(expected, 1e-9))
}

test "categorical and cyclic terms imitate each other" {
  day = List.filled_by(360, i => F64(i))
  noise = normals(1, 360)
  rows = Dataset([
    Column.numbers("day", day),
    Column.categories("month", List.filled_by(360, i => "{i / 30}")),
    Column.categories("quarter", List.filled_by(360, i => "{i / 90}")),
    Column.numbers(
      "wave",
      List.filled_by(360, i => 9.0 * (2.0 * tau * day[i] / 360.0).cos() + noise[i]),
    ),
    Column.numbers("stairs", List.filled_by(360, i => F64(9 * (i / 90)) + noise[i])),
  ])

  terms = [Term.cyclic("day", 360.0), Term.categorical("month"), Term.categorical("quarter")]
  expect warned_pairs(fit(rows, "wave", terms)) == ["month imitates day"]
  expect warned_pairs(fit(rows, "stairs", terms))
    == ["month imitates quarter", "day imitates quarter"]
}

test "the share to warn at has to be between 0 and 1" {
  options = Options { warning_share: each(0.0, 1.0, F64.nan()) }
  expect fit_two([1.0], [1.0], [1.0], options) fails :bad_option("warning_share")
}
