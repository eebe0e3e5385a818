import additive { Column, Dataset, Model, Options, Term, fit }
import math { tau }
import random
import ./demand { demand_model }

fn normals(seed: Int, count: Int = 200) -> List<F64> {
  var rng = random.new(seed)
  List.filled_by(count, _ => rng.normal())
}

fn fit_two(a: [F64], b: [F64], signal: [F64], options: Options = Options {}) -> Model {
  noise = normals(99, a.size)
  y = List.filled_by(a.size, i => signal[i] + noise[i] / 10.0)
  rows = Dataset([Column.numbers("a", a), Column.numbers("b", b), Column.numbers("y", y)])
  fit(rows, "y", [Term.smooth("a"), Term.smooth("b")], options)
}

fn warned_pairs(model: Model) -> List<Text> {
  model.warnings.map(warning => "{warning.imitator} imitates {warning.input}")
}

test "unrelated inputs get no warning, even with few rows" {
  expect demand_model(1).warnings.is_empty()
  for seed in 0..10 {
    a = normals(seed, 25)
    expect fit_two(a, normals(seed + 10, 25), a).warnings.is_empty()
  }
}

test "an exact copy is dropped, and is still warned of" {
  celsius = normals(1)
  model = fit_two(celsius, celsius.map(c => 1.8 * c + 32.0), celsius.map(c => c * c))
  expect model.effects.count(effect => effect.is_retained()) == 1
  expect model.warnings.size == 1 and model.warnings[0].share.is_near(1.0, 1e-4)
}

fn expect_one_copy_kept(seed: u32) {
  var rng = random.new(seed)
  count = 20 + rng.below(300)
  noise = 10.0.powi(-rng.below(10))
  a = List.filled_by(count, _ => 7.0 * rng.float())
  frequency = 3.0 * rng.float()
  y = a.map(x => (frequency * x).sin() + noise * rng.normal())
  for b in [a, a.map(x => 1.8 * x + 32.0)] {
    rows = Dataset([Column.numbers("a", a), Column.numbers("b", b), Column.numbers("y", y)])
    model = fit(rows, "y", [Term.smooth("a"), Term.smooth("b")])
    alone = fit(rows, "y", [Term.smooth("a")])
    kept = model.effects.count(effect => effect.is_retained())
    expect kept == if alone.effects[0].is_retained() { 1 } else { 0 }
    expect model.warnings.size == kept and model.score.is_near(alone.score, 0.1)
  }
}

test "a copy adds nothing to the model, however little noise there is" (seed: u32) {
  expect_one_copy_kept(seed)
}

test "two copies can't share a curve to loosen it" { expect_one_copy_kept(24) }

test "copies that are declared differently can give a trend and a season" {
  day = List.filled_by(400, i => F64(i))
  y = day.map(x => (x / 100.0 - 2.0).powi(2) + (tau * x / 7.0).sin())
  rows = Dataset([Column.numbers("a", day), Column.numbers("b", day), Column.numbers("y", y)])
  model = fit(rows, "y", [Term.smooth("a", 5), Term.cyclic("b", 7.0, 8)])
  expect model.effects.map(effect => effect.shape) == [:curved, :curved]
}

test "a curve can imitate a line that it isn't correlated with, in one direction only" {
  a = normals(1)
  squares = a.map(x => x * x)
  model = fit_two(a, squares, squares)
  expect model.warnings.map(warning => "{warning}") == ["a can imitate 100% of the effect of b"]
  expect fit_two(a, squares, a).warnings.is_empty()
}

test "between two lines, the share is their squared correlation" {
  (a, other) = (normals(1), normals(2))
  b = List.filled_by(200, i => a[i] + other[i])
  both = List.filled_by(200, i => a[i] + b[i])
  expect fit_two(a, b, both).warnings.is_empty()

  centered = [a, b].map(xs => xs.map(x => x - math.sum(xs) / 200.0))
  squares = centered.map(xs => math.dot(xs, xs))
  expected = math.dot(centered[0], centered[1]).powi(2) / (squares[0] * squares[1])
  warnings = fit_two(a, b, both, Options { warning_share: 0.3 }).warnings
  expect warnings.size == 2 and warnings.all(warning => warning.share.is_near(expected, 1e-9))
}

test "by default, warnings start at a share of 0.8" {
  // These two patterns are uncorrelated, so b's squared correlation with a is exactly the share.
  share = each(0.799, 0.801)
  a = List.filled_by(200, i => F64(i % 10) - 4.5)
  b = List.filled_by(200, i => share.sqrt() * a[i] + (1.0 - share).sqrt() * (F64(i / 20) - 4.5))
  rows = Dataset([Column.numbers("a", a), Column.numbers("b", b), Column.numbers("y", a)])
  model = fit(rows, "y", [Term.straight("a"), Term.straight("b")])
  expect model.warnings.map(warning => "{warning}")
    == if share < 0.8 { [] } else { ["b can imitate 80% of the effect of a"] }
}

test "categorical and cyclic terms imitate each other" {
  day = List.filled_by(360, i => F64(i))
  noise = normals(1, 360)
  rows = Dataset([
    Column.numbers("day", day),
    Column.categories("month", List.filled_by(360, i => "{i / 30}")),
    Column.categories("quarter", List.filled_by(360, i => "{i / 90}")),
    Column.numbers(
      "wave",
      List.filled_by(360, i => 9.0 * (2.0 * tau * day[i] / 360.0).cos() + noise[i]),
    ),
    Column.numbers("stairs", List.filled_by(360, i => F64(9 * (i / 90)) + noise[i])),
  ])

  terms = [Term.cyclic("day", 360.0), Term.categorical("month"), Term.categorical("quarter")]
  expect warned_pairs(fit(rows, "wave", terms)) == ["month imitates day"]
  expect warned_pairs(fit(rows, "stairs", terms))
    == ["month imitates quarter", "day imitates quarter"]
}

// Four inputs, one of each kind, that follow one hidden cause more or less closely.
fn entangled_columns(seed: u32) -> List<Column> {
  var rng = random.new(seed)
  cause = normals(seed, 120)
  inputs = List.filled_by(4, _ => {
    noise = rng.float()
    cause.map(x => x + noise * rng.normal())
  })

  y = List.filled_by(cause.size, i => {
    inputs[0][i].powi(2)
      + inputs[1][i]
      + inputs[2][i].sin()
      + inputs[3][i].round()
      + rng.normal() / 4.0
  })

  [
    Column.numbers("smooth", inputs[0]),
    Column.numbers("straight", inputs[1]),
    Column.numbers("cyclic", inputs[2]),
    Column.categories("categorical", inputs[3].map(x => "{x.round()}")),
    Column.numbers("y", y),
  ]
}

test "a warning's share is what the imitator alone explains of the effect" (seed: u32) {
  strictness = each(0.2, 1.0, 3.0, 10.0)
  columns = entangled_columns(seed)
  terms = [
    Term.smooth("smooth", 8),
    Term.straight("straight"),
    Term.cyclic("cyclic", tau, 8),
    Term.categorical("categorical"),
  ]

  model = fit(Dataset(columns), "y", terms, Options { strictness, warning_share: 0.5 })
  predictions = model.predict(Dataset(columns))
  var expected = 0
  for i, part in predictions[0].contributions {
    amounts = predictions.map(prediction => prediction.contributions[i].amount)
    rows = Dataset(columns + [Column.numbers("effect", amounts)])
    for imitator in terms.filter(term => term.input != part.input) {
      // Asking more of the model's terms doesn't make an effect harder to imitate.
      options = Options { strictness: if strictness < 1.0 { strictness } else { 1.0 } }
      share = fit(rows, "effect", [imitator], options).explained
      if share < 0.5 { continue }
      expected += 1
      expect model.warnings.any(warning => {
        warning.input == part.input
          and warning.imitator == imitator.input
          and warning.share.is_near(share, 1e-8)
      })
    }
  }

  // lost_inputs.tests has the rule for the warnings about an absent input.
  expect model.warnings.count(warning => model.effect(warning.input)?.shape != :absent) == expected
}

test "the share to warn at has to be between 0 and 1" {
  options = Options { warning_share: each(0.0, 1.0, F64.nan()) }
  expect fit_two([1.0], [1.0], [1.0], options) fails :bad_option("warning_share")
}

test "a strict fit still warns of two kept lines that imitate each other" {
  (a, other, noise) = (normals(1, 20), normals(2, 20), normals(3, 20))
  b = List.filled_by(20, i => a[i] + 0.4 * other[i])
  y = List.filled_by(20, i => a[i] + b[i] + noise[i] / 100.0)
  rows = Dataset([Column.numbers("a", a), Column.numbers("b", b), Column.numbers("y", y)])
  options = Options { strictness: each(1.0, 10.0) }
  model = fit(rows, "y", [Term.straight("a"), Term.straight("b")], options)
  expect model.effects.all(effect => effect.is_retained())
  expect warned_pairs(model).sorted() == ["a imitates b", "b imitates a"]
}
