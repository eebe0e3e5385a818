import additive { Column, Dataset, Options, Shape, Term, fit }
import math
import ./demand { demand_model, history, terms }
import ./helpers { xy_rows }

test "each effect gets its true shape" {
  seed = each(0..4)
  model = demand_model(seed)
  expect model.effects.map(effect => effect.shape)
    == [:curved, :curved, :categorical, :straight, :absent, :absent, :absent]
  expect model.effect("price")?.slope() is some(slope) and slope.is_near(-3.0, 0.2)
  expect model.effects.count(effect => effect.slope() is not none) == 1
  expect model.effect("day")?.freedom == 6.0
  expect model.outcome == "demand" and model.effect("demand") is none
  expect model.baseline.is_near(math.sum(history(seed).numbers("demand")) / 400.0, 1e-9)
  expect model.effects.all(effect => effect.scores.of(effect.shape) == model.score)
}

test "the order of the terms doesn't matter" {
  forward = demand_model(1)
  backward = fit(history(1), "demand", terms().reversed())
  expect backward.score.is_near(forward.score, 1e-5)
  expect forward.effects.all(effect => backward.effect(effect.input)?.freedom == effect.freedom)
}

test "an exact line is straight, in any units" {
  (x_unit, y_unit) = (each(1e-150, 1.0, 1e150), each(1e-150, 1.0, 1e150))
  xs = List.filled_by(each(3, 50), i => F64(1000 + i) * x_unit)
  model = fit(xy_rows(xs, xs.map(x => (2.0 * x / x_unit + 7.0) * y_unit)), "y", [Term.smooth("x")])
  expect model.effects[0].slope() is some(slope) and (slope * x_unit / y_unit).is_near(2.0, 1e-9)
}

test "a term that's declared straight never curves" {
  effect = fit(history(1), "demand", [Term.straight("temperature")]).effects[0]
  expect effect.shape == :straight and effect.scores.curved is none
}

test "a stricter penalty gives a simpler model" {
  freedoms = [1000.0, 10.0, 1.0].map(strictness => {
    fit(history(1), "demand", terms(), Options { strictness }).effects.sum(effect => effect.freedom)
  })

  expect 0.0 == freedoms[0] and freedoms[0] < freedoms[1] < freedoms[2]
}

test "the default options are those in README.md" {
  expect Options {} == Options { strictness: 1.0, warning_share: 0.8, max_passes: 10_000 }
}

test "the strictest penalty that's allowed still gives a score" {
  expect fit(history(1), "demand", terms(), Options { strictness: 1e100 }).explained == 0.0
  expect fit(history(1), "demand", terms(), Options { strictness: 1e101 }) fails :bad_option(
    "strictness"
  )
}

test "a fit gives up after max_passes" {
  max_passes = each(1, 2, 3)
  expect fit(history(1), "demand", terms(), Options { max_passes }) fails :not_settled(passes)
    and passes == max_passes
  expect fit(history(1), "demand", terms(), Options { max_passes: 30 }).score
    == demand_model(1).score
}

test "an effect is found until it's small enough to be rounding" {
  (size, shape) = each((1e-4, Shape.straight), (1e-6, Shape.absent))
  a = List.filled_by(100, row => F64(row % 10))
  b = List.filled_by(100, row => F64(row / 10))
  y = List.filled_by(100, row => a[row] + size * b[row])
  rows = Dataset([Column.numbers("a", a), Column.numbers("b", b), Column.numbers("y", y)])
  expect fit(rows, "y", [Term.smooth("a"), Term.smooth("b")]).effects[1].shape == shape
}

test "a category with one row gets its full amount" {
  rows = Dataset([
    Column.categories("c", ["a", "a", "A"] + List.filled(7, "a")),
    Column.numbers("y", [1.0, 3.0, 102.0] + List.filled(7, 2.0)),
  ])

  :levels(levels) =
    fit(rows, "y", [Term.categorical("c")]).effects[0].curve() else panic("c is categorical")
  expect levels.map(level => (level.category, level.amount.to_fixed(9)))
    == [("a", "-10.000000000"), ("A", "90.000000000")]
}

test "there's no effect if the input or the outcome is constant, or the rows are too few" {
  rising = List.filled_by(20, i => F64(i))
  constant = List.filled(20, 0.1)
  rows = each(
    xy_rows(rising, constant),
    xy_rows(constant, rising),
    xy_rows([1.0], [2.0]),
    xy_rows([1.0, 2.0], [3.0, 5.0]),
  )
  model = fit(rows, "y", [each(Term.smooth("x"), Term.straight("x"), Term.cyclic("x", 7.0))])
  expect model.effects[0].shape == :absent
}

test "a different category in every row explains nothing" {
  rows = Dataset([
    Column.categories("id", List.filled_by(30, i => "{i}")),
    Column.numbers("y", List.filled_by(30, i => F64(i))),
  ])

  expect fit(rows, "y", [Term.categorical("id")]).effects[0].shape == :absent
  expect fit(rows, "y", []).baseline.is_near(14.5, 1e-12)
}

test "a request that makes no sense is refused" {
  rows = xy_rows([1.0, 2.0, 3.0], [2.0, 4.0, 7.0])
  x = Term.smooth("x")
  expect fit(xy_rows([], []), "y", [x]) fails :no_rows
  expect fit(rows, "z", [x]) fails :missing_column("z")
  expect fit(rows, "y", [Term.categorical("x")]) fails :expected_categories("x")
  expect fit(rows, "y", [x, Term.straight("x")]) fails :duplicate_term("x")
  expect fit(rows, "x", [x]) fails :outcome_as_input("x")
  expect fit(rows, "y", [Term.smooth("x", 0)]) fails :too_few_segments("x", 1)
  expect fit(rows, "y", [Term.cyclic("x", 7.0, 2)]) fails :too_few_segments("x", 3)
  expect fit(rows, "y", [x], Options { max_passes: 0 }) fails :bad_option("max_passes")
  for bad in [0.0, -1.0, F64.nan(), F64.infinity()] {
    expect fit(rows, "y", [Term.cyclic("x", bad)]) fails :bad_period("x")
    expect fit(rows, "y", [x], Options { strictness: bad }) fails :bad_option("strictness")
  }
}

test "a range or a slope that no float can hold is refused" {
  small = [-1.0, 0.0, 1.0]
  huge = [-1e308, 0.0, 1e308]
  x = Term.smooth("x")
  expect fit(xy_rows(huge, small), "y", [x]) fails :overflow("x")
  expect fit(xy_rows(small, huge), "y", [x]) fails :overflow("y")
  large = [-8e307, 0.0, 8e307]
  expect fit(xy_rows(small.repeat(4), large.repeat(4)), "y", [x]) fails :overflow("y")
  expect fit(xy_rows([-1e-300, 0.0, 1e-300], [-1e300, 0.0, 1e300]), "y", [x]) fails :overflow("x")
}
