// Small, lopsided and redundant data, which should still give a sound model.
import additive { Column, Dataset, Model, Options, Reference, Term, fit }
import math
import random

fn awkward_numbers(edit rng: random.Rng, earlier: [F64]) -> List<F64> {
  layout = rng.below(10)
  tiny = 10.0.powi(-rng.below(17))
  List.filled_by(earlier.size, row => match layout {
    0 => 0.1
    1 => F64(rng.below(3))
    2 => F64(rng.below(5)) + tiny * rng.float()
    3 => (4.0 * rng.normal()).exp()
    4 => if row < 2 { rng.normal() / tiny } else { rng.float() }
    5 => 1.7e9 + 3600.0 * F64(row)
    6 => earlier[row]
    7 => earlier[row] + tiny * rng.normal()
    8 => earlier[row].abs().sqrt()
    else => rng.normal()
  })
}

fn awkward_problem(seed: u32) -> (Dataset, List<Term>) {
  (columns, terms) = awkward_columns(seed)
  (Dataset(columns), terms)
}

// Most numeric terms are by one of two columns, whose categories may have as few as one row.
fn awkward_split_problem(seed: u32) -> (Dataset, List<Term>) {
  (columns, terms) = awkward_columns(seed)
  plain = Dataset(columns)
  var rng = random.new(Int(seed) + 1)
  var outcome = copy plain.numbers("y")
  groups = List.filled_by(2, _ => {
    count = 1 + rng.below(5)
    outcome.map(_ => min(rng.below(count), rng.below(count)))
  })

  declared = terms.map(term => {
    xs = plain.numbers(term.input) catch :expected_numbers(_) { return term }
    by = rng.below(3)
    if by == 2 { return term }
    for row, x in xs {
      outcome[row] += [0.0, 2.0, -3.0][groups[by][row] % 3] * x.atan()
    }

    term.by("g{by}")
  })

  added = List.filled_by(2, by => Column.categories("g{by}", groups[by].map(group => "{group}")))
  (
    Dataset(columns[..terms.size] + added + [Column.numbers("y", outcome)]),
    declared + [Term.categorical("g0"), Term.categorical("g1")],
  )
}

fn awkward_columns(seed: u32) -> (List<Column>, List<Term>) {
  var rng = random.new(seed)
  noise = 10.0.powi(-rng.below(10))
  var numbers = List.filled_by(1 + rng.below(80), _ => rng.normal())
  var outcome = numbers.map(_ => noise * rng.normal())
  var columns = List<Column>(), terms = List<Term>()
  for i in 0..rng.below(6) {
    name = "input {i}"
    numbers = awkward_numbers(edit rng, numbers)
    if rng.chance(0.6) {
      for row, x in numbers { outcome[row] += x.atan() }
    }

    kind = rng.below(5)
    columns.push(
      if kind == 0 {
        Column.categories(name, numbers.map(x => "{x.floor()}"))
      } else {
        Column.numbers(name, numbers)
      }
    )

    terms.push(match kind {
      0 => Term.categorical(name)
      1 => Term.straight(name)
      2 => Term.cyclic(name, 7.0, 3 + rng.below(22))
      else => Term.smooth(name, 1 + rng.below(24))
    })
  }

  (columns + [Column.numbers("y", outcome)], terms)
}

// Far rows that a category marks can make inputs too alike. The rest then have to fit without one.
fn fit_dropping_too_alike(
  rows: Dataset,
  terms: [Term],
  options: Options = Options {},
) -> (Model, List<Term>) {
  model = fit(rows, "y", terms, options) catch :too_alike(input, _) {
    return fit_dropping_too_alike(rows, terms.filter(term => term.input != input), options)
  }

  (model, copy terms)
}

test "awkward inputs are seldom too alike" {
  set_time_limit(120s)
  refused = List
    .filled_by(300, seed => awkward_problem(u32(1000 + seed)))
    .count(((rows, terms)) => fit_dropping_too_alike(rows, terms).1.size < terms.size)
  expect 1 <= refused <= 3
}

// A refusal fails the test.
fn expect_sound_with_every_term(rows: Dataset, terms: [Term]) {
  expect_sound_model(rows, terms, fit(rows, "y", terms))
}

fn expect_sound_dropping_too_alike(rows: Dataset, declared: [Term], options: Options = Options {}) {
  (model, terms) = fit_dropping_too_alike(rows, declared, options)
  expect_sound_model(rows, terms, model)
}

// The model's scores agree with each other, and its predictions bear out what it reports.
fn expect_sound_model(rows: Dataset, terms: [Term], model: Model) {
  expect model.effects.map(effect => effect.input) == terms.map(term => term.input)
  for effect in model.effects { expect effect.scores.of(effect.shape) == model.score }
  expect model.warnings.all(warning => 0.8 <= warning.share <= 1.0 + 1e-6)

  outcome = rows.numbers("y")
  predictions = model.predict(rows)
  total = outcome.sum(y => (y - model.baseline).powi(2))
  missed =
    math.sum_of_pairs(outcome, predictions, (y, prediction) => (y - prediction.value).powi(2))
  expect missed <= total * (1.0 + 1e-9)
  expect missed.is_near(total * (1.0 - model.explained), 1e-6 * total)
  for i in 0..predictions[0].contributions.size {
    expect predictions.all(prediction => prediction.contributions[i].support == :observed)
    sum = predictions.sum(prediction => prediction.contributions[i].amount)
    expect sum.is_near(0.0, 1e-5 * total.sqrt())
  }

  for i, effect in model.effects.filter(effect => effect.is_retained()) {
    for part in effect.categories() {
      expect part.scores.of(part.shape) == model.score
      own = predictions.filter(
        prediction => prediction.contributions[i].category() == part.category
      )
      expect not own.is_empty()
      expect own
        .sum(prediction => prediction.contributions[i].amount)
        .is_near(0.0, 1e-5 * total.sqrt())
    }
  }
}

test "awkward data gives a model whose predictions match its own account" (seed: u32) {
  (rows, terms) = awkward_problem(seed)
  expect_sound_dropping_too_alike(rows, terms)
}

test "awkward data gives a sound model with hardly any penalty" (seed: u32) {
  (rows, terms) = awkward_problem(seed)
  expect_sound_dropping_too_alike(rows, terms, Options { strictness: each(1e-300, 1e-6) })
}

test "awkward data gives a sound model when terms are by a column" (seed: u32) {
  set_time_limit(120s)
  (rows, terms) = awkward_split_problem(seed)
  expect_sound_dropping_too_alike(rows, terms, Options { strictness: each(1.0, 1e-300) })
}

test "a line and categories that nearly cancel don't spoil the score" {
  (rows, terms) = awkward_problem(1316444346)
  expect_sound_with_every_term(rows, terms)
}

test "two categorical terms don't drift apart" {
  (rows, terms) = awkward_problem(2316098849)
  expect_sound_with_every_term(rows, terms)
}

test "two far rows don't spoil a line's overlap with categories" {
  (rows, terms) = awkward_problem(2100928211)
  expect_sound_with_every_term(rows, terms)
}

test "a curve that returns to its stiffness leaves no stale scores" {
  (rows, terms) = awkward_problem(10020059)
  expect_sound_with_every_term(rows, terms)
}

// Codes such as 9999999 for "unknown" make data like this. Rounding grows with the number of rows.
test "terms that nearly cancel stay sound over many rows" {
  var rng = random.new(1)
  (far, period) = each((1e5, 20_000), (1e6, 20_000), (1e7, 20_000), (2e4, 3))
  codes = List.filled_by(20_000, row => match row % period {
    0 => -far
    1 => 0.37 * far
    else => 0.0
  })

  x = codes.map(value => value + rng.float())
  z = x.map(value => value + rng.float())
  y = List.filled_by(codes.size, row => z[row] - codes[row] + rng.normal() / 10.0)
  rows = Dataset([
    Column.numbers("x", x),
    Column.numbers("z", z),
    Column.categories("code", codes.map(value => "{value}")),
    Column.numbers("y", y),
  ])

  rival = each(Term.categorical("code"), Term.straight("z"))
  expect_sound_with_every_term(rows, [Term.straight("x"), rival])
}

test "two lines that nearly cancel get their true slopes, unless they're too alike" {
  var rng = random.new(1)
  gap = 1e-6 * F64(each(1..30))
  x = List.filled_by(100, _ => rng.normal())
  y = List.filled_by(100, _ => rng.normal())
  z = List.filled_by(100, row => x[row] + gap * y[row])
  rows = Dataset([Column.numbers("x", x), Column.numbers("z", z), Column.numbers("y", y)])
  model = fit(rows, "y", [Term.straight("x"), Term.straight("z")]) catch :too_alike("x", "z") {
    expect gap < 1e-5
    return
  }

  for i, expected in [-1.0, 1.0] {
    expect model.effects[i].slope() is some(slope) and (slope * gap).is_near(expected, 1e-5)
  }
}

test "a model never scores worse than one of its terms alone" (seed: u32) {
  (rows, declared) = awkward_problem(seed)
  (model, terms) = fit_dropping_too_alike(rows, declared)
  for term in terms { expect model.score <= fit(rows, "y", [term]).score + 1e-6 }
}

test "in any units, a fit is either refused as too large or has only finite numbers" (seed: u32) {
  var rng = random.new(seed)
  x = in_extreme_units(edit rng, awkward_numbers(edit rng, [0.0; 30]))
  y = in_extreme_units(edit rng, x.map(value => F64(x.count(other => other < value)).sqrt()))
  rows = Dataset([Column.numbers("x", x), Column.numbers("y", y)])
  period = in_extreme_units(edit rng, [1.0])[0]
  for term in [Term.smooth("x", 6), Term.straight("x"), Term.cyclic("x", period, 6)] {
    model = fit(rows, "y", [term]) catch :overflow(_) { continue }
    effect = model.effects[0]
    expect [
      model.baseline,
      model.score,
      model.explained,
      effect.freedom,
      effect.slope() else 0.0,
    ].all(number => number.is_finite())
    expect effect.curve() is :points(points)
      and points.all(point => point.x.is_finite() and point.amount.is_finite())
  }
}

// Scales the values so that the largest is near one end of what a float can hold, or near 1.
fn in_extreme_units(edit rng: random.Rng, values: [F64]) -> List<F64> {
  largest = max(values.map(value => value.abs()).max() else 0.0, 1e-300)
  unit = [1e-322, 1e-308, 1e-160, 1.0, 1e160, 1e306, 1e307, 5e307, 1.7e308][rng.below(9)]
  values.map(value => value / largest * unit)
}

fn reference_in(rows: Dataset, input: Str, row: Int) -> Reference {
  xs = rows.numbers(input) catch :expected_numbers(_) {
    return :category(rows.categories(input)[row])
  }

  :number(xs[row])
}

fn measured_from_row(model: Model, inputs: [Text], rows: Dataset, row: Int) -> Model {
  var measured = model
  for input in inputs {
    measured = measured.measured_from(input, reference_in(rows, input, row))
  }

  measured
}

// All that a model reports, apart from its baseline, references and amounts.
fn findings(model: Model) -> Text {
  effects = model.effects.map(effect => {
    "{effect.input} {effect.shape} {effect.slope() else 0.0} {effect.freedom} {effect.scores}"
  })

  "{model.outcome} {effects} {model.warnings} {model.score} {model.explained}"
}

test "any fitted row can be the reference, and only the baseline and amounts change" (seed: u32) {
  set_time_limit(120s)
  (rows, terms) = if seed % 2 == 0 { awkward_problem(seed) } else { awkward_split_problem(seed) }
  first = fit_dropping_too_alike(rows, terms).0
  var rng = random.new(seed)
  inputs = first.effects
    .filter(effect => not effect.is_split() and rng.chance(0.8))
    .map(effect => effect.input)
  origin = rng.below(rows.row_count)
  model = measured_from_row(first, inputs, rows, origin)
  expect findings(model) == findings(first)

  (before, after) = (first.predict(rows), model.predict(rows))
  for row, prediction in before {
    size = first.baseline.abs()
      + (prediction.contributions + before[origin].contributions).sum(part => part.amount.abs())
    expect after[row].value.is_near(prediction.value, 1e-14 * size)
    expect after[row].contributions.size == prediction.contributions.size
    for i, part in prediction.contributions {
      start = if inputs.has(part.input) { before[origin].contributions[i].amount } else { 0.0 }
      expect after[row].contributions[i]
        == additive.Contribution { ..part, amount: part.amount - start }
    }
  }

  // Neither the order nor an earlier reference leaves any trace.
  earlier = measured_from_row(first, inputs, rows, rng.below(rows.row_count))
  again = measured_from_row(earlier, inputs.reversed(), rows, origin)
  expect again.baseline == model.baseline and again.predict(rows) == after
}
