// Inputs that are alike still fit when their curves have many segments.
import additive { Column, Dataset, Model, Options, Term, fit }
import math { tau }
import random
import ./helpers { in_either_order }
import ./schedule { hours, quarter_hours }

fn trend_and_season(day: F64) -> F64 { day / 100.0 + 5.0 * (tau * day / 365.0).sin() }

fn calendar(days: [F64], noise: [F64]) -> Dataset {
  y = List.filled_by(days.size, i => trend_and_season(days[i]) + noise[i])
  Dataset([Column.numbers("day", days), Column.numbers("season", days), Column.numbers("y", y)])
}

fn patterned(row_count: Int, rows_per_day: F64) -> Dataset {
  calendar(
    List.filled_by(row_count, i => F64(i) / rows_per_day),
    List.filled_by(row_count, i => F64(7 * i % 11 - 5) / 2.0),
  )
}

fn calendar_terms(segments: Int) -> List<Term> {
  [Term.smooth("day", segments), Term.cyclic("season", 365.0, segments)]
}

fn expect_predictions(model: Model, error: F64) {
  predictions = model.predict(calendar([100.0, 300.0], [0.0, 0.0]))
  expect predictions[0].value.is_near(5.94, error) and predictions[1].value.is_near(-1.5, error)
}

test "two years of hourly rows get a straight trend and a curved season" {
  set_time_limit(120s)
  model = fit(patterned(17_520, 24.0), "y", in_either_order(calendar_terms(365)))
  expect model.effect("day")?.shape == :straight and model.effect("season")?.shape == :curved
  expect model.effect("day")?.slope() is some(slope) and slope.is_near(0.01, 0.0005)
  expect model.explained > 0.81
  expect_predictions(model, 0.1)
}

test "so do 800 daily rows" {
  set_time_limit(120s)
  model = fit(patterned(800, 1.0), "y", in_either_order(calendar_terms(365)))
  expect model.effect("day")?.shape == :straight and model.effect("season")?.shape == :curved
  expect model.explained > 0.84
  expect_predictions(model, 0.25)
}

test "450 daily rows are fitted, with a warning that names both terms" {
  set_time_limit(120s)
  model = fit(patterned(450, 1.0), "y", in_either_order(calendar_terms(200)))
  expect model.explained > 0.81
  expect_predictions(model, 0.3)
  expect model.warnings.any(warning => {
    (warning.input, warning.imitator) is ("day", "season") | ("season", "day")
  })
}

// test/detail.sh tries more draws.
test "a job that refits as daily rows come in is never refused" {
  set_time_limit(240s)
  (row_count, segments) = (each(365, 400, 450, 500, 600), each(150, 200))
  var rng = random.new(row_count + segments)
  days = List.filled_by(row_count, i => F64(i))
  rows = calendar(days, days.map(_ => 2.0 * rng.normal()))
  expect fit(rows, "y", in_either_order(calendar_terms(segments))).explained > 0.6
}

test "two curves that only matter together are found with many segments too" {
  set_time_limit(120s)
  segments = each(96, 192)
  terms = [Term.cyclic("planned", 24.0, segments), Term.cyclic("actual", 24.0, segments)]
  model = fit(quarter_hours(), "y", in_either_order(terms))
  expect model.effects.all(effect => effect.shape == :curved) and model.explained > 0.999
  expect model.predict(hours([0.0], [1.0], [0.0]))[0].value.is_near(25.9, 0.1)
}

test "a trend and a season are still refused if they may take only one pass" {
  options = Options { max_passes: 1 }
  expect fit(patterned(800, 1.0), "y", in_either_order(calendar_terms(24)), options) fails problem
    and "{problem}" == "backfitting didn't settle within max_passes, which is 1"
}

// All that a model reports, to the last digit.
fn report(model: Model) -> Text {
  effects = model.effects.map(effect => {
    "{effect.input} {effect.shape} {effect.freedom} {effect.scores} {effect.curve()}"
  })

  warnings = model.warnings.map(warning => "{warning} {warning.share}")
  "{model.baseline} {model.score} {model.explained} {effects} {warnings}"
}

test "100 segments each are refused within 30 passes, and give the usual model within 300" {
  set_time_limit(120s)
  rows = patterned(800, 1.0)
  terms = in_either_order(calendar_terms(100))
  expect fit(rows, "y", terms, Options { max_passes: 30 }) fails problem
    and "{problem}" == "backfitting didn't settle within max_passes, which is 30"
  expect report(fit(rows, "y", terms, Options { max_passes: 300 })) == report(fit(rows, "y", terms))
}

type Likeness = trend_and_season | two_clocks | three_terms | with_dates | by_store | with_products

// Each store has its own days, and its own phase of the season.
fn alike_problem(likeness: Likeness, seed: Int, segments: Int) -> (Dataset, List<Term>) {
  var rng = random.new(seed)
  day_count = 380 + rng.below(400)
  days = List.filled_by(600, _ => F64(rng.below(day_count)))
  store = days.map(_ => if likeness is :by_store | :with_products { rng.below(2) } else { 0 })
  product = days.map(_ => if likeness == :with_products { rng.below(20) } else { 0 })
  y = List.filled_by(days.size, i => {
    trend_and_season(days[i] + 90.0 * F64(store[i])) + 5.0 * F64(product[i]).sin() + rng.normal()
  })

  rows = Dataset([
    Column.numbers("day", days),
    Column.numbers("season", days),
    Column.numbers("clock", days.map(day => day + 0.01 * rng.float())),
    Column.categories("date", days.map(day => "{day}")),
    Column.categories("store", store.map(number => "{number}")),
    Column.categories("product", product.map(number => "{number}")),
    Column.numbers("y", y),
  ])

  both = calendar_terms(segments)
  split = both.map(term => term.by("store")) + [Term.categorical("store")]
  var terms: List<Term> = match likeness {
    :trend_and_season => both
    :two_clocks => [Term.smooth("day", segments), Term.smooth("clock", segments)]
    :three_terms => both + [Term.smooth("clock", segments)]
    :with_dates => both + [Term.categorical("date")]
    :by_store => split
    :with_products => split + [Term.categorical("product")]
  }

  rng.shuffle(edit terms)
  (rows, terms)
}

// A tenth of the default passes keeps this quick, and leaves room for far more segments.
test "alike inputs of any kind fit about as well with many segments as with few" {
  set_time_limit(240s)
  (likeness, seed) = (each(Likeness.all), each(0..2))
  [few, many] = [16, 64].map(segments => {
    (rows, terms) = alike_problem(likeness, seed, segments)
    fit(rows, "y", terms, Options { max_passes: 1000 })
  }) else panic("there are two")

  expect many.explained > few.explained - 0.005
}

test "a lower limit on passes gives a refusal or the very same model" {
  set_time_limit(120s)
  (rows, terms) = alike_problem(:trend_and_season, 0, 64)
  settled = fit(rows, "y", terms)
  for max_passes in [1, 10, 64, 65, 100, 300] {
    model = fit(rows, "y", terms, Options { max_passes }) catch problem {
      expect problem == :not_settled(max_passes) and max_passes < 300
      continue
    }

    expect max_passes > 10
    expect model.effects.map(effect => effect.scores)
      == settled.effects.map(effect => effect.scores)
  }
}
