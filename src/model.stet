// A fitted model, and how it's made from data.
part prediction, laws

import math
import ./backfit { Backfitter }
import ./category { Category, categories_of }
import ./dataset { Dataset }
import ./effect {
  Contribution, Curve, Effect, Point, Unseen, amount_in, category_effect, contribution,
  fitted_effect, has_input, has_no_row_in_gap, is_fitted_to, is_made_from, is_out_of_range,
  is_unseen, split_effect, support_at, unseen_in,
}
import ./features { Features }
import ./imitation { Fit, Imitation, imitations }
import ./problem { Problem }
import ./score { Scorer }
import ./selection { Search, Selection, Split }
import ./setting { can_take, settings_for, split_setting }
import ./span { Span }
import ./term { Term, allows_shape, check_by_column, features_of, may_curve, suits }

pub data Options {
  // Multiplies the score's penalty. Above 1, terms need more evidence, and curves are smoother.
  strictness: F64 = 1.0,
  // How much of an effect another term has to imitate to get a warning. It's between 0 and 1.
  warning_share: F64 = 0.8,
  // The most passes that one run of backfitting may take. After that, `fit` fails.
  max_passes: Int = 10_000,
}

pub type Model {
  // The name of the column that's predicted.
  pub readonly outcome: Text,
  // The outcome's mean.
  pub readonly baseline: F64,
  // One for each term, in the order that they were declared, including those that are absent.
  pub readonly effects: List<Effect>,
  // The effects that another term can imitate. Read these before you interpret the curves.
  pub readonly warnings: List<Imitation>,
  pub readonly score: F64,
  // The share of the outcome's variance that's explained in the fitted rows (R squared).
  pub readonly explained: F64,
}

pub fn fit(rows: Dataset, outcome: Str, terms: [Term], options: Options) -> Model fails Problem {
  claim if succeeds {
    result.effects.size == terms.size
      and every i, term in terms { is_fitted_to(result.effects[i], term, rows) }
  }

  claim if succeeds {
    every i, term in terms { allows_shape(term, result.effects[i].shape) }
  }

  claim if succeeds {
    every effect in result.effects { has_no_row_in_gap(effect, rows) }
  }

  claim if succeeds {
    every warning in result.warnings { warning.share >= options.warning_share }
  }

  // Each effect's comparison was made against this very model.
  claim if succeeds {
    every effect in result.effects { effect.scores.of(effect.shape) == result.score }
  }

  check_request(outcome, terms, options)
  target = standardize(rows, outcome)
  for term in terms { check_by_column(term, terms, rows) }
  var features = terms.map(term => features_of(term, rows))
  prove every i, term in terms { suits(features[i], term, rows) }
  categories = terms.map(term => categories_of(term, rows))
  var settings = List.filled_by(terms.size, i => settings_for(features[i], may_curve(terms[i])))
  var splits = Map<Int, Split>()
  for i, term in terms {
    column = term.by_column else continue
    if categories[i].is_empty() { continue }
    splits[i] = Split {
      column,
      categories: List.filled_by(categories[i].size, j => settings.size + j),
    }

    settings[i].push(split_setting)
    for category in categories[i] {
      local = Features.local(category.local)
      settings.push(settings_for(local, may_curve(term)))
      features.push(local)
    }
  }

  search = Search {
    backfitter: Backfitter(features, target.values, options.max_passes),
    scorer: Scorer { row_count: rows.row_count, strictness: options.strictness },
    settings,
    splits,
  }

  best = search.best()
  coefficients = best.trial.curves.map(curve => curve.map(value => value * target.scale))
  freedoms =
    List.filled_by(best.scores.size, i => search.settings[i][best.trial.choices[i]].freedom)
  effects = List.filled_by(terms.size, i => {
    input = terms[i].input
    if best.scores[i].winner() != :split {
      return fitted_effect(input, rows, features[i], coefficients[i], best.scores[i], freedoms[i])
    }

    split = search.splits[i]
    parts = List.filled_by(categories[i].size, j => {
      at = split.categories[j]
      category_effect(input, categories[i][j], coefficients[at], best.scores[at], freedoms[at])
    })

    split_effect(input, split.column, parts, best.scores[i])
  })

  prove every i, term in terms {
    effects[i].input == term.input and is_made_from(effects[i], features[i])
  }

  // Without this step, the claim on shapes needs a long search.
  prove every i, term in terms { can_take(features[i], may_curve(term), effects[i].shape) }
  Model {
    outcome,
    baseline: target.mean,
    effects,
    warnings: imitations(
      Fit { search, terms, categories, curves: best.trial.curves },
      options.warning_share,
    ),
    score: best.trial.score,
    explained: search.backfitter.explained(best.trial.curves),
  }
}

fn check_request(outcome: Str, terms: [Term], options: Options) fails Problem {
  // The upper limit keeps every score finite.
  if not (0.0 < options.strictness <= 1e100) { fail :bad_option("strictness") }
  if not (0.0 < options.warning_share < 1.0) { fail :bad_option("warning_share") }
  if options.max_passes < 1 { fail :bad_option("max_passes") }

  var inputs = Set<Text>()
  for term in terms {
    if term.input == outcome { fail :outcome_as_input(outcome) }
    if inputs.has(term.input) { fail :duplicate_term(term.input) }
    inputs.add(term.input)
  }
}

// The outcome is mean + scale * values, where the values have length 1 unless they're all zero.
data Standardized { mean: F64, scale: F64, values: List<F64> }

fn standardize(dataset: Dataset, outcome: Str) -> Standardized fails Problem {
  numbers = dataset.numbers(outcome)
  if numbers.is_empty() { fail :no_rows }

  // Working on positions keeps the squares from overflowing or vanishing.
  span = Span.around(numbers) else fail :overflow(outcome)
  var values = numbers.map(number => span.position(number))
  if span.width() == 0.0 { return Standardized { mean: span.low, scale: 0.0, values } }

  center = math.sum(values) / F64(values.size)
  for edit value in values { value -= center }
  length = math.dot(values, values).sqrt()
  for edit value in values { value /= length }
  scale = length * span.width()
  if not scale.is_finite() { fail :overflow(outcome) }
  Standardized { mean: span.low + center * span.width(), scale, values }
}

pub fn Model.effect(self, input: Str) -> read Effect? {
  @effects.first_where(effect => effect.input == input)
}
