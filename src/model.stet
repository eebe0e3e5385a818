// A fitted model, and how it's made from data.
part prediction, laws

import math
import ./backfit { Backfitter }
import ./components { Components }
import ./dataset { Dataset }
import ./effect {
  Contribution, Curve, Effect, Estimate, Point, Reference, Unseen, amount_in, category_effect,
  contribution, fitted_effect, has_input, has_no_row_in_gap, is_fitted_to, is_out_of_range,
  is_unseen, split_effect, has_its_support, repeats_fitted_row, has_no_amount, names_its_category,
  categories_score, is_category_from, is_fitted_category, Support, unseen_in, baseline_of,
  with_reference, accepts_reference, is_remeasured, is_at, amount_at_reference,
  amount_from_reference,
}
import ./imitation { Fit, Imitation, imitations }
import ./problem { Problem }
import ./score { Scorer }
import ./selection { Search }
import ./span { Span }
import ./term { Term, allows_shape, check_by_column, has_sound_by_column }

pub data Options {
  // Multiplies the score's penalty. Above 1, terms need more evidence, and curves are smoother.
  strictness: F64 = 1.0,
  // How much of an effect another term has to imitate to get a warning. It's between 0 and 1.
  warning_share: F64 = 0.8,
  // The most passes that one run of backfitting may take. After that, `fit` fails.
  max_passes: Int = 10_000,
}

pub type Model {
  // The name of the column that's predicted.
  pub readonly outcome: Text,
  // The outcome's mean, plus what each effect added at its reference before it had one.
  pub readonly baseline: F64,
  // One for each term, in the order that they were declared, including those that are absent.
  pub readonly effects: List<Effect>,
  // The effects that another term can imitate. Read these before you interpret the curves.
  pub readonly warnings: List<Imitation>,
  pub readonly score: F64,
  // The share of the outcome's variance that's explained in the fitted rows (R squared).
  pub readonly explained: F64,
  // The outcome's mean, and the distance from its smallest value to its largest.
  mean: F64,
  range: F64,
}

pub fn fit(rows: Dataset, outcome: Str, terms: [Term], options: Options) -> Model fails Problem {
  claim if succeeds {
    result.effects.size == terms.size
      and every i, term in terms { is_fitted_to(result.effects[i], term, rows) }
  }

  claim if succeeds {
    every i, term in terms { allows_shape(term, result.effects[i].shape) }
  }

  claim if succeeds {
    every effect in result.effects { has_no_row_in_gap(effect, rows) }
  }

  claim if succeeds {
    every warning in result.warnings { warning.share >= options.warning_share }
  }

  claim if succeeds {
    every effect in result.effects { effect.reference is none }
  }

  // Each effect's comparison was made against this very model.
  claim if succeeds {
    every effect in result.effects { effect.scores.of(effect.shape) == result.score }
  }

  claim if succeeds {
    every effect in result.effects { categories_score(effect, result.score) }
  }

  claim if succeeds {
    every term in terms { has_sound_by_column(term, terms, rows) }
  }

  check_request(outcome, terms, options)
  target = standardize(rows, outcome)
  for term in terms { check_by_column(term, terms, rows) }
  components = Components(terms, rows)
  backfitter = Backfitter(components.features, target.values, options.max_passes)
  scorer = Scorer { row_count: rows.row_count, strictness: options.strictness }
  search = Search(backfitter, scorer, components.settings, components.splits)
  best = search.best()
  if search.too_alike(best.trial, terms.size) is some((a, b)) {
    fail :too_alike(terms[a].input, terms[b].input)
  }

  estimates = List.filled_by(best.scores.size, i => Estimate {
    coefficients: best.trial.curves[i].map(coefficient => coefficient * target.scale),
    scores: best.scores[i],
    freedom: search.settings[i][best.trial.choices[i]].freedom,
  })

  effects = effects_of(terms, rows, components, estimates, best.trial.score)
  finished = Fit(search, terms, components.categories, best.trial)
  Model {
    outcome,
    baseline: target.mean,
    effects,
    warnings: imitations(finished, options.warning_share),
    score: best.trial.score,
    explained: best.trial.explained,
    mean: target.mean,
    range: target.range,
  }
}

// There's an estimate for each component, and the score is the model's.
fn effects_of(
  terms: [Term],
  rows: Dataset,
  components: Components,
  estimates: [Estimate],
  score: F64,
) -> List<Effect> fails Problem {
  proved require every i, term in terms { components.suit(i, term, rows) }
  proved require are_offered(estimates, components, score)

  claim if succeeds {
    result.size == terms.size and every i, term in terms {
      is_fitted_to(result[i], term, rows) and allows_shape(term, result[i].shape)
    }
  }

  claim if succeeds {
    every effect in result {
      has_no_row_in_gap(effect, rows)
        and effect.reference is none
        and effect.scores.of(effect.shape) == score
        and categories_score(effect, score)
    }
  }

  List.filled_by(terms.size, i => effect_of(terms[i], i, rows, components, estimates, score))
}

// The term is the i-th.
fn effect_of(
  term: Term,
  i: Int,
  rows: Dataset,
  components: Components,
  estimates: [Estimate],
  score: F64,
) -> Effect fails Problem {
  proved require components.suit(i, term, rows)
  proved require are_offered(estimates, components, score)

  claim if succeeds {
    is_fitted_to(result, term, rows) and has_no_row_in_gap(result, rows)
  }

  claim if succeeds {
    allows_shape(term, result.shape) and result.reference is none
  }

  claim if succeeds {
    result.scores.of(result.shape) == score and categories_score(result, score)
  }

  if estimates[i].scores.winner() != :split {
    return fitted_effect(term.input, rows, components.features.value[i], estimates[i])
  }

  split = components.splits[i]
  parts = List.filled_by(components.categories[i].size, j => {
    category_effect(term.input, components.categories[i][j], estimates[split.categories[j]])
  })

  prove every j, part in parts { part.category == components.categories[i][j].name }
  prove every part in parts { part.shape != :split and allows_shape(term, part.shape) }
  prove every part in parts { part.scores.of(part.shape) == score }
  prove if rows.categories(split.column) returns names and rows.numbers(term.input) returns xs {
    every part in parts { is_fitted_category(part, term, names, xs) }
  }

  prove if rows.categories(split.column) returns names {
    every name in names {
      any part in parts { part.category == name }
    }
  }

  split_effect(term.input, split.column, parts, estimates[i].scores)
}

// Each component won with this score, in a shape that one of its settings has.
spec fn are_offered(estimates: [Estimate], components: Components, score: F64) -> Bool {
  estimates.size == components.settings.size and every at, estimate in estimates {
    estimate.scores.of(estimate.scores.winner()) == score
      and components.settings[at].any(setting => setting.shape == estimate.scores.winner())
  }
}

fn check_request(outcome: Str, terms: [Term], options: Options) fails Problem {
  // The upper limit keeps every score finite.
  if not (0.0 < options.strictness <= 1e100) { fail :bad_option("strictness") }
  if not (0.0 < options.warning_share < 1.0) { fail :bad_option("warning_share") }
  if options.max_passes < 1 { fail :bad_option("max_passes") }

  var inputs = Set<Text>()
  for term in terms {
    if term.input == outcome { fail :outcome_as_input(outcome) }
    if inputs.has(term.input) { fail :duplicate_term(term.input) }
    inputs.add(term.input)
  }
}

// The outcome is mean + scale * values, where the values have length 1 unless they're all zero.
data Standardized { mean: F64, range: F64, scale: F64, values: List<F64> }

fn standardize(dataset: Dataset, outcome: Str) -> Standardized fails Problem {
  numbers = dataset.numbers(outcome)
  if numbers.is_empty() { fail :no_rows }

  // Working on positions keeps the squares from overflowing or vanishing.
  span = Span.around(numbers) else fail :overflow(outcome)
  var values = numbers.map(number => span.position(number))
  if span.width() == 0.0 {
    return Standardized { mean: span.low, range: 0.0, scale: 0.0, values }
  }

  center = math.sum(values) / F64(values.size)
  for edit value in values { value -= center }
  length = math.dot(values, values).sqrt()
  for edit value in values { value /= length }
  scale = length * span.width()
  if not scale.is_finite() { fail :overflow(outcome) }
  Standardized { mean: span.low + center * span.width(), range: span.width(), scale, values }
}

pub fn Model.effect(self, input: Str) -> read Effect? {
  @effects.first_where(effect => effect.input == input)
}

// The same model, with this input's effect measured from the reference, in place of its average or
// an earlier reference. The baseline takes up the change, so predictions keep their values.
pub fn Model.measured_from(self, input: Str, reference: Reference) -> Model fails Problem {
  spec named = @effects.find_where(effect => effect.input == input)

  claim succeeds == (named is some(i) and accepts_reference(@effects[i], reference, @range))
  claim if succeeds {
    result.effects.size == @effects.size and every i, effect in @effects {
      if named == i {
        is_remeasured(result.effects[i], effect, reference)
      } else {
        identical(result.effects[i], effect)
      }
    }
  }

  claim if succeeds {
    identical(result, Model { ..self, baseline: result.baseline, effects: result.effects })
  }

  at = @effects.find_where(effect => effect.input == input) else fail :no_term(input)
  var effects = copy @effects
  effects[at] = with_reference(@effects[at], reference, @range)
  Model { ..self, baseline: baseline_of(@mean, effects), effects }
}
