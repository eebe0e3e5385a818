// Rules that relate one call of the package to another.
part of model

// The plotted curve shows what predictions really use: a row whose input is at one of its points,
// or in one of its categories, gets exactly that amount, and a point's support.
pub proof fn curve_shows_contribution(
  model: Model,
  rows: Dataset,
  row: Int,
  term: Int,
  steps: Int,
) {
  require 0 <= row < rows.row_count, 0 <= term < retained(model).size, steps >= 1

  spec effect = retained(model)[term]
  claim if model.predict_allowing_unseen(rows) returns predictions
      and effect.curve(steps) returns curve {
    shows(curve, effect.input, rows, row, predictions[row].contributions[term])
  }

  claim if model.predict(rows) returns predictions and effect.curve(steps) returns curve {
    shows(curve, effect.input, rows, row, predictions[row].contributions[term])
  }
}

// So does the curve of the category that a split effect's contribution names.
pub proof fn category_curve_shows_contribution(
  model: Model,
  rows: Dataset,
  row: Int,
  term: Int,
  steps: Int,
) {
  require 0 <= row < rows.row_count, 0 <= term < retained(model).size, steps >= 1

  spec effect = retained(model)[term]
  claim if model.predict_allowing_unseen(rows) returns predictions
      and predictions[row].contributions[term].category() is some(name)
      and effect.category(name) is some(own)
      and own.curve(steps) returns curve {
    shows(curve, effect.input, rows, row, predictions[row].contributions[term])
  }
}

spec fn shows(curve: Curve, input: Str, rows: Dataset, row: Int, part: Contribution) -> Bool {
  match curve {
    :points(points) => shows_at(points, rows.number_at(input, row), part)
    :levels(levels) => every level in levels {
      if rows.category_at(input, row) == level.category { identical(level.amount, part.amount) }
    }
    :split(curves) => every own in curves {
      if part.category() == own.category { shows_at(own.points, rows.number_at(input, row), part) }
    }
  }
}

spec fn shows_at(points: [Point], x: F64?, part: Contribution) -> Bool {
  every point in points {
    if identical(x, some(point.x)) {
      identical(point.amount, part.amount) and point.support == part.support
    }
  }
}

// A number that was in the fitted rows is always observed, and so is never said to be in a gap. For
// a split effect, that goes for the rows of the same category.
pub proof fn fitted_numbers_are_observed(
  history: Dataset,
  outcome: Str,
  terms: [Term],
  options: Options,
  term: Int,
  rows: Dataset,
  row: Int,
  support: Support,
) {
  require 0 <= term < terms.size

  claim if fit(history, outcome, terms, options) returns model
      and model.effects[term].is_retained()
      and repeats_fitted_row(model.effects[term], history, rows, row)
      and has_its_support(model.effects[term], rows, row, support) {
    support == :observed
  }
}

// If any term's column holds a category that wasn't in the fitted rows, `predict` gives no
// answer. Nor is a category that was in them ever called unseen.
pub proof fn unseen_means_not_fitted(
  history: Dataset,
  outcome: Str,
  terms: [Term],
  options: Options,
  rows: Dataset,
  row: Int,
  term: Int,
) {
  require 0 <= row < rows.row_count, 0 <= term < terms.size

  claim if fit(history, outcome, terms, options) returns model
      and history.categories(terms[term].input) returns seen
      and rows.category_at(terms[term].input, row) is some(category) {
    is_unseen(model.effects[term], rows, row) == not seen.has(category)
      and (seen.has(category) or not (model.predict(rows) returns _))
  }

  if fit(history, outcome, terms, options) returns model {
    // The effect holds just the categories of its fitted column.
    holds_fitted_categories(model.effects[term], terms[term], history, rows, row)
  }
}

// The same goes for the column that a term is by. If the term is split, its contribution is marked
// for just those categories, and is 0.
pub proof fn unseen_by_column_is_told(
  history: Dataset,
  outcome: Str,
  terms: [Term],
  options: Options,
  rows: Dataset,
  row: Int,
  term: Int,
) {
  require 0 <= row < rows.row_count, 0 <= term < terms.size

  claim if fit(history, outcome, terms, options) returns model
      and terms[term].by_column is some(column)
      and history.categories(column) returns seen
      and rows.category_at(column, row) is some(category) {
    effect = model.effects[term]
    (seen.has(category) or not (model.predict(rows) returns _))
      and if effect.shape == :split {
        has_no_amount(effect, rows, row) == not seen.has(category)
          and (seen.has(category) or amount_in(effect, rows, row) == 0.0)
      }
  }

  if terms[term].by_column is some(column)
      and terms.find_where(other => other.input == column) is some(by) {
    unseen_means_not_fitted(history, outcome, terms, options, rows, row, by)
  }
}

proof fn holds_fitted_categories(
  effect: Effect,
  term: Term,
  history: Dataset,
  rows: Dataset,
  row: Int,
) {
  require is_fitted_to(effect, term, history)

  claim if history.categories(term.input) returns seen
      and rows.category_at(term.input, row) is some(category) {
    is_unseen(effect, rows, row) == not seen.has(category)
  }
}

// An effect reads exactly 0 at its reference, whatever references were set before or after it.
pub proof fn reads_zero_at_reference(model: Model, rows: Dataset, row: Int, term: Int) {
  require 0 <= row < rows.row_count, 0 <= term < retained(model).size

  spec effect = retained(model)[term]
  spec is_at_reference =
    effect.reference is some(reference) and is_at(reference, effect.input, rows, row)
  claim if is_at_reference and model.predict_allowing_unseen(rows) returns predictions {
    predictions[row].contributions[term].amount == 0.0
  }

  claim if is_at_reference and model.predict(rows) returns predictions {
    predictions[row].contributions[term].amount == 0.0
  }

  amount_at_reference(effect, rows, row)
}

// Every amount is what a user would get by hand, from the effect without a reference: its amount in
// that row, less its amount in a row that's at the reference. That goes for an unseen category too.
pub proof fn amounts_are_differences(
  model: Model,
  input: Str,
  reference: Reference,
  term: Int,
  rows: Dataset,
  row: Int,
  origin: Int,
) {
  require model.effects.find_where(effect => effect.input == input) == term
  require model.effects[term].reference is none, is_at(reference, input, rows, origin)

  spec effect = model.effects[term]
  claim if model.measured_from(input, reference) returns measured {
    identical(
      amount_in(measured.effects[term], rows, row),
      amount_in(effect, rows, row) - amount_in(effect, rows, origin),
    )
  }

  if model.measured_from(input, reference) returns measured {
    amount_from_reference(measured.effects[term], effect, reference, rows, row, origin)
  }
}

// A second reference for an input gives the very model that it would have given as the first.
pub proof fn second_reference_replaces_first(
  model: Model,
  input: Str,
  first: Reference,
  second: Reference,
) {
  claim if model.measured_from(input, first) returns earlier
      and model.measured_from(input, second) returns direct {
    earlier.measured_from(input, second) returns replaced and identical(replaced, direct)
  }
}

// References for two inputs give the very same model in either order.
pub proof fn references_go_in_any_order(
  model: Model,
  a: Str,
  of_a: Reference,
  b: Str,
  of_b: Reference,
) {
  require a != b

  claim if model.measured_from(a, of_a) returns with_a
      and with_a.measured_from(b, of_b) returns a_first {
    model.measured_from(b, of_b) returns with_b
      and with_b.measured_from(a, of_a) returns b_first
      and identical(a_first, b_first)
  }
}
