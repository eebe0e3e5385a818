// Rules that relate one call of the package to another.
part of model

// The plotted curve shows what predictions really use: a row whose input is at one of its points,
// or in one of its categories, gets exactly that amount.
pub proof fn curve_shows_contribution(
  model: Model,
  rows: Dataset,
  row: Int,
  term: Int,
  steps: Int,
) {
  require 0 <= row < rows.row_count, 0 <= term < retained(model).size, steps >= 1

  spec effect = retained(model)[term]
  claim if model.predict_allowing_unseen(rows) returns predictions
      and effect.curve(steps) returns curve {
    shows(curve, effect.input, rows, row, predictions[row].contributions[term].amount)
  }

  claim if model.predict(rows) returns predictions and effect.curve(steps) returns curve {
    shows(curve, effect.input, rows, row, predictions[row].contributions[term].amount)
  }
}

spec fn shows(curve: Curve, input: Str, rows: Dataset, row: Int, amount: F64) -> Bool {
  match curve {
    :points(points) => every point in points {
      if identical(rows.number_at(input, row), some(point.x)) { identical(point.amount, amount) }
    }
    :levels(levels) => every level in levels {
      if rows.category_at(input, row) == level.category { identical(level.amount, amount) }
    }
  }
}
