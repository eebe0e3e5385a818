// Predicting new rows with a fitted model.
part of model

// The value is the model's baseline plus the contributions, added in order. There's one for each
// retained term. The unseen categories are those of every term, even one that's absent.
pub data Prediction { value: F64, contributions: List<Contribution>, unseen: List<Unseen> }

pub Prediction is Shown {
  fn text(self) -> Text {
    "{@value} (contributions: {@contributions}, unseen: {@unseen})"
  }
}

// Predicts each row. Only the retained terms need columns. It fails at the first category that the
// model never saw, even in the column of an absent term.
pub fn Model.predict(self, rows: Dataset) -> List<Prediction> fails Problem {
  claim if succeeds { result.size == rows.row_count }
  claim if succeeds {
    every prediction in result { adds_up(self, prediction) }
  }

  claim if succeeds {
    every row in 0..rows.row_count {
      every effect in @effects { not is_unseen(effect, rows, row) }
    }
  }

  claim if succeeds {
    every row, prediction in result { follows_effects(self, rows, row, prediction) }
  }

  // Nothing else is refused.
  claim never panics
  claim succeeds == every row in 0..rows.row_count {
    is_predictable(self, rows, row)
      and every effect in @effects { not is_unseen(effect, rows, row) }
  }

  predictions = @predict_allowing_unseen(rows)
  for row, prediction in predictions {
    if prediction.unseen.first() is some(unseen) {
      fail :unseen_category(unseen.input, unseen.category, row)
    }
  }

  predictions
}

// Like `predict`, but a category that the model never saw counts as average, and is listed in the
// prediction's `unseen`. If it has a contribution, that's marked too, and is the effect's average,
// which is 0 unless the effect has a reference.
pub fn Model.predict_allowing_unseen(self, rows: Dataset) -> List<Prediction> fails Problem {
  claim if succeeds { result.size == rows.row_count }
  claim if succeeds {
    every prediction in result { adds_up(self, prediction) }
  }

  claim if succeeds {
    every row, prediction in result { marks_unseen(self, rows, row, prediction) }
  }

  claim if succeeds {
    every row, prediction in result { lists_unseen(self, rows, row, prediction.unseen) }
  }

  claim if succeeds {
    every row, prediction in result { follows_effects(self, rows, row, prediction) }
  }

  claim never panics
  claim succeeds == every row in 0..rows.row_count { is_predictable(self, rows, row) }

  List.filled_by(rows.row_count, row => @predict_row(rows, row))
}

fn Model.predict_row(self, rows: Dataset, row: Int) -> Prediction fails Problem {
  require 0 <= row < rows.row_count

  claim succeeds == is_predictable(self, rows, row)
  claim if succeeds { follows_effects(self, rows, row, result) }
  claim if succeeds { lists_unseen(self, rows, row, result.unseen) }
  claim if succeeds {
    adds_up(self, result) and marks_unseen(self, rows, row, result)
  }

  var contributions = List<Contribution>(), value = @baseline
  contributions.reserve(@effects.count(effect => effect.is_retained()))
  for at, effect in @effects {
    spec done = @effects[..at].filter(earlier => earlier.shape != :absent)

    invariant contributions.size == done.size
    invariant identical(value, total(@baseline, contributions))
    invariant identical(value, total_in(@baseline, done, rows, row))
    invariant every earlier in done { has_input(earlier, rows, row) }
    invariant every i, earlier in done { contributions[i].input == earlier.input }

    if effect.is_retained() {
      part = contribution(effect, rows, row)
      value += part.amount
      contributions.push(part)
    }
  }

  if not value.is_finite() { fail :overflow(@outcome) }
  Prediction {
    value,
    contributions,
    unseen: @effects.filter_map(effect => unseen_in(effect, rows, row)),
  }
}

spec fn retained(model: Model) -> [Effect] {
  model.effects.filter(effect => effect.shape != :absent)
}

spec fn adds_up(model: Model, prediction: Prediction) -> Bool {
  parts = prediction.contributions
  prediction.value.is_finite()
    and prediction.value == total(model.baseline, parts)
    and parts.size == retained(model).size
    and every i, effect in retained(model) { parts[i].input == effect.input }
}

spec fn total(baseline: F64, parts: [Contribution]) -> F64 {
  last = parts.last() else return baseline
  total(baseline, parts[..parts.size - 1]) + last.amount
}

spec fn marks_unseen(model: Model, rows: Dataset, row: Int, prediction: Prediction) -> Bool {
  parts = prediction.contributions
  parts.size == retained(model).size and every i, effect in retained(model) {
    (parts[i].support is :unseen(_)) == has_no_amount(effect, rows, row)
  }
}

// Each of the row's unseen categories is listed, and nothing else is.
spec fn lists_unseen(model: Model, rows: Dataset, row: Int, listed: [Unseen]) -> Bool {
  model.effects.all(effect => {
    not is_unseen(effect, rows, row) or listed.any(unseen => unseen.input == effect.input)
  })
    and every unseen in listed {
      rows.category_at(unseen.input, row) == unseen.category
        and model.effects.any(
          effect => effect.input == unseen.input and is_unseen(effect, rows, row)
        )
    }
}

spec fn follows_effects(model: Model, rows: Dataset, row: Int, prediction: Prediction) -> Bool {
  parts = prediction.contributions
  parts.size == retained(model).size and every i, effect in retained(model) {
    identical(parts[i].amount, amount_in(effect, rows, row))
      and (parts[i].support is :extrapolated) == is_out_of_range(effect, rows, row)
      and has_its_support(effect, rows, row, parts[i].support)
      and names_its_category(effect, rows, row, parts[i])
  }
}

// The row has a value for each retained term, and their amounts add up to a finite number.
spec fn is_predictable(model: Model, rows: Dataset, row: Int) -> Bool {
  retained(model).all(effect => has_input(effect, rows, row))
    and total_in(model.baseline, retained(model), rows, row).is_finite()
}

spec fn total_in(baseline: F64, effects: [Effect], rows: Dataset, row: Int) -> F64 {
  last = effects.last() else return baseline
  total_in(baseline, effects[..effects.size - 1], rows, row) + amount_in(last, rows, row)
}
