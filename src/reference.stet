// Measuring an effect from a value that the user chooses.
part of effect

// An offset is added to the baseline and taken off a contribution, which rounds the prediction by
// about 1e-16 of it. At this many times the outcome's range, that's under a millionth of the range.
const most_ranges = 1e9

// Adding this much to a finite float never overflows it.
const largest_offset = 1e290

// It's a number for a smooth, straight or cyclic term, and a category for a categorical one.
pub type Reference = number(F64) | category(Text)

pub Reference is Shown {
  fn text(self) -> Text {
    match self {
      :number(x) => "{x}"
      :category(name) => "\"{name}\""
    }
  }
}

pub fn with_reference(effect: Effect, reference: Reference, outcome_range: F64) -> Effect
    fails Problem {
  claim succeeds == accepts_reference(effect, reference, outcome_range)
  claim if succeeds { is_remeasured(result, effect, reference) }

  input = effect.input
  offset = match (effect.form, reference) {
    (:numbers(profile), :number(x)) => {
      if not x.is_finite() { fail :reference_not_finite(input) }
      point = profile.point_at(x)

      // Every amount would come from the gap, even those that have to be marked as observed.
      if point.support == :in_gap { fail :reference_in_gap(input) }
      point.amount
    }
    (:categories(amounts), :category(name)) =>
      amounts.get(name) else fail :unseen_reference(input, name)
    (:numbers(_), :category(_)) => fail :reference_not_number(input)
    (:categories(_), :number(_)) => fail :reference_not_category(input)
    (:split(column, _), _) => fail :split_reference(input, column)
  }

  // This refuses a NaN too.
  if not (offset.abs() <= min(most_ranges * outcome_range, largest_offset)) {
    fail :reference_too_far(input)
  }

  Effect { ..effect, reference, offset }
}

// Starting from the mean each time leaves no rounding from a reference that was replaced, or from
// the order that they were given in.
pub fn baseline_of(mean: F64, effects: [Effect]) -> F64 {
  mean + effects.sum(effect => effect.offset)
}

// The fitted amount at a reference. There's none unless the reference is a category that was seen,
// or a finite number that isn't in a wide gap, whichever the form is for.
spec fn fitted_amount_at(form: Form, reference: Reference) -> F64? {
  match (form, reference) {
    (:numbers(profile), :number(x)) => if x.is_finite() and profile.support_at(x) != :in_gap {
      profile.amount_at(x)
    } else {
      none
    }
    (:categories(amounts), :category(name)) => amounts.get(name)
    else => none
  }
}

spec fn is_offset_of(offset: F64, form: Form, reference: Reference?) -> Bool {
  given = reference else return identical(offset, 0.0)
  offset.is_finite() and identical(fitted_amount_at(form, given), some(offset))
}

// The limits are those in docs/references.md. They're written out, so that changing the code's
// breaks the proof.
pub spec fn accepts_reference(effect: Effect, reference: Reference, outcome_range: F64) -> Bool {
  fitted_amount_at(effect.form, reference) is some(amount)
    and amount.abs() <= 1e9 * outcome_range
    and amount.abs() <= 1e290
}

// It has this reference, and all that was fitted is as it was.
pub spec fn is_remeasured(effect: Effect, earlier: Effect, reference: Reference) -> Bool {
  identical(effect.reference, some(reference))
    and effect.input == earlier.input
    and effect.shape == earlier.shape
    and identical(effect.scores, earlier.scores)
    and identical(effect.freedom, earlier.freedom)
    and identical(effect.form, earlier.form)
}

// The row's value of the effect's input is the reference.
pub spec fn is_at(reference: Reference, input: Str, rows: Dataset, row: Int) -> Bool {
  match reference {
    :number(x) => identical(rows.number_at(input, row), some(x))
    :category(name) => rows.category_at(input, row) == name
  }
}

// So an effect without a reference gives its fitted amounts, bit for bit.
proof fn zero_offset_changes_nothing(amount: F64) { claim identical(amount - 0.0, amount) }

// A row at the reference has the very amount that the offset was taken from.
pub proof fn amount_at_reference(effect: Effect, rows: Dataset, row: Int) {
  claim if effect.reference is some(reference) and is_at(reference, effect.input, rows, row) {
    amount_in(effect, rows, row) == 0.0
  }
}

pub proof fn amount_from_reference(
  effect: Effect,
  earlier: Effect,
  reference: Reference,
  rows: Dataset,
  row: Int,
  origin: Int,
) {
  require is_remeasured(effect, earlier, reference), earlier.reference is none
  require is_at(reference, earlier.input, rows, origin)

  claim identical(
    amount_in(effect, rows, row),
    amount_in(earlier, rows, row) - amount_in(earlier, rows, origin),
  )

  zero_offset_changes_nothing(fitted_amount_in(earlier, rows, row))
  zero_offset_changes_nothing(fitted_amount_in(earlier, rows, origin))
  prove identical(fitted_amount_in(earlier, rows, origin), effect.offset)
  prove identical(fitted_amount_in(effect, rows, row), fitted_amount_in(earlier, rows, row))
}
