// Measuring an effect from a value that the user chooses.
part of effect

// An offset is added to the baseline and taken off a contribution, which rounds the prediction by
// about 1e-16 of it. At this many times the outcome's range, that's under a millionth of the range.
const most_ranges = 1e9

// Adding this much to a finite float never overflows it.
const largest_offset = 1e290

// It's a number for a smooth, straight or cyclic term, and a category for a categorical one.
pub type Reference = number(F64) | category(Text)

pub Reference is Shown {
  fn text(self) -> Text {
    match self {
      :number(x) => "{x}"
      :category(name) => "\"{name}\""
    }
  }
}

pub fn with_reference(effect: Effect, reference: Reference, outcome_range: F64) -> Effect
    fails Problem {
  input = effect.input
  offset = match (effect.form, reference) {
    (:numbers(profile), :number(x)) => {
      if not x.is_finite() { fail :reference_not_finite(input) }
      point = profile.point_at(x)

      // Every amount would come from the gap, even those that have to be marked as observed.
      if point.support == :in_gap { fail :reference_in_gap(input) }
      point.amount
    }
    (:categories(amounts), :category(name)) =>
      amounts.get(name) else fail :unseen_reference(input, name)
    (:numbers(_), :category(_)) => fail :reference_not_number(input)
    (:categories(_), :number(_)) => fail :reference_not_category(input)
    (:split(column, _), _) => fail :split_reference(input, column)
  }

  // This refuses a NaN too.
  if not (offset.abs() <= min(most_ranges * outcome_range, largest_offset)) {
    fail :reference_too_far(input)
  }

  Effect { ..effect, reference, offset }
}

// Starting from the mean each time leaves no rounding from a reference that was replaced, or from
// the order that they were given in.
pub fn baseline_of(mean: F64, effects: [Effect]) -> F64 {
  mean + effects.sum(effect => effect.offset)
}
