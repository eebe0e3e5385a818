// One input's fitted effect, in the outcome's units.
part curve

import ./dataset { Dataset }
import ./features { Features }
import ./problem { Problem }
import ./score { Scores, Shape }
import ./span { Span }
import ./spline { Basis }

// An absent effect is a flat line, or zero for each category.
type Form =
  | line(span: Span, at_low: F64, rise: F64)
  | spline(basis: Basis, points: List<F64>)
  | categories(Map<Text, F64>)

// An effect averages zero over the rows that it was fitted to.
pub type Effect {
  pub readonly input: Text,
  pub readonly shape: Shape,
  // The comparison that decided the shape.
  pub readonly scores: Scores,
  // Effective degrees of freedom: 0 if it's absent, 1 for a line, and more the more it bends.
  pub readonly freedom: F64,
  form: Form,
}
  claim @scores.is_earned(@shape)
  claim if @form is :spline(_, _) { @shape == :curved }

// The coefficients are those of the features in use, in the outcome's units.
pub fn fitted_effect(
  input: Str,
  features: Features,
  coefficients: [F64],
  scores: Scores,
  freedom: F64,
) -> Effect fails Problem {
  shape = scores.winner()
  form: Form = match features {
    :spline(modes) => {
      points = modes.combine(coefficients)
      if shape == :curved {
        :spline(modes.basis, points)
      } else {
        line_through(modes.basis, points)
      }
    }
    :groups(groups) => {
      var amounts = Map<Text, F64>()
      for i, name in groups.names {
        amounts[name] = if shape == :absent { 0.0 } else { coefficients[i] * groups.scales[i] }
      }

      :categories(amounts)
    }
  }

  if not form.is_finite() { fail :overflow(input) }
  Effect { input, shape, scores, freedom, form }
}

fn line_through(basis: Basis, points: [F64]) -> Form {
  at_low = basis.blend(basis.span.low).of(points)
  :line(basis.span, at_low, basis.blend(basis.span.high).of(points) - at_low)
}

fn Form.is_finite(self) -> Bool {
  match self {
    :line(span, _, rise) => rise == 0.0 or (rise / span.width()).is_finite()
    :spline(_, points) => points.all(point => point.is_finite())
    :categories(amounts) => amounts.all((_, amount) => amount.is_finite())
  }
}

pub fn Effect.is_retained(self) -> Bool { @shape != :absent }

// The change in the outcome for each unit of the input, if the effect is straight.
pub fn Effect.slope(self) -> F64? {
  if @shape == :straight and @form is :line(span, _, rise) { rise / span.width() } else { none }
}

// What one effect adds to the baseline in one row.
pub data Contribution { input: Text, amount: F64, support: Support }

// Whether the fitted rows back a contribution. A number outside their range is extrapolated, and a
// category that wasn't among them is unseen, and adds nothing.
pub type Support = observed | extrapolated | unseen(category: Text)

// Without this, other projects couldn't print one, since it can hold a string.
pub Support is Shown {
  fn text(self) -> Text {
    match self {
      :observed => "observed"
      :extrapolated => "extrapolated"
      :unseen(category) => "unseen(\"{category}\")"
    }
  }
}

pub fn contribution(effect: Effect, rows: Dataset, row: Int) -> Contribution fails Problem {
  claim if succeeds { result.input == effect.input }
  claim if succeeds {
    (result.support is :unseen(_)) == is_unseen(effect, rows, row)
  }

  input = effect.input
  match effect.form {
    :line(span, at_low, rise) => {
      x = rows.numbers(input)[row]
      Contribution { input, amount: at_low + rise * span.position(x), support: support_in(span, x) }
    }
    :spline(basis, points) => {
      x = rows.numbers(input)[row]
      support = if basis.is_cyclic { Support.observed } else { support_in(basis.span, x) }
      Contribution { input, amount: basis.blend(x).of(points), support }
    }
    :categories(amounts) => {
      category = rows.categories(input)[row]
      match amounts.get(category) {
        some(amount) => Contribution { input, amount, support: :observed }
        none => Contribution { input, amount: 0.0, support: :unseen(category) }
      }
    }
  }
}

fn support_in(span: Span, x: F64) -> Support {
  if span.low <= x <= span.high { :observed } else { :extrapolated }
}

pub spec fn is_unseen(effect: Effect, rows: Dataset, row: Int) -> Bool {
  effect.form is :categories(amounts)
    and rows.category_at(effect.input, row) is some(category)
    and not amounts.has(category)
}
