// One input's fitted effect, in the outcome's units.
part curve, profile, reference, split_effect

import ./category { Category, values_in }
import ./dataset { Dataset }
import ./features { Features }
import ./gaps { Gaps }
import ./modes { Modes }
import ./problem { Problem }
import ./score { Scores, Shape }
import ./span { Span }
import ./spline { Basis }
import ./term { Term, allows_basis, allows_shape, has_categories, has_range, wraps }

// An absent categorical effect is zero for each category.
type Form =
  | numbers(Profile)
  | categories(Map<Text, F64>)
  | split(column: Text, parts: Map<Text, CategoryEffect>)

// An effect is zero at its reference. Without one, it averages zero over the fitted rows.
pub type Effect {
  pub readonly input: Text,
  pub readonly shape: Shape,
  // The comparison that decided the shape.
  pub readonly scores: Scores,
  // Effective degrees of freedom: 0 if it's absent, 1 for a line, and more the more it bends.
  // If it's split, that's the sum over its categories.
  pub readonly freedom: F64,
  // The value that it's measured from, as it was given.
  pub readonly reference: Reference? = none,
  // The form stays as it was fitted. This is its amount at the reference, and is taken off every
  // amount that's read from it.
  offset: F64 = 0.0,
  form: Form,
}
  claim @scores.is_earned(@shape)
  claim if @form is :numbers(profile) { profile.is_drawn_as(@shape) }
  claim (@form is :split(_, _)) == (@shape == :split)
  claim is_offset_of(@offset, @form, @reference)

// What the search found for a term or a category. The coefficients are those of the features in
// use, in the outcome's units.
pub data Estimate { coefficients: List<F64>, scores: Scores, freedom: F64 }

pub fn fitted_effect(input: Str, rows: Dataset, features: Features, estimate: Estimate) -> Effect
    fails Problem {
  proved require estimate.scores.winner() != :split

  claim if succeeds {
    result.input == input and identical(result.scores, estimate.scores)
  }

  claim if succeeds { result.shape == estimate.scores.winner() }
  claim if succeeds { is_made_from(result, features) and result.reference is none }
  claim if succeeds { has_no_row_in_gap(result, rows) }

  Estimate { coefficients, scores, freedom } = estimate
  shape = scores.winner()
  form: Form = match features {
    :spline(modes) => {
      profile = fitted_profile(modes, rows.numbers(input), coefficients, shape)
      if not profile.is_finite() { fail :overflow(input) }
      :numbers(profile)
    }
    :groups(groups) => {
      var amounts = Map<Text, F64>()
      for i, name in groups.names {
        amounts[name] = if shape == :absent { 0.0 } else { coefficients[i] * groups.scales[i] }
      }

      if not amounts.all((_, amount) => amount.is_finite()) { fail :overflow(input) }
      :categories(amounts)
    }
    :local(_) => panic("a term's own features cover every row")
  }

  Effect { input, shape, scores, freedom, form }
}

pub fn Effect.is_retained(self) -> Bool { @shape != :absent }

// The change in the outcome for each unit of the input, if the effect is straight.
pub fn Effect.slope(self) -> F64? {
  if @form is :numbers(profile) { profile.slope() } else { none }
}

// What one effect adds to the baseline in one row.
pub data Contribution {
  input: Text,
  amount: F64,
  support: Support,
  // Read this by `category()`. Without the box, every prediction would take a third more memory.
  boxed_category: Box<Text>? = none,
}

// The row's category, if the effect is split.
pub fn Contribution.category(self) -> Str? {
  if @boxed_category is some(boxed) { boxed.value } else { none }
}

pub Contribution is Shown {
  fn text(self) -> Text {
    place = if @category() is some(category) { " in \"{category}\"" } else { "" }
    "{@input} adds {@amount}{place} ({@support})"
  }
}

// Whether the fitted rows back an amount. A curve's value is in a gap if it's inside a wide stretch
// that has no rows. A number outside their range is extrapolated, and a category that wasn't among
// them is unseen, and counts as average.
pub type Support = observed | in_gap | extrapolated | unseen(category: Text)

// Without this, other projects couldn't print one, since it can hold a string.
pub Support is Shown {
  fn text(self) -> Text {
    match self {
      :observed => "observed"
      :in_gap => "in_gap"
      :extrapolated => "extrapolated"
      :unseen(category) => "unseen(\"{category}\")"
    }
  }
}

pub fn contribution(effect: Effect, rows: Dataset, row: Int) -> Contribution fails Problem {
  require 0 <= row < rows.row_count

  claim succeeds == has_input(effect, rows, row)
  claim if succeeds { result.input == effect.input }
  claim if succeeds { identical(result.amount, amount_in(effect, rows, row)) }
  claim if succeeds {
    (result.support is :unseen(_)) == has_no_amount(effect, rows, row)
  }

  claim if succeeds {
    (result.support is :extrapolated) == is_out_of_range(effect, rows, row)
  }

  claim if succeeds { has_its_support(effect, rows, row, result.support) }
  claim if succeeds { names_its_category(effect, rows, row, result) }
  claim if succeeds and result.support is :unseen(category) {
    rows.category_at(if effect.form is :split(column, _) { column } else { effect.input }, row)
      == category
  }

  proof zero_offset_changes_nothing(fitted_amount_in(effect, rows, row))
  Effect { input, offset, .. } = effect
  match effect.form {
    :numbers(profile) => {
      Point { amount, support, .. } = profile.point_at(rows.numbers(input)[row], offset)
      Contribution { input, amount, support }
    }
    :categories(amounts) => {
      category = rows.categories(input)[row]
      match amounts.get(category) {
        some(amount) => Contribution { input, amount: amount - offset, support: :observed }
        // The fitted average is 0. Negating the offset instead would print as -0.
        none => Contribution { input, amount: 0.0 - offset, support: :unseen(category) }
      }
    }
    :split(column, parts) => {
      x = rows.numbers(input)[row]
      category = rows.categories(column)[row]
      boxed_category = Box.of(Text(category))
      part = parts.get(category)
        else return Contribution { input, amount: 0.0, support: :unseen(category), boxed_category }

      Point { amount, support, .. } = part.profile.point_at(x)
      Contribution { input, amount, support, boxed_category }
    }
  }
}

// A category that an input never had in the fitted rows.
pub data Unseen { input: Text, category: Text }

pub Unseen is Shown {
  fn text(self) -> Text { "{@input} is {@category}, which the model never saw" }
}

// An absent effect has no contribution to mark, but a new category may well differ from the old.
// A split effect leaves this to its column's categorical term, so that the category is listed once.
pub fn unseen_in(effect: Effect, rows: Dataset, row: Int) -> Unseen? {
  claim (result is not none) == is_unseen(effect, rows, row)
  claim if result is some(unseen) {
    unseen.input == effect.input and rows.category_at(effect.input, row) == unseen.category
  }

  :categories(amounts) = effect.form else return none
  category = try rows.category_at(effect.input, row)
  if amounts.has(category) { none } else { Unseen { input: effect.input, category } }
}

pub spec fn is_unseen(effect: Effect, rows: Dataset, row: Int) -> Bool {
  effect.form is :categories(amounts)
    and rows.category_at(effect.input, row) is some(category)
    and not amounts.has(category)
}

// The row's category is one that this categorical or split effect never saw.
pub spec fn has_no_amount(effect: Effect, rows: Dataset, row: Int) -> Bool {
  if effect.form is :split(column, parts) {
    rows.category_at(column, row) is some(category) and not parts.has(category)
  } else {
    is_unseen(effect, rows, row)
  }
}

// The line or curve that applies to a row. For a split effect, it's that of the row's category.
spec fn profile_in(effect: Effect, rows: Dataset, row: Int) -> Profile? {
  match effect.form {
    :numbers(profile) => profile
    :categories(_) => none
    :split(column, parts) => parts.get(try rows.category_at(column, row))?.profile
  }
}

pub spec fn is_out_of_range(effect: Effect, rows: Dataset, row: Int) -> Bool {
  profile_in(effect, rows, row) is some(profile)
    and rows.number_at(effect.input, row) is some(x)
    and profile.is_out_of_range(x)
}

pub spec fn has_its_support(effect: Effect, rows: Dataset, row: Int, support: Support) -> Bool {
  profile = profile_in(effect, rows, row) else return true
  x = rows.number_at(effect.input, row) else return true
  support == profile.support_at(x)
}

pub spec fn names_its_category(
  effect: Effect,
  rows: Dataset,
  row: Int,
  part: Contribution,
) -> Bool {
  if effect.form is :split(column, _) {
    part.category() is some(name) and rows.category_at(column, row) == name
  } else {
    part.category() is none
  }
}

// Whether the row has a value of the kind that the effect needs.
pub spec fn has_input(effect: Effect, rows: Dataset, row: Int) -> Bool {
  match effect.form {
    :numbers(_) => rows.number_at(effect.input, row) is not none
    :categories(_) => rows.category_at(effect.input, row) is not none
    :split(column, _) =>
      rows.number_at(effect.input, row) is not none and rows.category_at(column, row) is not none
  }
}

// What an effect adds in a row. It depends on nothing but that row's value of its own input, and
// its category if the effect is split.
pub spec fn amount_in(effect: Effect, rows: Dataset, row: Int) -> F64 {
  opaque

  fitted_amount_in(effect, rows, row) - effect.offset
}

// The same, measured from the average whether or not there's a reference.
spec fn fitted_amount_in(effect: Effect, rows: Dataset, row: Int) -> F64 {
  if rows.number_at(effect.input, row) is some(x) {
    return profile_in(effect, rows, row)?.amount_at(x) else 0.0
  }

  category = rows.category_at(effect.input, row) else return 0.0
  fitted_amount_for(effect, category) else 0.0
}

// The row's number is one that the effect was fitted to, and if it's split, in the row's category.
pub spec fn repeats_fitted_row(effect: Effect, history: Dataset, rows: Dataset, row: Int) -> Bool {
  x = rows.number_at(effect.input, row) else return false
  history.numbers(effect.input) returns xs
    and if effect.form is :split(column, _) {
      history.categories(column) returns names
        and rows.category_at(column, row) is some(name)
        and any fitted in values_in(name, names, xs) { identical(fitted, x) }
    } else {
      any fitted in xs { identical(fitted, x) }
    }
}

pub spec fn has_no_row_in_gap(effect: Effect, rows: Dataset) -> Bool {
  if effect.form is :numbers(profile) and rows.numbers(effect.input) returns xs {
    profile.has_none_in_gap(xs)
  } else {
    true
  }
}

spec fn fitted_amount_for(effect: Effect, category: Str) -> F64? {
  if effect.form is :categories(amounts) { amounts.get(category) } else { none }
}

pub spec fn is_made_from(effect: Effect, features: Features) -> Bool {
  match (effect.form, features) {
    (:numbers(profile), :spline(modes)) => profile.is_made_from(modes.basis)
    (:categories(amounts), :groups(groups)) => every category: Text {
      amounts.has(category) == groups.names.has(category)
    }
    else => false
  }
}

// The effect covers just the range or the categories that the term's column has in these rows, and
// a curve has the segments that the term asks for.
pub spec fn is_fitted_to(effect: Effect, term: Term, rows: Dataset) -> Bool {
  effect.input == term.input and match effect.form {
    :numbers(profile) => rows.numbers(term.input) returns xs and profile.is_fitted_to(term, xs)
    :categories(amounts) => has_categories(term, amounts.keys(), rows)
    :split(column, parts) => are_fitted_to(parts, term, column, rows)
  }
}
