// An effect that's split, and its effect in each category.
part of effect

// A category's effect averages zero over that category's rows, and adds nothing in the others.
pub type CategoryEffect {
  pub readonly category: Text,
  // It's absent, straight or curved.
  pub readonly shape: Shape,
  // The comparison that decided the shape. The term is split in all of these models.
  pub readonly scores: Scores,
  pub readonly freedom: F64,
  profile: Profile,
}
  claim @scores.is_earned(@shape)
  claim @profile.is_drawn_as(@shape)

pub CategoryEffect is Shown {
  fn text(self) -> Text {
    slope = if @slope() is some(rise) { ", slope: {rise}" } else { "" }
    "\"{@category}\" is {@shape} (freedom: {@freedom}{slope}, scores: {@scores})"
  }
}

pub fn category_effect(input: Str, category: Category, estimate: Estimate) -> CategoryEffect
    fails Problem {
  claim if succeeds { is_category_from(result, category, estimate) }

  Estimate { coefficients, scores, freedom } = estimate
  shape = scores.winner()
  profile = fitted_profile(category.local.modes, category.values, coefficients, shape)
  if not profile.is_finite() { fail :overflow(input) }
  CategoryEffect { category: category.name, shape, scores, freedom, profile }
}

pub fn split_effect(input: Str, column: Str, parts: [CategoryEffect], scores: Scores) -> Effect {
  proved require scores.winner() == :split

  claim result.input == input and result.shape == :split and identical(result.scores, scores)
  claim is_split_into(result, column, parts) and result.reference is none

  Effect {
    input,
    shape: :split,
    scores,
    freedom: parts.sum(part => part.freedom),
    form: :split(column, Map.of(parts, part => (part.category, part))),
  }
}

pub fn Effect.is_split(self) -> Bool { @shape == :split }

// Each category's effect, in the order that they first appeared. There are none unless it's split.
pub fn Effect.categories(self) -> List<CategoryEffect> {
  if @form is :split(_, parts) { parts.values() } else { [] }
}

pub fn Effect.category(self, name: Str) -> read CategoryEffect? {
  if @form is :split(_, parts) { parts.get(name) } else { none }
}

// The change in the outcome for each unit of the input, if the effect is straight.
pub fn CategoryEffect.slope(self) -> F64? { @profile.slope() }

// Points like those of `Effect.curve`, over the range of the category's own rows.
pub fn CategoryEffect.curve(self, steps: Int = 8) -> Curve {
  require steps >= 1

  claim result is :points(points) and @profile.is_plotted_by(points, steps, 0.0)

  :points(@profile.plot(steps))
}

pub spec fn is_category_from(part: CategoryEffect, category: Category, estimate: Estimate) -> Bool {
  part.category == category.name
    and identical(part.scores, estimate.scores)
    and part.shape == estimate.scores.winner()
    and part.profile.is_made_from(category.local.modes.basis)
    and part.profile.has_none_in_gap(category.values)
}

pub spec fn is_split_into(effect: Effect, column: Str, parts: [CategoryEffect]) -> Bool {
  effect.form is :split(own_column, by_name)
    and own_column == column
    and parts.all(part => by_name.has(part.category))
    and every name, own in by_name {
      own.category == name and any part in parts { identical(part, own) }
    }
}

// There's an effect for each category in the column, and for no other. Each covers just the range
// of its own rows, has none of them in a gap, and has a shape that the term allows.
spec fn are_fitted_to(
  parts: Map<Text, CategoryEffect>,
  term: Term,
  column: Str,
  rows: Dataset,
) -> Bool {
  term.by_column == column
    and rows.categories(column) returns names
    and rows.numbers(term.input) returns xs
    and names.all(name => parts.has(name))
    and every name, part in parts {
      part.category == name and is_fitted_category(part, term, names, xs)
    }
}

pub spec fn is_fitted_category(part: CategoryEffect, term: Term, names: [Text], xs: [F64]) -> Bool {
  names.has(part.category)
    and part.shape != :split
    and allows_shape(term, part.shape)
    and part.profile.is_fitted_to(term, values_in(part.category, names, xs))
    and part.profile.has_none_in_gap(values_in(part.category, names, xs))
}

// The winning score of each category's comparison is this one.
pub spec fn categories_score(effect: Effect, score: F64) -> Bool {
  if effect.form is :split(_, parts) {
    every _, part in parts { part.scores.of(part.shape) == score }
  } else {
    true
  }
}
