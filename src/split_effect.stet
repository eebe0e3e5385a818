// An effect that's split, and its effect in each category.
part of effect

// A category's effect averages zero over that category's rows, and adds nothing in the others.
pub type CategoryEffect {
  pub readonly category: Text,
  // It's absent, straight or curved.
  pub readonly shape: Shape,
  // The comparison that decided the shape. The term is split in all of these models.
  pub readonly scores: Scores,
  pub readonly freedom: F64,
  profile: Profile,
}
  claim @scores.is_earned(@shape)
  claim @profile.is_drawn_as(@shape)

pub CategoryEffect is Shown {
  fn text(self) -> Text {
    slope = if @slope() is some(rise) { ", slope: {rise}" } else { "" }
    "\"{@category}\" is {@shape} (freedom: {@freedom}{slope}, scores: {@scores})"
  }
}

pub fn category_effect(input: Str, category: Category, estimate: Estimate) -> CategoryEffect
    fails Problem {
  Estimate { coefficients, scores, freedom } = estimate
  shape = scores.winner()
  profile = fitted_profile(category.local.modes, category.values, coefficients, shape)
  if not profile.is_finite() { fail :overflow(input) }
  CategoryEffect { category: category.name, shape, scores, freedom, profile }
}

pub fn split_effect(input: Str, column: Str, parts: [CategoryEffect], scores: Scores) -> Effect {
  proved require scores.winner() == :split

  Effect {
    input,
    shape: :split,
    scores,
    freedom: parts.sum(part => part.freedom),
    form: :split(column, Map.of(parts, part => (part.category, part))),
  }
}

pub fn Effect.is_split(self) -> Bool { @shape == :split }

// Each category's effect, in the order that they first appeared. There are none unless it's split.
pub fn Effect.categories(self) -> List<CategoryEffect> {
  if @form is :split(_, parts) { parts.values() } else { [] }
}

pub fn Effect.category(self, name: Str) -> read CategoryEffect? {
  if @form is :split(_, parts) { parts.get(name) } else { none }
}

// The change in the outcome for each unit of the input, if the effect is straight.
pub fn CategoryEffect.slope(self) -> F64? { @profile.slope() }

// Points like those of `Effect.curve`, over the range of the category's own rows.
pub fn CategoryEffect.curve(self, steps: Int = 8) -> Curve {
  require steps >= 1

  claim result is :points(points) and @profile.is_plotted_by(points, steps)

  :points(@profile.plot(steps))
}
