// An effect as points to plot.
part of effect

// Points are in order of x, and are meant to be joined by lines. Levels, and the curves of a split
// effect, are in the order that their categories first appeared in the rows.
pub type Curve = points(List<Point>) | levels(List<Level>) | split(List<CategoryCurve>)

pub Curve is Shown {
  fn text(self) -> Text {
    match self {
      :points(points) => "points {points}"
      :levels(levels) => "levels {levels}"
      :split(curves) => "split {curves}"
    }
  }
}

// A point has the amount and the support that a prediction at its x would have.
pub data Point { x: F64, amount: F64, support: Support }

pub Point is Shown {
  fn text(self) -> Text { "x = {@x} adds {@amount} ({@support})" }
}

pub data Level { category: Text, amount: F64 }

pub Level is Shown {
  fn text(self) -> Text { "\"{@category}\" adds {@amount}" }
}

pub data CategoryCurve { category: Text, points: List<Point> }

pub CategoryCurve is Shown {
  fn text(self) -> Text { "\"{@category}\" has points {@points}" }
}

// The effect over the range that was fitted, or over one whole period. A curved one gets this many
// steps in each segment, so it has most points where it can bend most. A straight one gets its two
// ends, and an absent one is zero throughout.
pub fn Effect.curve(self, steps: Int = 8) -> Curve {
  require steps >= 1

  claim if @form is :numbers(profile) {
    result is :points(points) and profile.is_plotted_by(points, steps, @offset)
  }

  claim if @form is :split(_, parts) {
    result is :split(curves)
      and curves.map(curve => curve.category) == parts.keys()
      and every curve in curves {
        parts.get(curve.category) is some(part)
          and part.profile.is_plotted_by(curve.points, steps, 0.0)
      }
  }

  claim (result is :levels(_)) == (@form is :categories(_))
  claim if result is :levels(levels) {
    every level in levels {
      fitted_amount_for(self, level.category) is some(fitted)
        and identical(level.amount, fitted - @offset)
    }
  }

  claim if result is :levels(levels) and @form is :categories(amounts) {
    levels.map(level => level.category) == amounts.keys()
  }

  match @form {
    :numbers(profile) => :points(profile.plot(steps, @offset))
    :categories(amounts) =>
      :levels(amounts.map((category, amount) => Level { category, amount: amount - @offset }))
    :split(_, parts) => :split(parts.map((category, part) => {
      CategoryCurve { category, points: part.profile.plot(steps) }
    }))
  }
}
