// An effect as points to plot.
part of effect

// Points are in order of x, and are meant to be joined by lines. Levels are in the order that their
// categories first appeared in the rows.
pub type Curve = points(List<Point>) | levels(List<Level>)

pub Curve is Shown {
  fn text(self) -> Text {
    match self {
      :points(points) => "points {points}"
      :levels(levels) => "levels {levels}"
    }
  }
}

// A point has the amount and the support that a prediction at its x would have.
pub data Point { x: F64, amount: F64, support: Support }

pub Point is Shown {
  fn text(self) -> Text { "x = {@x} adds {@amount} ({@support})" }
}

pub data Level { category: Text, amount: F64 }

pub Level is Shown {
  fn text(self) -> Text { "\"{@category}\" adds {@amount}" }
}

// The effect over the range that was fitted, or over one whole period. A curved one gets this many
// steps in each segment, so it has most points where it can bend most. A straight one gets its two
// ends, and an absent one is zero throughout.
pub fn Effect.curve(self, steps: Int = 8) -> Curve {
  require steps >= 1

  claim (result is :points(_)) == (range_of(self) is not none)
  claim if result is :points(points) {
    every point in points { identical(point.amount, amount_at(self, point.x)) }
  }

  claim if result is :points(points) {
    every point in points { point.support == support_at(self, point.x) }
  }

  claim if result is :points(points) and range_of(self) is some(span) {
    points.size >= 2 and identical(points[points.size - 1].x, span.high)
  }

  claim if result is :points(points) {
    points.size == 1 + if @form is :spline(basis, _, _) { basis.segment_count() * steps } else { 1 }
  }

  claim if result is :levels(levels) {
    every level in levels {
      identical(amount_for(self, level.category), some(level.amount))
    }
  }

  claim if result is :levels(levels) and @form is :categories(amounts) {
    levels.map(level => level.category) == amounts.keys()
  }

  match @form {
    :line(span, at_low, rise) => :points([span.low, span.high].map(x => {
      Point { x, amount: at_low + rise * span.position(x), support: support_in(span, x) }
    }))
    :spline(basis, points, gaps) => :points(basis.grid(steps).map(x => {
      Point { x, amount: basis.blend(x).of(points), support: curve_support(basis, gaps, x) }
    }))
    :categories(amounts) => :levels(amounts.map((category, amount) => Level { category, amount }))
  }
}
