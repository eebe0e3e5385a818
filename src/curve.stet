// An effect as points to plot.
part of effect

// Points are in order of x, and are meant to be joined by lines. Levels are in the order that their
// categories first appeared in the rows.
pub type Curve = points(List<Point>) | levels(List<Level>)

pub data Point { x: F64, amount: F64 }
pub data Level { category: Text, amount: F64 }

// The effect over the range that was fitted, or over one whole period. A curved one gets this many
// steps in each segment, so it has most points where it can bend most. A straight one gets its two
// ends, and an absent one is zero throughout.
pub fn Effect.curve(self, steps: Int = 8) -> Curve {
  require steps >= 1

  match @form {
    :line(span, at_low, rise) => :points([
      Point { x: span.low, amount: at_low },
      Point { x: span.high, amount: at_low + rise },
    ])
    :spline(basis, points) =>
      :points(basis.grid(steps).map(x => Point { x, amount: basis.blend(x).of(points) }))
    :categories(amounts) => :levels(amounts.map((category, amount) => Level { category, amount }))
  }
}
