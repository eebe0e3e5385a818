// Cubic B-splines. A curve is a Basis and a list of control points, and its value anywhere is a
// weighted sum of four neighboring points.
import ./span { Span }
import ./weights { distinct, weighted_ranks }

// Positions that are closer than this may differ only by rounding.
const smallest_gap = 1e-12

// Fitting takes memory by the square of a curve's segments, and time by their cube. This many take
// minutes, and are enough for one in each minute of a day.
pub const most_segments = 2000

pub type Basis {
  // For a cycle, this runs from 0 to the period.
  pub readonly span: Span,
  pub readonly is_cyclic: Bool,
  // Rising positions from 0 to 1, with three more beyond each end.
  knots: List<F64>,
} where knots.size >= 8

// The weights of the four control points that start at `first`.
pub data Blend { first: Size, weights: [F64; 4] }

pub fn Blend.of(self, points: [F64]) -> F64 {
  require @first + 4 <= points.size

  var total = 0.0
  for k in 0..4 { total += @weights[k] * points[@first + k] }
  total
}

// Whether they differ only by rounding. A value at a knot may fall in the segment on either side.
pub fn Blend.is_near(self, other: Blend) -> Bool {
  every k in 0..4 {
    @weights[k].is_near(other.weights.get(@first + k - other.first) else 0.0, 1e-9)
  }
}

pub fn Basis.cyclic(period: F64, segments: Int) -> Basis {
  require segments >= 1
  proved require segments <= most_segments

  claim result.segment_count() == segments

  knots = List.filled_by(segments + 7, i => F64(i - 3) / F64(segments))
  Basis { span: Span { low: 0.0, high: period }, is_cyclic: true, knots }
}

// Puts the knots at quantiles of the weighted distinct values, so that an outlier or a long tail
// doesn't leave most of the data in one segment.
pub fn Basis.at_quantiles(values: [F64], span: Span, segments: Int) -> Basis {
  require not values.is_empty(), segments >= 1

  claim result.segment_count() <= segments
  claim identical(result.span, span) and not result.is_cyclic

  sorted = distinct(values.map(value => span.position(value)))
  count = min(segments, sorted.size)
  last = sorted.size - 1

  // Knots inside a tight cluster would let noise give the curve an enormous slope there.
  middle_half = sorted[last - last / 4].position - sorted[last / 4].position
  gap = max(middle_half / F64(4 * count), smallest_gap)
  ranks = weighted_ranks(sorted, count)
  var knots: List<F64> = [0.0]
  for i in 1..count {
    knot = sorted[ranks.partition_point(rank => rank * count <= i * ranks[last]) - 1].position
    if knot - knots[knots.size - 1] >= gap and 1.0 - knot >= gap { knots.push(knot) }
  }

  knots.push(1.0)
  before = List.filled_by(3, i => F64(i - 3) * knots[1])
  after = List.filled_by(3, i => 1.0 + F64(i + 1) * (1.0 - knots[knots.size - 2]))
  Basis { span, is_cyclic: false, knots: before + knots + after }
}

pub fn Basis.point_count(self) -> Size { @knots.size - 4 }

pub fn Basis.segment_count(self) -> Int { @knots.size - 7 }

// How many control points can be chosen. A cycle's last three repeat its first three, which is what
// makes its value, slope and curvature agree at the wrap.
pub fn Basis.free_count(self) -> Size {
  if @is_cyclic { @point_count() - 3 } else { @point_count() }
}

// The control points of the line whose value is the position (the Greville abscissae).
pub fn Basis.line(self) -> List<F64> {
  List.filled_by(@point_count(), i => (@knots[i + 1] + @knots[i + 2] + @knots[i + 3]) / 3.0)
}

// Where a value is in the span, from 0 to 1. In a cycle, it's first taken modulo the period.
pub fn Basis.position(self, value: F64) -> F64 {
  @span.position(if @is_cyclic { value.floor_mod(@span.high) } else { value })
}

// Outside its span, a cycle repeats, and any other curve follows its tangent.
pub fn Basis.blend(self, value: F64) -> Blend {
  claim never panics
  claim result.first + 4 <= @point_count()

  position = @position(value)
  inside = position.clamp(0.0, 1.0)
  first = @knots[4..@knots.size - 4].partition_point(knot => knot <= inside)
  knots = @knots[first..first + 8]

  // De Boor's recurrence. Each of its three steps supplies a third of the slope, so running just
  // the last one three times as far beyond the end gives the tangent.
  var weights = [1.0, 0.0, 0.0, 0.0]
  for degree in 1..4 {
    at = if degree == 3 { inside + 3.0 * (position - inside) } else { inside }
    var carried = 0.0
    for k in 0..degree {
      (left, right) = (knots[4 + k - degree], knots[4 + k])
      share = weights[k] / (right - left)
      weights[k] = carried + (right - at) * share
      carried = (at - left) * share
    }

    weights[degree] = carried
  }

  Blend { first, weights }
}

// Each bend measures how far a control point is from the chord between its neighbors. They're all
// zero only for a straight line, or in a cycle for a flat one.
pub fn Basis.bends(self) -> List<Blend> {
  line = @line()
  count = if @is_cyclic { @free_count() } else { @point_count() - 2 }
  List.filled_by(count, left => {
    along = (line[left + 1] - line[left]) / (line[left + 2] - line[left])

    // A bend has only three points, so its unused weight goes on a side that has a fourth.
    if left == 0 {
      Blend { first: 0, weights: [1.0 - along, -1.0, along, 0.0] }
    } else {
      Blend { first: left - 1, weights: [0.0, 1.0 - along, -1.0, along] }
    }
  })
}

// Values from one end of the span to the other, which divide each segment into equal steps.
pub fn Basis.grid(self, steps: Int) -> List<F64> {
  require steps >= 1

  claim result.size == @segment_count() * steps + 1

  var values = List<F64>()
  for i in 3..@knots.size - 4 {
    invariant values.size == (i - 3) * steps

    step = (@knots[i + 1] - @knots[i]) / F64(steps)
    for k in 0..steps { values.push(@span.value_at(@knots[i] + F64(k) * step)) }
  }

  values + [@span.high]
}
