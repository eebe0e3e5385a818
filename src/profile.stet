// What a number adds at each of its values, in the outcome's units.
part of effect

// An absent effect is flat.
type Profile =
  | flat(span: Span, is_cyclic: Bool)
  | line(span: Span, at_low: F64, rise: F64)
  | spline(basis: Basis, points: List<F64>, gaps: Gaps)

// The values are those that the modes were made from.
fn fitted_profile(modes: Modes, values: [F64], coefficients: [F64], shape: Shape) -> Profile {
  claim result.is_drawn_as(shape) and result.is_made_from(modes.basis)
  claim result.has_none_in_gap(values)

  basis = modes.basis
  if shape == :absent { return :flat(basis.span, basis.is_cyclic) }
  points = modes.combine(coefficients)
  if shape == :curved { return :spline(basis, points, Gaps(basis, values)) }
  at_low = basis.blend(basis.span.low).of(points)
  :line(basis.span, at_low, basis.blend(basis.span.high).of(points) - at_low)
}

fn Profile.is_finite(self) -> Bool {
  match self {
    :flat(_, _) => true
    :line(span, _, rise) => rise == 0.0 or (rise / span.width()).is_finite()
    :spline(_, points, _) => points.all(point => point.is_finite())
  }
}

fn Profile.slope(self) -> F64? {
  if self is :line(span, _, rise) { rise / span.width() } else { none }
}

// The offset is taken off the amount.
fn Profile.point_at(self, x: F64, offset: F64 = 0.0) -> Point {
  require @has_every_point()

  claim identical(result.x, x) and identical(result.amount, @amount_at(x) - offset)
  claim result.support == @support_at(x)

  match self {
    :flat(span, is_cyclic) => Point {
      x,
      amount: 0.0 - offset,
      support: if is_cyclic { :observed } else { support_in(span, x) },
    }
    :line(span, at_low, rise) => Point {
      x,
      amount: at_low + rise * span.position(x) - offset,
      support: support_in(span, x),
    }
    :spline(basis, points, gaps) => Point {
      x,
      amount: basis.blend(x).of(points) - offset,
      support: curve_support(basis, gaps, x),
    }
  }
}

fn Profile.plot(self, steps: Int, offset: F64 = 0.0) -> List<Point> {
  require steps >= 1, @has_every_point()

  claim @is_plotted_by(result, steps, offset)

  match self {
    :flat(span, _) | :line(span, _, _) => [span.low, span.high].map(x => @point_at(x, offset))
    :spline(basis, _, _) => basis.grid(steps).map(x => @point_at(x, offset))
  }
}

fn support_in(span: Span, x: F64) -> Support {
  if span.low <= x <= span.high { :observed } else { :extrapolated }
}

fn curve_support(basis: Basis, gaps: Gaps, x: F64) -> Support {
  if not basis.is_cyclic and support_in(basis.span, x) == :extrapolated { return :extrapolated }
  if gaps.has(basis, x) { :in_gap } else { :observed }
}

fn Profile.has_every_point(self) -> Bool {
  if self is :spline(basis, points, _) { points.size == basis.point_count() } else { true }
}

spec fn Profile.is_drawn_as(self, shape: Shape) -> Bool {
  @has_every_point()
    and (self is :flat(_, _)) == (shape == :absent)
    and (self is :spline(_, _, _)) == (shape == :curved)
}

// The range that it was fitted over, or a cycle's period.
spec fn Profile.range(self) -> Span {
  match self {
    :flat(span, _) | :line(span, _, _) => span
    :spline(basis, _, _) => basis.span
  }
}

spec fn Profile.is_out_of_range(self, x: F64) -> Bool {
  not (self is :flat(_, true))
    and not (self is :spline(basis, _, _) and basis.is_cyclic)
    and not (@range().low <= x <= @range().high)
}

// The value at x, whether or not x is in range.
spec fn Profile.amount_at(self, x: F64) -> F64 {
  match self {
    :flat(_, _) => 0.0
    :line(span, at_low, rise) => {
      along = if span.low == span.high { 0.0 } else { (x - span.low) / (span.high - span.low) }
      at_low + rise * along
    }
    :spline(basis, points, _) => basis.blend(x).of(points)
  }
}

// Whether the fitted rows back the amount at x. Only a curve has gaps.
spec fn Profile.support_at(self, x: F64) -> Support {
  if @is_out_of_range(x) { return :extrapolated }
  if self is :spline(basis, _, gaps) and gaps.has(basis, x) { :in_gap } else { :observed }
}

spec fn Profile.is_plotted_by(self, points: [Point], steps: Int, offset: F64) -> Bool {
  points.size >= 2
    and points.size
      == 1 + if self is :spline(basis, _, _) { basis.segment_count() * steps } else { 1 }
    and identical(points[points.size - 1].x, @range().high)
    and every point in points {
      identical(point.amount, @amount_at(point.x) - offset)
        and point.support == @support_at(point.x)
    }
}

spec fn Profile.has_none_in_gap(self, values: [F64]) -> Bool {
  if self is :spline(basis, _, gaps) {
    every x in values { not gaps.has(basis, x) }
  } else {
    true
  }
}

spec fn Profile.is_made_from(self, basis: Basis) -> Bool {
  match self {
    :flat(span, is_cyclic) => identical(span, basis.span) and is_cyclic == basis.is_cyclic
    :line(span, _, _) => identical(span, basis.span)
    :spline(own, _, _) => identical(own, basis)
  }
}

// It covers just the range of these values, and a curve has the segments that the term asks for.
spec fn Profile.is_fitted_to(self, term: Term, values: [F64]) -> Bool {
  has_range(term, @range(), values) and match self {
    :flat(_, is_cyclic) => is_cyclic == wraps(term)
    :line(_, _, _) => true
    :spline(basis, _, _) => allows_basis(term, basis)
  }
}
