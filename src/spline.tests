fn basis_for(values: [F64], segments: Int) -> Basis {
  Basis.at_quantiles(values, Span.around(values) else panic("the span fits"), segments)
}

// Its knots are unevenly spaced, from 0 to 100.
fn skewed_basis() -> Basis { basis_for(List.filled_by(101, i => F64(i * i) / 100.0), 6) }

fn wiggly_points(basis: Basis) -> List<F64> {
  List.filled_by(basis.point_count(), i => F64((i % basis.free_count() + 1).pow(2)).sin())
}

// The textbook definition of a B-spline.
fn b_spline(knots: [F64], i: Int, degree: Int, x: F64) -> F64 {
  if degree == 0 {
    return if knots[i] <= x < knots[i + 1] { 1.0 } else { 0.0 }
  }

  rising = (x - knots[i]) / (knots[i + degree] - knots[i])
  falling = (knots[i + degree + 1] - x) / (knots[i + degree + 1] - knots[i + 1])
  rising * b_spline(knots, i, degree - 1, x) + falling * b_spline(knots, i + 1, degree - 1, x)
}

test "a blend agrees with the textbook definition" {
  basis = skewed_basis()
  points = wiggly_points(basis)
  for x in 0..=100 {
    var expected = 0.0
    for i, point in points {
      expected += point * b_spline(basis.knots, i, 3, F64(x) / 100.0)
    }

    expect basis.blend(F64(x)).of(points).is_near(expected, 1e-12)
  }
}

test "the line is straight everywhere, and has no bends" {
  basis = skewed_basis()
  for x in -50..150 {
    expect basis.blend(F64(x)).of(basis.line()).is_near(F64(x) / 100.0, 1e-12)
  }

  expect basis.bends().all(bend => bend.of(basis.line()).abs() < 1e-12)
}

test "beyond either end, a curve follows its tangent" {
  basis = skewed_basis()
  points = wiggly_points(basis)
  (end, outward) = each((0.0, -1.0), (100.0, 1.0))
  at_end = basis.blend(end).of(points)
  slope = (at_end - basis.blend(end - 1e-6 * outward).of(points)) / 1e-6
  expect basis.blend(end + 10.0 * outward).of(points).is_near(at_end + 10.0 * slope, 1e-4)
}

test "a cycle has the same value, slope and curvature on both sides of its wrap" {
  basis = Basis.cyclic(24.0, each(3, 7, 24))
  points = wiggly_points(basis)
  step = 1e-4
  after = List.filled_by(3, i => basis.blend(F64(i) * step).of(points))
  before = List.filled_by(3, i => basis.blend(24.0 - 1e-12 - F64(i) * step).of(points))
  expect after[0].is_near(before[0], 1e-10)
  expect ((after[1] - after[0]) / step).is_near((before[0] - before[1]) / step, 1e-3)
  curvatures = [after, before].map(side => (side[2] - 2.0 * side[1] + side[0]) / (step * step))
  expect curvatures[0].is_near(curvatures[1], 1e-2)
}

test "values that differ only by rounding share a knot" {
  basis = basis_for([0.1, 0.2, 0.3, 0.1 + 0.2, 0.6, 0.1 + 0.2 + 0.3], 24)
  expect basis.point_count() == basis_for([0.1, 0.2, 0.3, 0.6], 24).point_count()
}
