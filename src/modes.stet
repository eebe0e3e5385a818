// Splits the curves that a spline can draw into modes (the Demmler-Reinsch basis). Over the rows,
// each mode has mean 0 and length 1, and any two are orthogonal, as are their bends. So smoothing
// needs no equations: it projects onto each mode, and shrinks the rough ones.
import math
import ./matrix { Matrix, add_scaled, eigenpairs, pairwise_dot }
import ./spline { Basis, Blend, most_segments }

// A mode that the rows show less of than this lies in a gap between them, and can't be estimated.
const least_visibility = 1e-7

pub type Modes {
  pub readonly basis: Basis,
  // One for each row of the data.
  pub readonly blends: List<Blend>,
  // Each row holds a mode's control points. Unless the basis is cyclic, the first is the line.
  pub readonly points: Matrix,
  // Each mode's sum of squared bends, in units that don't depend on the number of rows.
  pub readonly roughness: List<F64>,
  // The line's value in each row, or nothing if there's no line. Sums of blends lose many digits
  // when a few rows lie far from the rest. Smoothing hides that in a bent mode, but the line isn't
  // smoothed, so its dot products are taken from these.
  pub readonly line: List<F64>,
}
  claim @points.width == @basis.point_count()

pub fn Modes.new(take basis: Basis, values: [F64]) -> Modes {
  proved require basis.segment_count() <= most_segments

  claim identical(result.basis, old basis)

  blends = values.map(value => basis.blend(value))
  size = basis.free_count()
  gram = sum_of_squares(blends, size)
  unbent = unbent_modes(basis, gram)
  bent = bent_modes(basis, gram, unbent, values.size)

  // The constant is left out, since that's the baseline's job.
  modes = unbent[1..] + bent
  var points =
    Matrix.filled_by(modes.size, basis.point_count(), (i, j) => modes[i].points[j % size])
  var line = List<F64>()
  if unbent.size > 1 {
    line = blends.map(blend => blend.of(points.row(0)))
    length = pairwise_dot(line, line).sqrt()
    for edit value in line { value /= length }
    for edit point in points.row(0) { point /= length }
  }

  Modes { basis, blends, points, roughness: modes.map(mode => mode.roughness), line }
}

data Mode { points: List<F64>, roughness: F64 }

// The constant, and then the line if there is one.
fn unbent_modes(basis: Basis, gram: Matrix) -> List<Mode> {
  constant = orthonormal(List.filled(gram.height, 1.0), [], gram)
  var modes: List<Mode> = [Mode { points: constant, roughness: 0.0 }]
  if not basis.is_cyclic and basis.span.width() > 0.0 {
    modes.push(Mode { points: orthonormal(basis.line(), modes, gram), roughness: 0.0 })
  }

  modes
}

fn bent_modes(basis: Basis, gram: Matrix, unbent: [Mode], row_count: Int) -> List<Mode> {
  // One value shows no bend, and doesn't even pin down the line, as the solver needs it to.
  if basis.span.width() == 0.0 { return [] }

  size = gram.height
  weight = F64(row_count) / F64(size)
  bending = sum_of_squares(basis.bends(), size)
  total = Matrix.filled_by(size, size, (i, j) => gram.row(i)[j] + weight * bending.row(i)[j])
  var remaining = copy gram
  for mode in unbent {
    seen = gram.apply(mode.points)
    for i in 0..size { add_scaled(edit remaining.row(i), -seen[i], seen) }
  }

  // An eigenvalue is the share of a mode's total that's in the rows, and the rest is in its bends.
  // Rounding can take it just over 1.
  eigenpairs(remaining, total).filter(pair => pair.value > least_visibility).map(pair => Mode {
    // Rounding leaves a trace of the unbent modes, which matters in one that's barely visible.
    points: orthonormal(pair.vector, unbent, gram),
    roughness: max(1.0 - pair.value, 0.0) / pair.value,
  })
}

// The matrix m for which p' m p adds up the square of each blend of the free points p.
fn sum_of_squares(blends: [Blend], size: Size) -> Matrix {
  var sums = Matrix.zeros(size, size)
  for blend in blends {
    var free = [0; 4]
    for k in 0..4 { free[k] = (blend.first + k) % size }
    for i in 0..4 {
      edit row = sums.row(free[i])
      for j in 0..4 { row[free[j]] += blend.weights[i] * blend.weights[j] }
    }
  }

  sums
}

// Takes the other modes out of a curve, and scales what's left to length 1.
fn orthonormal(take points: List<F64>, others: [Mode], gram: Matrix) -> List<F64> {
  for other in others {
    add_scaled(edit points, -math.dot(points, gram.apply(other.points)), other.points)
  }

  length = math.dot(points, gram.apply(points)).sqrt()
  points.map(point => point / length)
}

// The same modes in only these rows, where they're no longer orthonormal.
pub fn Modes.in_rows(self, rows: [Int]) -> Modes {
  Modes {
    basis: @basis,
    blends: rows.map(row => @blends[row]),
    points: @points,
    roughness: @roughness,
    line: if @line.is_empty() { [] } else { rows.map(row => @line[row]) },
  }
}

// The dot product of each mode with a value for each row.
pub fn Modes.project(self, values: [F64]) -> List<F64> {
  var sums = List.filled(@points.width, 0.0)
  for row, blend in @blends {
    add_scaled(edit sums[blend.first..blend.first + 4], values[row], blend.weights)
  }

  @points.apply(sums)
}

// The control points of a weighted sum of the first few modes.
pub fn Modes.combine(self, coefficients: [F64]) -> List<F64> {
  var points = List.filled(@points.width, 0.0)
  for i, coefficient in coefficients { add_scaled(edit points, coefficient, @points.row(i)) }
  points
}
