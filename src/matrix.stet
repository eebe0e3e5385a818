// The little dense linear algebra that splines need.
import math

pub type Matrix { pub readonly height: Size, pub readonly width: Size, cells: List<F64> }

pub fn Matrix.zeros(height: Size, width: Size) -> Matrix {
  Matrix { height, width, cells: List.filled(height * width, 0.0) }
}

pub fn Matrix.filled_by(height: Size, width: Size, cell: fn(Int, Int) -> F64) -> Matrix {
  Matrix { height, width, cells: List.filled_by(height * width, i => cell(i / width, i % width)) }
}

pub fn Matrix.row(self, i: Int) -> edit [F64] { @cells[i * @width..(i + 1) * @width] }

pub fn Matrix.transposed(self) -> Matrix { Matrix.filled_by(@width, @height, (i, j) => @row(j)[i]) }

pub fn Matrix.apply(self, vector: [F64]) -> List<F64> {
  List.filled_by(@height, i => math.dot(@row(i), vector))
}

pub fn Matrix.times(self, other: Matrix) -> Matrix {
  require @width == other.height

  var product = Matrix.zeros(@height, other.width)
  for i in 0..@height {
    for k, factor in @row(i) { add_scaled(edit product.row(i), factor, other.row(k)) }
  }

  product
}

pub fn add_scaled(edit total: [F64], factor: F64, vector: [F64]) {
  require total.size == vector.size

  for i in 0..total.size { total[i] += factor * vector[i] }
}

// A dot product whose rounding hardly grows with the number of rows.
pub fn pairwise_dot(a: [F64], b: [F64]) -> F64 {
  decreases a.size

  if a.size <= 128 { return math.dot(a, b) }
  half = a.size / 2
  pairwise_dot(a[..half], b[..half]) + pairwise_dot(a[half..], b[half..])
}

pub data Eigenpair { value: F64, vector: List<F64> }

// Solves a v = value * b v, with each v scaled so that v' b v = 1. Both matrices have to be
// symmetric, and b has to be positive definite.
pub fn eigenpairs(a: Matrix, b: Matrix) -> List<Eigenpair> {
  var vectors = inverse_cholesky(b)
  var reduced = vectors.times(a).times(vectors.transposed())

  // Jacobi's method. Each rotation shrinks what's off the diagonal, so the loop ends.
  negligible = F64.epsilon() * math.dot(reduced.cells, reduced.cells).sqrt()
  var is_diagonal = false
  while not is_diagonal {
    is_diagonal = true
    for q in 0..a.height {
      for p in 0..q {
        if reduced.row(p)[q].abs() > negligible {
          cancel_cell(edit reduced, edit vectors, p, q)
          is_diagonal = false
        }
      }
    }
  }

  List.filled_by(a.height, i => Eigenpair { value: reduced.row(i)[i], vector: vectors.row(i) })
}

// Returns the lower triangular w for which w b w' is the identity.
fn inverse_cholesky(b: Matrix) -> Matrix {
  var lower = Matrix.zeros(b.height, b.height), inverse = Matrix.zeros(b.height, b.height)
  for i in 0..b.height {
    var row = List.filled(b.height, 0.0)
    row[i] = 1.0
    for j in 0..i {
      cell = (b.row(i)[j] - math.dot(lower.row(i)[..j], lower.row(j)[..j])) / lower.row(j)[j]
      lower.row(i)[j] = cell
      add_scaled(edit row, -cell, inverse.row(j))
    }

    pivot = (b.row(i)[i] - math.dot(lower.row(i), lower.row(i))).sqrt()
    if not (pivot > 0.0) { panic("the matrix isn't positive definite") }
    lower.row(i)[i] = pivot
    add_scaled(edit inverse.row(i), 1.0 / pivot, row)
  }

  inverse
}

// Rotates a symmetric matrix so that its cell (p, q) is zero, and rotates the vectors with it.
fn cancel_cell(edit matrix: Matrix, edit vectors: Matrix, p: Int, q: Int) {
  (pp, pq, qq) = (matrix.row(p)[p], matrix.row(p)[q], matrix.row(q)[q])
  ratio = (qq - pp) / (2.0 * pq)
  tangent = (1.0 / (ratio.abs() + ratio.hypot(1.0))).copysign(ratio)
  matrix.rotate_rows(p, q, tangent)
  vectors.rotate_rows(p, q, tangent)
  for k in 0..matrix.height {
    matrix.row(k)[p] = matrix.row(p)[k]
    matrix.row(k)[q] = matrix.row(q)[k]
  }

  matrix.row(p)[p] = pp - tangent * pq
  matrix.row(q)[q] = qq + tangent * pq
  matrix.row(p)[q] = 0.0
  matrix.row(q)[p] = 0.0
}

fn Matrix.rotate_rows(edit self, p: Int, q: Int, tangent: F64) {
  cosine = 1.0 / tangent.hypot(1.0)
  sine = tangent * cosine
  for k in 0..@width {
    (x, y) = (@cells[p * @width + k], @cells[q * @width + k])
    @cells[p * @width + k] = cosine * x - sine * y
    @cells[q * @width + k] = sine * x + cosine * y
  }
}
