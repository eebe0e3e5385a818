import random

test "products of a matrix that isn't square" {
  matrix = Matrix.filled_by(2, 3, (i, j) => F64(3 * i + j))
  expect matrix.apply([1.0, 0.0, 2.0]) == [4.0, 13.0]
  expect matrix.times(matrix.transposed()).cells == [5.0, 14.0, 14.0, 50.0]
}

type Dimension = Int where 0 <= it <= 7

test "eigenpairs solve their equation, at any rank" (seed: u32, size: Dimension, rank: Dimension) {
  var rng = random.new(seed)
  narrow = Matrix.filled_by(size, rank, (_, _) => rng.normal())
  wide = Matrix.filled_by(size, size + 10, (_, _) => rng.normal())
  a = narrow.times(narrow.transposed())
  b = wide.times(wide.transposed())
  pairs = eigenpairs(a, b)
  expect pairs.size == size
  for i, pair in pairs {
    left = a.apply(pair.vector)
    right = b.apply(pair.vector)
    for j in 0..size {
      expect left[j].is_near(pair.value * right[j], 1e-10)
      expect math.dot(pairs[j].vector, right).is_near(if i == j { 1.0 } else { 0.0 }, 1e-10)
    }
  }
}

test "a pairwise dot product of many alike terms keeps its digits" {
  tenths = List.filled(1_000_001, 0.1)
  expect pairwise_dot(tenths, tenths).is_near(1_000_001.0 * (0.1 * 0.1), 1e-11)
}
