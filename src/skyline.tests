import random
import ./matrix { Matrix }

type Dimension = Int where 0 <= it <= 12

test "it solves equations whose rows begin anywhere" (seed: u32, size: Dimension) {
  var rng = random.new(seed)
  firsts = List.filled_by(size, i => rng.below(i + 1))
  lower = Matrix.filled_by(size, size, (i, j) => {
    if j == i { 1.0 + rng.float() } else if firsts[i] <= j < i { rng.float() - 0.5 } else { 0.0 }
  })

  matrix = lower.times(lower.transposed())
  rows = List.filled_by(size, i => copy matrix.row(i)[firsts[i]..i + 1])
  skyline = Skyline.of(rows) else panic("it's positive definite")
  expected = List.filled_by(size, _ => rng.normal())
  var values = matrix.apply(expected)
  skyline.solve(edit values)
  for i, value in values { expect value.is_near(expected[i], 1e-9) }
}

test "a matrix that isn't positive definite has no factor" {
  expect Skyline.of([[1.0], [each(1.0, 2.0, 0.0 / 0.0), 1.0]]) is none
}

test "the work is a product for each column that two rows share, left of the diagonal" (
  seed: u32,
  size: Dimension,
) {
  var rng = random.new(seed)
  firsts = List.filled_by(size, i => rng.below(i + 1))
  var products = 0
  for i, first in firsts {
    for j in first..=i { products += j - max(first, firsts[j]) }
  }

  expect factoring_work(firsts) == F64(products)
}
