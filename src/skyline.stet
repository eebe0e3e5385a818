// Solves symmetric equations in which many rows begin with zeros, by Cholesky's method. The factor
// keeps those zeros, so they take no time and no memory.
import math
import ./matrix { add_scaled }

// Each row holds the factor's cells from the first that may not be zero up to the diagonal.
pub type Skyline { rows: List<List<F64>> }

pub fn Skyline.empty() -> Skyline { Skyline { rows: [] } }

// Factors a matrix whose rows are given likewise. It's none unless that's positive definite.
pub fn Skyline.of(take rows: List<List<F64>>) -> Skyline? {
  for i in 0..rows.size {
    var row = replace(edit rows[i], [])
    last = row.size - 1
    for at in 0..last {
      above = rows[i - last + at]
      diagonal = above.size - 1
      common = min(at, diagonal)
      known = math.dot(row[at - common..at], above[diagonal - common..diagonal])
      row[at] = (row[at] - known) / above[diagonal]
    }

    pivot = row[last] - math.dot(row[..last], row[..last])
    if not (pivot > 0.0) { return none }
    row[last] = pivot.sqrt()
    rows[i] = row
  }

  Skyline { rows }
}

// Replaces the values with those that the matrix turns into them.
pub fn Skyline.solve(self, edit values: [F64]) {
  require values.size == @rows.size

  for i, row in @rows {
    last = row.size - 1
    values[i] = (values[i] - math.dot(row[..last], values[i - last..i])) / row[last]
  }

  for i, row in reverse @rows {
    last = row.size - 1
    solved = values[i] / row[last]
    values[i] = solved
    add_scaled(edit values[i - last..i], -solved, row[..last])
  }
}

// About how many products it takes to factor a matrix whose rows begin at these columns.
pub fn factoring_work(firsts: [Int]) -> F64 {
  var beginning = List.filled(firsts.size, 0)
  for first in firsts { beginning[first] += 1 }
  var open = 0, work = 0.0
  for count in beginning {
    open += count - 1
    work += F64(open) * F64(open + 1) / 2.0
  }

  work
}
