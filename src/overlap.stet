// The dot products of one term's features with another's. With these, a term can be fitted to what
// the others leave without another pass over the rows.
import math
import ./features { Features, Groups, Local }
import ./matrix { Matrix, add_scaled, pairwise_dot }
import ./modes { Modes }

// Two categorical terms get a sparse one, since each may have thousands of categories. So many can
// make a spline's matrix larger than the rows that it sums up, and then the rows are kept instead.
pub type Overlap =
  | dense(Matrix)
  | sparse(List<Cell>)
  | groups_by_modes(Frozen<Rows>)
  | modes_by_groups(Frozen<Rows>)

pub data Cell { row: Int, column: Int, value: F64 }

// A spline's control points for each mode, and the rows that are in each of its segments.
pub data Rows { points: Matrix, by_segment: List<List<Row>> }

// The weights are those of the row's blend, times the group's scale.
pub data Row { group: Int, weights: [F64; 4] }

// A row takes about as long as this many cells of a matrix.
const cells_per_row = 8

// It has a row for each of a's features, and a column for each of b's.
pub fn Overlap.between(a: Features, b: Features) -> Overlap {
  match (a, b) {
    (:spline(left), :spline(right)) => :dense(of_splines(left, right))
    (:groups(groups), :spline(modes)) => of_groups_and_spline(groups, modes)
    (:spline(modes), :groups(groups)) => of_groups_and_spline(groups, modes).transposed()
    (:groups(left), :groups(right)) => :sparse(of_groups(left, right))
    (:local(local), _) => of_local(local, b)
    (_, :local(local)) => of_local(local, a).transposed()
  }
}

// Whether neither can draw any of what the other does.
pub fn Overlap.is_empty(self) -> Bool { self is :sparse(cells) and cells.is_empty() }

fn of_local(local: Local, other: Features) -> Overlap {
  match other {
    :spline(modes) => :dense(of_splines(local.modes, modes.in_rows(local.rows)))
    :groups(groups) => {
      // Modes are centered, so they have nothing in common with a category that holds all their
      // rows.
      first = groups.group_of_row[local.rows[0]]
      if local.rows.all(row => groups.group_of_row[row] == first) { return :sparse([]) }
      of_groups_and_spline(groups.in_rows(local.rows), local.modes).transposed()
    }
    :local(Local { rows, modes }) => {
      (ours, theirs) = common_positions(local.rows, rows)
      if ours.is_empty() { return :sparse([]) }
      :dense(of_splines(local.modes.in_rows(ours), modes.in_rows(theirs)))
    }
  }
}

// Where each of two rising lists holds the rows that are in both.
fn common_positions(a: [Int], b: [Int]) -> (List<Int>, List<Int>) {
  var in_a = List<Int>(), in_b = List<Int>(), j = 0
  for i, row in a {
    while j < b.size and b[j] < row { j += 1 }
    if b.get(j) == row {
      in_a.push(i)
      in_b.push(j)
    }
  }

  (in_a, in_b)
}

fn of_splines(a: Modes, b: Modes) -> Matrix {
  var sums = Matrix.zeros(a.points.width, b.points.width)
  for row, left in a.blends {
    right = b.blends[row]
    for i in 0..4 {
      edit cells = sums.row(left.first + i)[right.first..right.first + 4]
      add_scaled(edit cells, left.weights[i], right.weights)
    }
  }

  var overlap = a.points.times(sums).times(b.points.transposed())
  if not a.line.is_empty() and not b.line.is_empty() {
    overlap.row(0)[0] = pairwise_dot(a.line, b.line)
  }

  overlap
}

fn of_groups_and_spline(groups: Groups, modes: Modes) -> Overlap {
  if groups.names.size * modes.points.height > cells_per_row * modes.blends.size {
    var by_segment = List.filled(modes.basis.segment_count(), List<Row>())
    for row, blend in modes.blends {
      group = groups.group_of_row[row]
      var weights = blend.weights
      for edit weight in weights { weight *= groups.scales[group] }
      by_segment[blend.first].push(Row { group, weights })
    }

    return :groups_by_modes(Frozen.of(Rows { points: modes.points, by_segment }))
  }

  var sums = Matrix.zeros(groups.names.size, modes.points.width)
  for row, blend in modes.blends {
    group = groups.group_of_row[row]
    edit cells = sums.row(group)[blend.first..blend.first + 4]
    add_scaled(edit cells, groups.scales[group], blend.weights)
  }

  var overlap = sums.times(modes.points.transposed())
  if not modes.line.is_empty() {
    for group, product in groups.project(modes.line) { overlap.row(group)[0] = product }
  }

  :dense(overlap)
}

fn of_groups(a: Groups, b: Groups) -> List<Cell> {
  var counts = Map<(Int, Int), Int>()
  for row, group in a.group_of_row { counts.increment((group, b.group_of_row[row])) }
  counts.map(((row, column), count) => {
    Cell { row, column, value: F64(count) * a.scales[row] * b.scales[column] }
  })
}

pub fn Overlap.transposed(self) -> Overlap {
  match self {
    :dense(matrix) => :dense(matrix.transposed())
    :sparse(cells) =>
      :sparse(cells.map(cell => Cell { ..cell, row: cell.column, column: cell.row }))
    :groups_by_modes(rows) => :modes_by_groups(rows)
    :modes_by_groups(rows) => :groups_by_modes(rows)
  }
}

// Adds a multiple of b's curve, projected onto a's features. Either list may be empty, and a
// spline's may cover just its first few features.
pub fn Overlap.add_projection(self, edit total: [F64], factor: F64, curve: [F64]) {
  if total.is_empty() or curve.is_empty() { return }
  match self {
    :dense(matrix) => for i in 0..total.size {
      total[i] += factor * math.dot(matrix.row(i)[..curve.size], curve)
    }
    :sparse(cells) => for cell in cells {
      total[cell.row] += factor * cell.value * curve[cell.column]
    }
    :groups_by_modes(kept) => kept.value.add_to_groups(edit total, factor, curve)
    :modes_by_groups(kept) => kept.value.add_to_modes(edit total, factor, curve)
  }
}

// About how many products `add_projection` takes, for a total and a curve of these sizes.
pub fn Overlap.work(self, total_size: Size, curve_size: Size) -> Int {
  if total_size == 0 or curve_size == 0 { return 0 }
  match self {
    :dense(_) => total_size * curve_size
    :sparse(cells) => cells_per_row * cells.size
    :groups_by_modes(kept) => kept.value.work(curve_size)
    :modes_by_groups(kept) => kept.value.work(total_size)
  }
}

fn Rows.work(self, mode_count: Size) -> Int {
  mode_count * @points.width + cells_per_row * @by_segment.sum(rows => rows.size)
}

fn Rows.add_to_groups(self, edit total: [F64], factor: F64, curve: [F64]) {
  var points = List.filled(@points.width, 0.0)
  for i, coefficient in curve {
    add_scaled(edit points, factor * coefficient, @points.row(i))
  }

  for first, rows in @by_segment {
    (a, b, c, d) = (points[first], points[first + 1], points[first + 2], points[first + 3])
    for Row { group, weights } in rows {
      total[group] += (a * weights[0] + b * weights[1]) + (c * weights[2] + d * weights[3])
    }
  }
}

fn Rows.add_to_modes(self, edit total: [F64], factor: F64, levels: [F64]) {
  var sums = List.filled(@points.width, 0.0)
  for first, rows in @by_segment {
    var own = [0.0; 4]
    for Row { group, weights } in rows {
      for k in 0..4 { own[k] += levels[group] * weights[k] }
    }

    for k in 0..4 { sums[first + k] += own[k] }
  }

  for i in 0..total.size { total[i] += factor * math.dot(@points.row(i), sums) }
}
