// What a term can draw, as orthonormal columns over the rows. Only a spline's line is stored whole,
// as `Modes.line`. The other columns are worked out from each row's blend or category.
import ./modes { Modes }
import ./span { Span }

// Inputs that differ by less than this share of their largest values differ only by rounding.
const input_rounding = 1e-14

pub type Features = spline(Modes) | groups(Groups) | local(Local)

// A spline that's made from one category's rows, which are in order, and is 0 in all the others.
pub data Local { rows: List<Int>, modes: Modes }

// There's a feature for each category, which is its scale in that category's rows and 0 elsewhere.
// Unlike a spline's modes, these aren't centered.
pub data Groups { names: List<Text>, group_of_row: List<Int>, scales: List<F64> }

pub fn Groups.new(categories: [Text]) -> Groups {
  claim every category: Text { result.names.has(category) == categories.has(category) }

  var groups = Map<Text, Int>()
  group_of_row = List.filled_by(categories.size, row => {
    invariant every category: Text { groups.has(category) == categories[..row].has(category) }

    groups.get_or_insert(categories[row], groups.size)
  })

  var counts = List.filled(groups.size, 0)
  for group in group_of_row { counts[group] += 1 }
  Groups { names: groups.keys(), group_of_row, scales: counts.map(n => 1.0 / F64(n).sqrt()) }
}

// The same features in only these rows, where they're no longer orthonormal.
pub fn Groups.in_rows(self, rows: [Int]) -> Groups {
  Groups { names: @names, group_of_row: rows.map(row => @group_of_row[row]), scales: @scales }
}

// Each sum makes up for its rounding (Kahan's method), so that large categories are as accurate as
// small ones.
pub fn Groups.project(self, values: [F64]) -> List<F64> {
  var sums = List.filled(@names.size, 0.0), excess = List.filled(@names.size, 0.0)
  for row, group in @group_of_row {
    addend = @scales[group] * values[row] - excess[group]
    sum = sums[group] + addend
    excess[group] = (sum - sums[group]) - addend
    sums[group] = sum
  }

  sums
}

pub fn Features.count(self) -> Size {
  match self {
    :spline(modes) => modes.points.height
    :groups(groups) => groups.names.size
    :local(local) => local.modes.points.height
  }
}

// Whether both are splines that put each row in the same place among the same knots, as those of an
// input and its copy do, even in other units.
pub fn Features.is_copy_of(self, other: Features) -> Bool {
  match (self, other) {
    (:spline(ours), :spline(theirs)) => are_alike(ours, theirs)
    (:local(ours), :local(theirs)) =>
      ours.rows == theirs.rows and are_alike(ours.modes, theirs.modes)
    else => false
  }
}

fn are_alike(ours: Modes, theirs: Modes) -> Bool {
  ours.basis.is_cyclic == theirs.basis.is_cyclic
    and ours.points.width == theirs.points.width
    and every row, blend in ours.blends { blend.is_near(theirs.blends[row]) }
}

// The dot product of each feature with a value for each row.
pub fn Features.project(self, values: [F64]) -> List<F64> {
  match self {
    :spline(modes) => modes.project(values)
    :groups(groups) => groups.project(values)
    :local(local) => local.modes.project(local.rows.map(row => values[row]))
  }
}

// Takes a weighted sum of the first few features off a value for each row.
pub fn Features.subtract(self, edit values: [F64], coefficients: [F64]) {
  if coefficients.is_empty() { return }
  match self {
    :spline(modes) => {
      points = modes.combine(coefficients)
      for row, blend in modes.blends { values[row] -= blend.of(points) }
    }
    :groups(groups) => for row, group in groups.group_of_row {
      values[row] -= groups.scales[group] * coefficients[group]
    }
    :local(Local { rows, modes }) => {
      points = modes.combine(coefficients)
      for i, blend in modes.blends { values[rows[i]] -= blend.of(points) }
    }
  }
}

// How long the first feature's errors from rounding could be. For a spline, it has to be the line.
pub fn Features.rounding_error(self) -> F64 {
  match self {
    :groups(_) => input_rounding
    :spline(modes) | :local(Local { modes, .. }) => {
      Span { low, high } = modes.basis.span
      rise = modes.basis.blend(high).of(modes.points.row(0))
        - modes.basis.blend(low).of(modes.points.row(0))
      input_rounding * max(low.abs(), high.abs()) / (high - low) * rise
        * F64(modes.line.size).sqrt()
    }
  }
}
