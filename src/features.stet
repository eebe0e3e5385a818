// What a term can draw, as orthonormal columns over the rows. The columns are never stored whole.
import ./modes { Modes }

pub type Features = spline(Modes) | groups(Groups)

// There's a feature for each category, which is its scale in that category's rows and 0 elsewhere.
// Unlike a spline's modes, these aren't centered.
pub data Groups { names: List<Text>, group_of_row: List<Int>, scales: List<F64> }

pub fn Groups.new(categories: [Text]) -> Groups {
  var groups = Map<Text, Int>()
  group_of_row = categories.map(category => groups.get_or_insert(category, groups.size))
  var counts = List.filled(groups.size, 0)
  for group in group_of_row { counts[group] += 1 }
  Groups { names: groups.keys(), group_of_row, scales: counts.map(n => 1.0 / F64(n).sqrt()) }
}

pub fn Features.count(self) -> Size {
  match self {
    :spline(modes) => modes.points.height
    :groups(groups) => groups.names.size
  }
}

// The dot product of each feature with a value for each row.
pub fn Features.project(self, values: [F64]) -> List<F64> {
  match self {
    :spline(modes) => modes.project(values)
    :groups(groups) => {
      var sums = List.filled(groups.names.size, 0.0)
      for row, group in groups.group_of_row { sums[group] += groups.scales[group] * values[row] }
      sums
    }
  }
}
