// How much each of an input's distinct values counts when knots are shared out. If they're all
// measured alike, each counts once. Otherwise the finest would take all the knots, so a coarser one
// counts as the values that its rows would have had if they'd been measured that finely.

// A position, and how many rows are at it.
pub data Distinct { position: F64, rows: Int }

// Returns them in rising order.
pub fn distinct(take positions: List<F64>) -> List<Distinct> {
  positions.sort()
  var values = List<Distinct>(), first = 0
  for i, position in positions {
    if positions.get(i + 1) == position { continue }
    values.push(Distinct { position, rows: i + 1 - first })
    first = i + 1
  }

  values
}

// They rise from 0, and each stretch between two neighbors adds the weights of both.
pub fn weighted_ranks(values: [Distinct], segments: Int) -> List<Int> {
  its = weights(values, segments)
  var ranks = List.filled(values.size, 0)
  for i in 1..values.size { ranks[i] = ranks[i - 1] + its[i - 1] + its[i] }
  ranks
}

fn weights(values: [Distinct], segments: Int) -> List<Int> {
  // Each counts once if there's a segment for every value, or if none has more rows than another.
  if values.size <= segments or values.all(value => value.rows == values[0].rows) {
    return values.map(_ => 1)
  }

  steps = List.filled_by(values.size, i => step_at(values, i))
  fine = fine_precision(values, steps)
  capped(List.filled_by(values.size, i => fine.weight_of(values[i].rows, steps[i])), segments)
}

// The width of a finely measured value's step, how many values are that fine, and their rows.
data Precision { width: F64, value_count: Int, rows: Int }

// Fine values can crowd the others out of the knots only if they're a good part of all the values,
// so this takes the width that the finest quarter have. The very narrowest may be just two values
// that fell close together.
fn fine_precision(values: [Distinct], steps: [Step]) -> Precision {
  width = steps.map(step => step.width).sorted()[values.size / 4]
  var fine = Precision { width, value_count: 0, rows: 0 }
  for i, step in steps {
    if step.width > width * (1.0 + slack) { continue }
    fine.value_count += 1
    fine.rows += values[i].rows
  }

  fine
}

// How many values these rows would have had at this precision. There can't be more than they have
// rows for, or than there's room for, and there's at least the one that they do have.
fn Precision.weight_of(self, rows: Int, step: Step) -> Int {
  // Each would have as many rows as a fine value does. So a lone value in a thin tail counts once,
  // however wide its step is.
  rows_for = rows * @value_count / @rows

  // Each would take one fine step. So a value that's common, but as fine as any, counts once too.
  // The finer values within its step count for themselves, and so take up some of the room.
  room_for = step.width / @width + slack - F64(step.finer_values)
  room_for.to_int_clamped(1, max(rows_for, 1))
}

// Keeps rounding from giving an input other knots than its copy in other units.
const slack = 1e-6

// How finely a value was measured, and how many much rarer values lie within that width.
data Step { width: F64, finer_values: Int }

// It's the distance to the nearest value with at least a quarter as many rows, so that a few finer
// rows among the coarse ones don't hide it. A value that stands far above all the others is no sign
// of a coarse measurement, and gets the distance to its neighbor.
fn step_at(values: [Distinct], i: Int) -> Step {
  nearest(values, i, values[i].rows.ceil_div(4))
    else nearest(values, i, 1)
    else panic("there are two values")
}

fn nearest(values: [Distinct], i: Int, fewest_rows: Int) -> Step? {
  below = values[..i].find_last_where(value => value.rows >= fewest_rows)
  above = values[i + 1..].find_where(value => value.rows >= fewest_rows).map(at => i + 1 + at)
  [below, above]
    .filter_map(found => {
      at = try found
      width = (values[at].position - values[i].position).abs()
      Step { width, finer_values: (at - i).abs() - 1 }
    })
    .min_by(step => step.width)
}

// One value can't use more than one knot, so the rest of its weight would only waste segments.
fn capped(weights: [Int], segments: Int) -> List<Int> {
  var total = weights.sum(), left = segments
  for weight in reverse weights.filter(weight => weight > 1).sorted() {
    if weight * left <= total { break }
    total -= weight
    left -= 1
  }

  weights.map(weight => min(weight, total.ceil_div(left)))
}
