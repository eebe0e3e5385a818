// Goes back to the rows when curves are huge and opposite. The overlaps have too few digits to show
// what's left of their sum.
part of backfit

// What's worked out from the overlaps may be off by this share of the curves' sum of squares.
pub const overlap_error = 1e-15

// Each round leaves under a thousandth of the error, if the components are distinct by the limit in
// too_alike.stet.
const refining_rounds = 4

// Whether the overlaps have enough digits for curves of this size, which explain this share.
fn Backfitter.can_trust_overlaps(self, curves: ByComponent, explained: F64) -> Bool {
  // An error of the second size would move the score by 1.
  harmless = min(1e-8, (1.0 - explained) / F64(@outcome_by_row.size) + variance_rounding)
  overlap_error * dot(curves, curves) <= harmless
}

// Improves a fit of the target by fitting what it leaves, and returns what's then left in each row.
fn Backfitter.refine(
  self,
  target: [F64],
  shrinkage: ByComponent,
  edit curves: ByComponent,
) -> List<F64> fails Problem {
  var left = @leave(target, curves)
  for _ in 0..refining_rounds {
    residual = List.filled_by(curves.size, component => {
      if curves[component].is_empty() { return [] }
      projection = @features.value[component].project(left)
      List.filled_by(curves[component].size, i => {
        projection[i] - curves[component][i] * (1.0 / shrinkage[component][i] - 1.0)
      })
    })

    unexplained = math.dot(left, left)
    change = @solve(shrinkage, residual, 1e-4 * tolerance * unexplained)
    if dot(change, residual) <= variance_rounding * unexplained { break }
    add_each(edit curves, 1.0, change)
    left = @leave(target, curves)
  }

  left
}

// What the curves and a constant leave of the target in each row.
fn Backfitter.leave(self, target: [F64], curves: ByComponent) -> List<F64> {
  var left = copy target
  for component, curve in curves { @features.value[component].subtract(edit left, curve) }
  mean = math.sum(left) / F64(left.size)
  for edit value in left { value -= mean }
  left
}

// What the curves leave of the outcome in each row.
pub fn Backfitter.residuals(self, curves: ByComponent) -> List<F64> {
  @leave(@outcome_by_row, curves)
}

// Fits one component's line by the other components. If that leaves less than `limit` of its
// length, this returns their curves and what's left in each row.
pub fn Backfitter.near_copy(
  self,
  component: Int,
  shrinkage: ByComponent,
  limit: F64,
) -> (ByComponent, List<F64>)? fails Problem {
  var line = List.filled(shrinkage.size, List<F64>())
  line[component] = [1.0]
  projection = List.filled_by(shrinkage.size, other => {
    copy @project(other, [component], line)[..shrinkage[other].size]
  })

  var curves = @solve(shrinkage, projection, tolerance)
  if 1.0 - dot(curves, projection) >= limit * limit { return none }
  var target = List.filled(@outcome_by_row.size, 0.0)
  @features.value[component].subtract(edit target, [-1.0])
  left = @refine(target, shrinkage, edit curves)
  (curves, left)
}
