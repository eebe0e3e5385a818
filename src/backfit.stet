// Fits each component in turn to what the others leave unexplained, until none of them changes. A
// component is a declared term, or one category of a term that may be split (see components.stet).
part joining, refining

import math
import ./features { Features }
import ./matrix { add_scaled }
import ./overlap { Overlap }
import ./problem { Problem }
import ./score { variance_rounding }
import ./skyline { Skyline, factoring_work }

// The fit has settled when another pass would gain less than this share of the outcome's variance.
const tolerance = 1e-20

// Each component allows for all but a trace of the others' curves. Components that imitate each
// other could otherwise grow huge and opposite, until rounding hid how well their sum fits. Where
// that trace matters, refining.stet makes up for it.
const coupling = 1.0 - 1e-13

// For each component, a number for each of the features that it's using.
pub type ByComponent = List<List<F64>>

pub type Backfitter {
  pub readonly features: Frozen<List<Features>>,
  // The outcome in each row, and projected onto every feature.
  outcome_by_row: List<F64>,
  outcome: ByComponent,
  // A constant of length 1, projected likewise. It's zero for features that are already centered.
  constant: ByComponent,
  // For each component, the others that it overlaps. The categories of one column don't overlap.
  overlaps: List<Map<Int, Overlap>>,
  max_passes: Int,
}

// The outcome has to have mean 0 and length 1, or else be all zeros.
pub fn Backfitter.new(
  features: Frozen<List<Features>>,
  outcome: [F64],
  max_passes: Int,
) -> Backfitter {
  all = features.value
  var overlaps = List.filled(all.size, Map<Int, Overlap>())
  for a in 0..all.size {
    for b in 0..a {
      overlap = Overlap.between(all[a], all[b])
      if not overlap.is_empty() { overlaps[a][b] = overlap }
    }
  }

  // A pass reads one component's overlaps at a time. Making them in that order keeps them together
  // in memory, which is about 3% faster for split terms.
  for a in 0..all.size {
    for b in a + 1..all.size {
      transposed = overlaps[b].get(a)?.transposed() else continue
      overlaps[a][b] = transposed
    }
  }

  constant = List.filled(outcome.size, 1.0 / F64(outcome.size).sqrt())
  Backfitter {
    features,
    outcome_by_row: outcome,
    outcome: all.map(own => own.project(outcome)),
    constant: all.map(own => own.project(constant)),
    overlaps,
    max_passes,
  }
}

// Fits the curves, and returns them with the share of the outcome's variance that they explain.
pub fn Backfitter.fit(self, shrinkage: ByComponent, take start: ByComponent) -> (ByComponent, F64)
    fails Problem {
  var curves = @fit_by_overlaps(shrinkage, start)
  explained = @explained(curves)
  if @can_trust_overlaps(curves, explained) { return (curves, explained) }
  left = @refine(@outcome_by_row, shrinkage, edit curves)
  (curves, 1.0 - math.dot(left, left))
}

// Improves the curves until each is the projection of what the others leave, times its shrinkage.
fn Backfitter.fit_by_overlaps(self, shrinkage: ByComponent, take curves: ByComponent) -> ByComponent
    fails Problem {
  var residual = List.filled_by(curves.size, at => copy @outcome[at][..curves[at].size])
  add_each(edit residual, -1.0, @accounted_for(shrinkage, curves))
  is_moving = @unsettled(shrinkage, residual)
  for component, edit own in residual {
    if not is_moving[component] { own.clear() }
  }

  for component, change in @solve(shrinkage, residual, tolerance) {
    if is_moving[component] { add_scaled(edit curves[component], 1.0, change) }
  }

  curves
}

// The components that have something left to fit, and all that are linked to those through
// components in use. If every term is by one column, a change in one category leaves the others as
// they are.
fn Backfitter.unsettled(self, shrinkage: ByComponent, residual: ByComponent) -> List<Bool> {
  var is_found = List.filled_by(residual.size, at => {
    math.sum_of_pairs(residual[at], shrinkage[at], (left, share) => left * left * share) > tolerance
  })

  var to_visit = List.filled_by(residual.size, at => at).filter(at => is_found[at])
  while to_visit.pop() is some(component) {
    for other, _ in @overlaps[component] {
      if is_found[other] or residual[other].is_empty() { continue }
      is_found[other] = true
      to_visit.push(other)
    }
  }

  is_found
}

// Fits a projected residual, until a pass would gain only `least_gain`.
//
// Plain passes take thousands of rounds when inputs are alike, so each pass's change is combined
// with the step before it, by the method of conjugate gradients.
fn Backfitter.solve(
  self,
  shrinkage: ByComponent,
  take residual: ByComponent,
  least_gain: F64,
) -> ByComponent fails Problem {
  var curves = zeros_like(residual), step = zeros_like(residual), last_gain = 1.0
  var joint = Joint { components: [], equations: Skyline.empty() }
  for passes in 0..@max_passes {
    if passes >= plain_passes and passes.is_power_of_two() {
      // Steps can be combined only while the passes stay the same.
      if @wider_joint(joint.components, shrinkage, step, passes) is some(wider) {
        (joint, step) = (wider, zeros_like(step))
      }
    }

    var change = @pass(shrinkage, residual, joint)
    gain = dot(change, residual)
    if gain <= least_gain { return curves }
    add_each(edit change, gain / last_gain, step)
    step = change
    last_gain = gain

    response = @accounted_for(shrinkage, step)
    distance = gain / dot(step, response)
    add_each(edit curves, distance, step)
    add_each(edit residual, -distance, response)
  }

  fail :not_settled(@max_passes)
}

// Backfits the residual once through the components and once back, as conjugate gradients need
// symmetry. The joint's components are fitted together, at the turn.
fn Backfitter.pass(
  self,
  shrinkage: ByComponent,
  residual: ByComponent,
  joint: Joint,
) -> ByComponent {
  // Each component's residual, less the earlier components' curves, serves for the way back too.
  var curves = List.filled(residual.size, List<F64>()), left = copy residual
  for component in 0..curves.size {
    if joint.components.has(component) { continue }
    @add_others(edit left[component], -coupling, component, curves)
    curves[component] = @smooth(component, shrinkage[component], left[component])
  }

  var later = List.filled(residual.size, List<F64>())
  for component in joint.components {
    @add_others(edit left[component], -coupling, component, curves)
  }

  @smooth_jointly(joint, left, edit later)
  for component in reverse 0..curves.size {
    if joint.components.has(component) { continue }
    @add_others(edit left[component], -coupling, component, later)
    later[component] = @smooth(component, shrinkage[component], left[component])
  }

  later
}

fn Backfitter.smooth(self, component: Int, shrinkage: [F64], left: [F64]) -> List<F64> {
  @centered(component, List.filled_by(left.size, i => left[i] * shrinkage[i]))
}

// Without centering, two categorical terms could drift by opposite amounts.
fn Backfitter.centered(self, component: Int, take curve: List<F64>) -> List<F64> {
  constant = @constant[component][..curve.size]
  add_scaled(edit curve, -math.dot(curve, constant), constant)
  curve
}

// The projected outcome for which these curves would be the settled fit.
fn Backfitter.accounted_for(self, shrinkage: ByComponent, curves: ByComponent) -> ByComponent {
  List.filled_by(curves.size, component => {
    curve = curves[component]
    var total = List.filled_by(curve.size, i => curve[i] / shrinkage[component][i])
    @add_others(edit total, coupling, component, curves)
    total
  })
}

fn Backfitter.add_others(
  self,
  edit total: [F64],
  factor: F64,
  component: Int,
  curves: ByComponent,
) {
  if total.is_empty() { return }
  for other, overlap in @overlaps[component] {
    overlap.add_projection(edit total, factor, curves[other])
  }
}

// What the other components leave unexplained, projected onto all of this one's features.
pub fn Backfitter.left_for(self, component: Int, curves: ByComponent) -> List<F64> {
  var left = copy @outcome[component]
  @add_others(edit left, -1.0, component, curves)
  left
}

// The sum of these components' curves, projected onto all of another's features.
pub fn Backfitter.project(self, onto: Int, components: [Int], curves: ByComponent) -> List<F64> {
  var projection = List.filled(@outcome[onto].size, 0.0)
  for component in components {
    overlap = @overlaps[onto].get(component) else continue
    overlap.add_projection(edit projection, 1.0, curves[component])
  }

  projection
}

// Both have to be splines that have a line, and that share some rows.
pub fn Backfitter.line_correlation(self, a: Int, b: Int) -> F64 {
  var correlation = [0.0]
  @overlaps[a][b].add_projection(edit correlation, 1.0, [1.0])
  correlation[0]
}

// The largest share of any feature of one of our components that one of theirs can draw.
pub fn Backfitter.likeness(self, ours: [Int], theirs: [Int]) -> F64 {
  var largest = 0.0
  for component in ours {
    for other in theirs {
      overlap = @overlaps[other].get(component) else continue
      for i in 0..@outcome[component].size {
        var drawn = List.filled(@outcome[other].size, 0.0)
        feature = List.filled_by(i + 1, j => if j == i { 1.0 } else { 0.0 })
        overlap.add_projection(edit drawn, 1.0, feature)
        largest = max(largest, math.dot(drawn, drawn))
      }
    }
  }

  largest
}

// The share of the outcome's variance that the sum of the curves explains.
pub fn Backfitter.explained(self, curves: ByComponent) -> F64 {
  var explained = 0.0
  for component, curve in curves {
    var fitted = copy curve
    @add_others(edit fitted, 1.0, component, curves)
    explained += 2.0 * math.dot(curve, @outcome[component][..curve.size]) - math.dot(curve, fitted)
  }

  explained
}

fn zeros_like(lists: ByComponent) -> ByComponent { lists.map(list => List.filled(list.size, 0.0)) }

fn add_each(edit totals: ByComponent, factor: F64, lists: ByComponent) {
  for component, list in lists { add_scaled(edit totals[component], factor, list) }
}

fn dot(a: ByComponent, b: ByComponent) -> F64 { math.sum_of_pairs(a, b, (x, y) => math.dot(x, y)) }
