// Fits several components as one when passes are slow to settle. Two loose curves that are alike
// can trade each of their modes at a different, tiny cost, and with many segments that takes tens
// of thousands of passes. Solving their equations together takes a few.
part of backfit

// Most fits settle in fewer passes than this. The others try joining whenever the count doubles.
const plain_passes = 64

// A component is holding up the fit if its step has this share of the largest one's sum of squares.
const least_movement = 1e-3

// This much is added to a joint's diagonal, so that rounding in the overlaps can't make it
// singular. Later passes make up for it, so it changes nothing but their number.
const ridge = 1e-9

// Components that a pass fits together, and their equations, in which their features have that
// order.
type Joint { components: List<Int>, equations: Skyline }

// The first of the candidates that takes no more work to make than the passes so far have. So a fit
// that was about to settle loses little.
fn Backfitter.wider_joint(
  self,
  joined: [Int],
  shrinkage: ByComponent,
  step: ByComponent,
  passes: Int,
) -> Joint? {
  budget = F64(passes) * @work_of_pass(step)
  for candidate in @candidates_to_join(joined, step) {
    components = @sparsest_first(candidate, shrinkage)
    firsts = @first_columns(components, shrinkage)
    if factoring_work(firsts) > budget { continue }
    equations = try Skyline.of(@equations(components, shrinkage, firsts))
    return Joint { components, equations }
  }

  none
}

// The sets of components that could take the place of those that are joined now, widest first.
fn Backfitter.candidates_to_join(self, joined: [Int], step: ByComponent) -> List<List<Int>> {
  movements = step.map(own => math.dot(own, own))
  largest = movements.max() else panic("a component is unsettled")
  in_use = List.filled_by(step.size, at => at).filter(at => not step[at].is_empty())
  splines = in_use.filter(at => not @is_categorical(at))

  // Nothing joins unless a spline is holding up the fit.
  if splines.all(at => movements[at] < least_movement * largest) { return [] }

  // The splines join first, and all at once.
  if joined.is_empty() and splines.size >= 2 { return [splines] }

  // Categorical terms may be huge, so they join only if that wasn't enough, or if a spline has
  // nothing else to join. Those that move least are the first to be left out.
  core = if joined.is_empty() { splines } else { copy joined }
  waiting = in_use.filter(at => not core.has(at)).sorted_by(at => -movements[at])
  List.filled_by(waiting.size, left_out => core + waiting[..waiting.size - left_out])
}

fn Backfitter.is_categorical(self, component: Int) -> Bool {
  @features.value[component] is :groups(_)
}

// About how many products a pass and its step take, with curves of these sizes.
fn Backfitter.work_of_pass(self, curves: ByComponent) -> F64 {
  var work = 0.0
  for component, curve in curves {
    for other, overlap in @overlaps[component] {
      work += 2.0 * F64(overlap.work(curve.size, curves[other].size))
    }
  }

  work
}

// Puts first the components whose features are each linked to the fewest, which keeps most zeros in
// the factor. The curves of one category have the same links, and so end up side by side.
fn Backfitter.sparsest_first(self, components: [Int], shrinkage: ByComponent) -> List<Int> {
  components.sorted_by(at => {
    linked = components.filter(other => {
      if other == at { not @is_categorical(at) } else { @overlaps[at].has(other) }
    })

    (linked.sum(other => shrinkage[other].size), linked)
  })
}

// For each of the components' features, the first one that it may overlap, which may be itself.
fn Backfitter.first_columns(self, components: [Int], shrinkage: ByComponent) -> List<Int> {
  var firsts = List<Int>(), starts = List<Int>()
  for at, component in components {
    starts.push(firsts.size)
    earliest = components[..at].find_where(other => @overlaps[component].has(other))
    for _ in shrinkage[component] {
      firsts.push(if earliest is some(other) { starts[other] } else { firsts.size })
    }
  }

  firsts
}

// The matrix that `accounted_for` multiplies these components' curves by, as a skyline's rows.
fn Backfitter.equations(
  self,
  components: [Int],
  shrinkage: ByComponent,
  firsts: [Int],
) -> List<List<F64>> {
  var rows = List<List<F64>>(), starts = List<Int>()
  for at, component in components {
    starts.push(rows.size)
    var feature = List.filled(shrinkage[component].size, 0.0)
    for i, share in shrinkage[component] {
      first = firsts[rows.size]
      var row = List.filled(rows.size - first, 0.0)
      feature[i] = 1.0
      for earlier, other in components[..at] {
        overlap = @overlaps[other].get(component) else continue
        edit cells = row[starts[earlier] - first..starts[earlier + 1] - first]
        overlap.add_projection(edit cells, coupling, feature)
      }

      feature[i] = 0.0
      row.push(1.0 / share + ridge)
      rows.push(row)
    }
  }

  rows
}

// Sets the joint's curves to the fit of what's left for them.
fn Backfitter.smooth_jointly(self, joint: Joint, left: ByComponent, edit curves: ByComponent) {
  var values = joint.components.flat_map(component => @centered(component, left[component]))
  joint.equations.solve(edit values)
  for component in reverse joint.components {
    curves[component] = @centered(component, values.split_off(values.size - left[component].size))
  }
}
