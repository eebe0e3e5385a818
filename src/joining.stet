// Fits several terms as one when passes are slow to settle. Two loose curves that are alike can
// trade each of their modes at a different, tiny cost, and with many segments that takes tens of
// thousands of passes. Solving their equations together takes a few.
part of backfit

// Most fits settle in fewer passes than this. The others try joining whenever the count doubles.
const plain_passes = 64

// A term is holding up the fit if its step has this share of the largest one's sum of squares.
const least_movement = 1e-3

// This much is added to a joint's diagonal, so that rounding in the overlaps can't make it
// singular. Later passes make up for it, so it changes nothing but their number.
const ridge = 1e-9

// Terms that a pass fits together, and their equations, in which their features have that order.
type Joint { terms: List<Int>, equations: Skyline }

// A joint of more terms than are joined now, if making it takes no more work than the passes so far
// have. So a fit that was about to settle loses little.
fn Backfitter.wider_joint(
  self,
  joined: [Int],
  shrinkage: ByTerm,
  step: ByTerm,
  passes: Int,
) -> Joint? {
  budget = F64(passes) * @work_of_pass(step)
  var terms = @worth_joining(joined, step)
  while terms.size > max(joined.size, 1) {
    order = @sparsest_first(terms, shrinkage)
    firsts = @first_columns(order, shrinkage)
    if factoring_work(firsts) <= budget {
      return Joint { equations: try Skyline.of(@equations(order, shrinkage, firsts)), terms: order }
    }

    if terms.pop() is some(last) and not @is_categorical(last) { break }
  }

  none
}

// If a spline is holding up the fit, this lists every one that's in use. Categorical terms may be
// huge, so they're added only where that wasn't enough, with those that move least at the end.
fn Backfitter.worth_joining(self, joined: [Int], step: ByTerm) -> List<Int> {
  movements = step.map(own => math.dot(own, own))
  largest = movements.max() else panic("a term is unsettled")
  in_use = List.filled_by(step.size, term => term).filter(term => not step[term].is_empty())
  splines = in_use.filter(term => not @is_categorical(term))
  if splines.all(term => movements[term] < least_movement * largest) { return [] }
  first = if joined.is_empty() { splines } else { copy joined }
  if first.size > max(joined.size, 1) { return first }
  first + in_use.filter(term => not first.has(term)).sorted_by(term => -movements[term])
}

fn Backfitter.is_categorical(self, term: Int) -> Bool { @terms.value[term] is :groups(_) }

// About how many products a pass and its step take, with curves of these sizes.
fn Backfitter.work_of_pass(self, curves: ByTerm) -> F64 {
  var work = 0.0
  for term, curve in curves {
    for other, overlap in @overlaps[term] {
      work += 2.0 * F64(overlap.work(curve.size, curves[other].size))
    }
  }

  work
}

// Puts first the terms whose features are each linked to the fewest, which keeps most zeros in the
// factor. The curves of one category have the same links, and so end up side by side.
fn Backfitter.sparsest_first(self, terms: [Int], shrinkage: ByTerm) -> List<Int> {
  terms.sorted_by(term => {
    linked = terms.filter(other => {
      if other == term { not @is_categorical(term) } else { @overlaps[term].has(other) }
    })

    (linked.sum(other => shrinkage[other].size), linked)
  })
}

// For each of the terms' features, the first one that it may overlap, which may be itself.
fn Backfitter.first_columns(self, terms: [Int], shrinkage: ByTerm) -> List<Int> {
  var firsts = List<Int>(), starts = List<Int>()
  for at, term in terms {
    starts.push(firsts.size)
    earliest = terms[..at].find_where(other => @overlaps[term].has(other))
    for _ in shrinkage[term] {
      firsts.push(if earliest is some(other) { starts[other] } else { firsts.size })
    }
  }

  firsts
}

// The matrix that `accounted_for` multiplies these terms' curves by, as a skyline's rows.
fn Backfitter.equations(self, terms: [Int], shrinkage: ByTerm, firsts: [Int]) -> List<List<F64>> {
  var rows = List<List<F64>>(), starts = List<Int>()
  for at, term in terms {
    starts.push(rows.size)
    var feature = List.filled(shrinkage[term].size, 0.0)
    for i, share in shrinkage[term] {
      first = firsts[rows.size]
      var row = List.filled(rows.size - first, 0.0)
      feature[i] = 1.0
      for earlier, other in terms[..at] {
        overlap = @overlaps[other].get(term) else continue
        edit cells = row[starts[earlier] - first..starts[earlier + 1] - first]
        overlap.add_projection(edit cells, coupling, feature)
      }

      feature[i] = 0.0
      row.push(1.0 / share + ridge)
      rows.push(row)
    }
  }

  rows
}

// Sets the joint's curves to the fit of what's left for them.
fn Backfitter.smooth_jointly(self, joint: Joint, left: ByTerm, edit curves: ByTerm) {
  var values = joint.terms.flat_map(term => @centered(term, left[term]))
  joint.equations.solve(edit values)
  for term in reverse joint.terms {
    curves[term] = @centered(term, values.split_off(values.size - left[term].size))
  }
}
