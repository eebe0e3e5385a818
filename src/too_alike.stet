// Decides when a fit is refused as `:too_alike`: two inputs are too alike for backfitting to be
// sure of, and that has spoiled the fit. Only lines and categories can be, since smoothing keeps
// bends from growing huge and opposite.
part of selection

// Backfitting can be trusted with a line if the other terms leave this much of its length.
const least_difference = 1e-5

// A component that draws less than this much of a line's length has no real part in copying it.
const least_part = 1e-3

// Returns a term whose line the others nearly copy, and the one that has most part in that, if the
// trial would score better by drawing the difference. The declared terms are the first components.
pub fn Search.too_alike(self, trial: Trial, term_count: Int) -> (Int, Int)? {
  terms = List.filled_by(term_count, term => term).sorted_by(term => not @is_kept(trial, term))
  split = terms.flat_map(term => @drawing(term, if_split: true))
  found = @too_alike_among(trial, terms)
    else if split == terms { none } else { @too_alike_among(trial, split) }
  (a, b) = try found
  (min(a, b), max(a, b))
}

// Absent components take part too, as far as there are rows for them, since two that matter only
// together are both dropped if backfitting can't tell them apart.
fn Search.too_alike_among(self, trial: Trial, components: [Int]) -> (Int, Int)? {
  var shrinkage = List.filled(@settings.size, List<F64>()), freedom = 0.0, lines = List<Int>()
  for component in components {
    unbent = @settings[component].first_where(setting => setting.shape is :straight | :categorical)
      else continue
    if not @scorer.has_room_for(freedom + unbent.freedom) { continue }
    freedom += unbent.freedom
    shrinkage[component] = unbent.shrinkage
    if unbent.shape == :straight { lines.push(component) }
  }

  for line in reverse lines {
    shrinkage[line].clear()
    if @backfitter.near_copy(line, shrinkage, least_difference) is some((curves, difference)) {
      sizes = curves.map(curve => math.dot(curve, curve).sqrt())

      // An exact copy stays out, or it would hide how its original differs from a third input.
      if @is_rounding(difference, line, sizes) { continue }
      parts = components.filter(at => sizes[at] >= least_part)
      if @would_earn(trial, difference, [line] + parts) {
        others = components.filter(at => @term_of(at) != @term_of(line))
        closest = others.max_by(at => sizes[at]) else panic("another term copies it")
        return (@term_of(line), @term_of(closest))
      }
    }

    shrinkage[line].push(1.0)
  }

  none
}

// The sizes are those of the curves that copy the line.
fn Search.is_rounding(self, difference: [F64], line: Int, sizes: [F64]) -> Bool {
  features = @backfitter.features.value
  var error = features[line].rounding_error()
  for component, size in sizes {
    if size > 0.0 { error += size * features[component].rounding_error() }
  }

  math.dot(difference, difference).sqrt() <= error
}

// The difference takes a degree of freedom, and counts as two more lines unless the components that
// draw it are all in use. A looser score would refuse inputs for their noise.
fn Search.would_earn(self, trial: Trial, difference: [F64], components: [Int]) -> Bool {
  missed = math.dot(difference, @backfitter.residuals(trial.curves))
  are_in_use = components.all(at => not trial.curves[at].is_empty())
  added = Tally {
    explained: missed * missed / math.dot(difference, difference),
    freedom: 1.0,
    steps: if are_in_use { 0 } else { 2 * Shape.straight.steps },
  }

  scorer = Scorer { ..@scorer, strictness: max(@scorer.strictness, 1.0) }
  now = @tally(trial.choices, trial.explained)
  now.plus(added).score(scorer) < now.score(scorer)
}
