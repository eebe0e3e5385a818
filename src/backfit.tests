import random
import ./samples { related_features, row_count, values_by_row, with_local_features }

fn random_outcome(edit rng: random.Rng) -> List<F64> {
  values = List.filled_by(row_count, _ => rng.normal())
  centered = values.map(value => value - math.sum(values) / F64(row_count))
  centered.map(value => value / math.dot(centered, centered).sqrt())
}

// Backfitting as the textbook has it, over the rows. Returns each term's value in each row.
fn plain_backfit(terms: [Features], shrinkage: ByTerm, outcome: [F64]) -> List<List<F64>> {
  var fitted = List.filled(terms.size, List.filled(row_count, 0.0))
  loop {
    var largest_change = 0.0
    for term, features in terms {
      left = List.filled_by(row_count, row => {
        outcome[row] - fitted.sum(values => values[row]) + fitted[term][row]
      })

      projected = features.project(left)
      shrunk = List.filled_by(shrinkage[term].size, i => shrinkage[term][i] * projected[i])
      for row, value in values_by_row(features, shrunk) {
        largest_change = max(largest_change, (value - fitted[term][row]).abs())
        fitted[term][row] = value
      }
    }

    if largest_change < 1e-12 { return fitted }
  }
}

// Splines use some of their modes and shrink them, and categorical terms are all in or all out.
fn random_shrinkage(edit rng: random.Rng, terms: [Features]) -> ByTerm {
  terms.map(term => match term {
    :spline(_) | :local(_) =>
      List.filled_by(rng.below(term.count() + 1), _ => 0.01 + 0.9 * rng.float())
    :groups(_) => List.filled(if rng.chance(0.8) { term.count() } else { 0 }, 1.0)
  })
}

test "it agrees with plain backfitting over the rows" (seed: u32) {
  var rng = random.new(seed)
  terms = if each(false, true) { with_local_features(edit rng) } else { related_features(edit rng) }
  outcome = random_outcome(edit rng)
  shrinkage = random_shrinkage(edit rng, terms)
  backfitter = Backfitter(Frozen.of(terms), outcome, 100)
  curves = backfitter.fit(shrinkage, zeros_like(shrinkage))
  var residual = copy outcome
  for term, expected in plain_backfit(terms, shrinkage, outcome) {
    for row, value in values_by_row(terms[term], curves[term]) {
      expect value.is_near(expected[row], 1e-7)
      residual[row] -= expected[row]
    }
  }

  expect backfitter.explained(curves).is_near(1.0 - math.dot(residual, residual), 1e-7)
}

test "exact copies of the terms explain nothing more, and don't blow up" (seed: u32) {
  var rng = random.new(seed)
  terms = related_features(edit rng)
  outcome = random_outcome(edit rng)
  explained = [terms, terms + terms].map(all => {
    backfitter = Backfitter(Frozen.of(all), outcome, 200)
    shrinkage = all.map(term => List.filled(term.count(), 1.0))
    backfitter.explained(backfitter.fit(shrinkage, zeros_like(shrinkage)))
  })

  expect explained[0].is_near(explained[1], 1e-6)
}

test "a fit that hasn't settled is refused" {
  var rng = random.new(1)
  terms = related_features(edit rng)
  shrinkage = terms.map(term => List.filled(term.count(), 1.0))
  backfitter = Backfitter(Frozen.of(terms), random_outcome(edit rng), 2)
  expect backfitter.fit(shrinkage, zeros_like(shrinkage)) fails :not_settled(2)
}
