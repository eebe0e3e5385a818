import random
import ./features { Groups, Local }
import ./modes { Modes }
import ./samples { related_features, row_count, values_by_row, with_local_features }
import ./setting { settings_for }
import ./span { Span }
import ./spline { Basis }

fn random_outcome(edit rng: random.Rng, size: Size = row_count) -> List<F64> {
  values = List.filled_by(size, _ => rng.normal())
  centered = values.map(value => value - math.sum(values) / F64(size))
  centered.map(value => value / math.dot(centered, centered).sqrt())
}

// Backfitting as the textbook has it, over the rows. Returns each term's value in each row.
fn plain_backfit(terms: [Features], shrinkage: ByTerm, outcome: [F64]) -> List<List<F64>> {
  var fitted = List.filled(terms.size, List.filled(row_count, 0.0))
  loop {
    var largest_change = 0.0
    for term, features in terms {
      left = List.filled_by(row_count, row => {
        outcome[row] - fitted.sum(values => values[row]) + fitted[term][row]
      })

      projected = features.project(left)
      shrunk = List.filled_by(shrinkage[term].size, i => shrinkage[term][i] * projected[i])
      for row, value in values_by_row(features, shrunk) {
        largest_change = max(largest_change, (value - fitted[term][row]).abs())
        fitted[term][row] = value
      }
    }

    if largest_change < 1e-12 { return fitted }
  }
}

// Splines use some of their modes and shrink them, and categorical terms are all in or all out.
fn random_shrinkage(edit rng: random.Rng, terms: [Features]) -> ByTerm {
  terms.map(term => match term {
    :spline(_) | :local(_) =>
      List.filled_by(rng.below(term.count() + 1), _ => 0.01 + 0.9 * rng.float())
    :groups(_) => List.filled(if rng.chance(0.8) { term.count() } else { 0 }, 1.0)
  })
}

test "it agrees with plain backfitting over the rows" (seed: u32) {
  var rng = random.new(seed)
  terms = if each(false, true) { with_local_features(edit rng) } else { related_features(edit rng) }
  outcome = random_outcome(edit rng)
  shrinkage = random_shrinkage(edit rng, terms)
  backfitter = Backfitter(Frozen.of(terms), outcome, 100)
  curves = backfitter.fit(shrinkage, zeros_like(shrinkage))
  var residual = copy outcome
  for term, expected in plain_backfit(terms, shrinkage, outcome) {
    for row, value in values_by_row(terms[term], curves[term]) {
      expect value.is_near(expected[row], 1e-7)
      residual[row] -= expected[row]
    }
  }

  expect backfitter.explained(curves).is_near(1.0 - math.dot(residual, residual), 1e-7)
}

test "exact copies of the terms explain nothing more, and don't blow up" (seed: u32) {
  var rng = random.new(seed)
  terms = related_features(edit rng)
  outcome = random_outcome(edit rng)
  explained = [terms, terms + terms].map(all => {
    backfitter = Backfitter(Frozen.of(all), outcome, 200)
    shrinkage = all.map(term => List.filled(term.count(), 1.0))
    backfitter.explained(backfitter.fit(shrinkage, zeros_like(shrinkage)))
  })

  expect explained[0].is_near(explained[1], 1e-6)
}

test "a fit that hasn't settled is refused" {
  var rng = random.new(1)
  terms = related_features(edit rng)
  shrinkage = terms.map(term => List.filled(term.count(), 1.0))
  backfitter = Backfitter(Frozen.of(terms), random_outcome(edit rng), 2)
  expect backfitter.fit(shrinkage, zeros_like(shrinkage)) fails :not_settled(2)
}

fn fine_modes(edit rng: random.Rng, days: [F64]) -> Modes {
  (segments, blur) = (30 + rng.below(30), [0.0, 1e-3, 0.1][rng.below(3)])
  xs = days.map(day => day + blur * rng.float())
  if rng.chance(0.5) { return Modes(Basis.cyclic(70.0, segments), xs) }
  Modes(Basis.at_quantiles(xs, Span.around(xs) else panic("the span fits"), segments), xs)
}

// Curves, curves for each category and categories, which nearly all follow the day.
fn alike_features(edit rng: random.Rng, size: Size) -> List<Features> {
  days = List.filled_by(size, _ => F64(rng.below(100)))
  var all = List<Features>()
  for _ in 0..2 + rng.below(3) {
    match rng.below(6) {
      0 => all.push(:groups(Groups(days.map(day => "{day}"))))
      1 => all.push(:groups(Groups(days.map(_ => "{rng.below(10)}"))))
      2 => {
        count = 2 + rng.below(2)
        for _, rows in List.filled_by(size, row => row).group_by(row => row % count) {
          all.push(:local(Local { rows, modes: fine_modes(edit rng, rows.map(row => days[row])) }))
        }
      }
      else => all.push(:spline(fine_modes(edit rng, days)))
    }
  }

  all
}

// The search may ask for any settings, and the loosest are the hardest.
test "alike terms settle in any settings, each as the fit to what the others leave" (seed: u32) {
  set_time_limit(120s)
  var rng = random.new(seed)
  terms = alike_features(edit rng, 300)
  outcome = random_outcome(edit rng, 300)
  shrinkage = terms.map(term => {
    settings = settings_for(term, may_curve: true)
    settings[if rng.chance(0.8) { settings.size - 1 } else { rng.below(settings.size) }].shrinkage
  })

  backfitter = Backfitter(Frozen.of(terms), outcome, 1000)
  (curves, explained) = backfitter.settle(shrinkage, zeros_like(shrinkage))
  var residual = copy outcome
  for term, curve in curves { terms[term].subtract(edit residual, curve) }
  expect explained.is_near(1.0 - math.dot(residual, residual), 1e-7)
  for term, curve in curves {
    left = terms[term].project(residual)
    for i, own in curve {
      expect own.is_near(shrinkage[term][i] * (left[i] + own), 1e-8)
    }
  }
}
