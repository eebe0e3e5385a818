import random
import ./features { Groups, Local }
import ./modes { Modes }
import ./samples { related_features, row_count, values_by_row, with_local_features }
import ./setting { settings_for }
import ./span { Span }
import ./spline { Basis }

fn random_outcome(edit rng: random.Rng, size: Size = row_count) -> List<F64> {
  values = List.filled_by(size, _ => rng.normal())
  centered = values.map(value => value - math.sum(values) / F64(size))
  centered.map(value => value / math.dot(centered, centered).sqrt())
}

// Backfitting as the textbook has it, over the rows. Returns each term's value in each row.
fn plain_backfit(terms: [Features], shrinkage: ByComponent, outcome: [F64]) -> List<List<F64>> {
  var fitted = List.filled(terms.size, List.filled(row_count, 0.0))
  loop {
    var largest_change = 0.0
    for term, features in terms {
      left = List.filled_by(row_count, row => {
        outcome[row] - fitted.sum(values => values[row]) + fitted[term][row]
      })

      projected = features.project(left)
      shrunk = List.filled_by(shrinkage[term].size, i => shrinkage[term][i] * projected[i])
      for row, value in values_by_row(features, shrunk) {
        largest_change = max(largest_change, (value - fitted[term][row]).abs())
        fitted[term][row] = value
      }
    }

    if largest_change < 1e-12 { return fitted }
  }
}

// Splines use some of their modes and shrink them, and categorical terms are all in or all out.
fn random_shrinkage(edit rng: random.Rng, terms: [Features]) -> ByComponent {
  terms.map(term => match term {
    :spline(_) | :local(_) =>
      List.filled_by(rng.below(term.count() + 1), _ => 0.01 + 0.9 * rng.float())
    :groups(_) => List.filled(if rng.chance(0.8) { term.count() } else { 0 }, 1.0)
  })
}

test "it agrees with plain backfitting over the rows" (seed: u32) {
  var rng = random.new(seed)
  terms = if each(false, true) { with_local_features(edit rng) } else { related_features(edit rng) }
  outcome = random_outcome(edit rng)
  shrinkage = random_shrinkage(edit rng, terms)
  backfitter = Backfitter(Frozen.of(terms), outcome, 100)
  curves = backfitter.fit_by_overlaps(shrinkage, zeros_like(shrinkage))
  var residual = copy outcome
  for term, expected in plain_backfit(terms, shrinkage, outcome) {
    for row, value in values_by_row(terms[term], curves[term]) {
      expect value.is_near(expected[row], 1e-7)
      residual[row] -= expected[row]
    }
  }

  expect backfitter.explained(curves).is_near(1.0 - math.dot(residual, residual), 1e-7)
}

test "exact copies of the terms explain nothing more, and don't blow up" (seed: u32) {
  var rng = random.new(seed)
  terms = related_features(edit rng)
  outcome = random_outcome(edit rng)
  explained = [terms, terms + terms].map(all => {
    backfitter = Backfitter(Frozen.of(all), outcome, 200)
    shrinkage = all.map(term => List.filled(term.count(), 1.0))
    backfitter.explained(backfitter.fit_by_overlaps(shrinkage, zeros_like(shrinkage)))
  })

  expect explained[0].is_near(explained[1], 1e-6)
}

test "a fit that hasn't settled is refused" {
  var rng = random.new(1)
  terms = related_features(edit rng)
  shrinkage = terms.map(term => List.filled(term.count(), 1.0))
  backfitter = Backfitter(Frozen.of(terms), random_outcome(edit rng), 2)
  expect backfitter.fit_by_overlaps(shrinkage, zeros_like(shrinkage)) fails :not_settled(2)
}

fn fine_modes(edit rng: random.Rng, days: [F64]) -> Modes {
  (segments, blur) = (30 + rng.below(30), [0.0, 1e-3, 0.1][rng.below(3)])
  xs = days.map(day => day + blur * rng.float())
  if rng.chance(0.5) { return Modes(Basis.cyclic(70.0, segments), xs) }
  Modes(Basis.at_quantiles(xs, Span.around(xs) else panic("the span fits"), segments), xs)
}

// Curves, curves for each category and categories, which nearly all follow the day.
fn alike_features(edit rng: random.Rng, size: Size) -> List<Features> {
  days = List.filled_by(size, _ => F64(rng.below(100)))
  var all = List<Features>()
  for _ in 0..2 + rng.below(3) {
    match rng.below(6) {
      0 => all.push(:groups(Groups(days.map(day => "{day}"))))
      1 => all.push(:groups(Groups(days.map(_ => "{rng.below(10)}"))))
      2 => {
        count = 2 + rng.below(2)
        for _, rows in List.filled_by(size, row => row).group_by(row => row % count) {
          all.push(:local(Local { rows, modes: fine_modes(edit rng, rows.map(row => days[row])) }))
        }
      }
      else => all.push(:spline(fine_modes(edit rng, days)))
    }
  }

  all
}

// The search may ask for any settings, and the loosest are the hardest.
test "alike terms settle in any settings, each as the fit to what the others leave" (seed: u32) {
  set_time_limit(120s)
  expect_alike_terms_settle(seed)
}

test "two curves that are nearly copies don't hide that categories are like them too" {
  expect_alike_terms_settle(509160662)
}

fn expect_alike_terms_settle(seed: u32) {
  var rng = random.new(seed)
  terms = alike_features(edit rng, 300)
  outcome = random_outcome(edit rng, 300)
  shrinkage = terms.map(term => {
    settings = settings_for(term, may_curve: true)
    settings[if rng.chance(0.8) { settings.size - 1 } else { rng.below(settings.size) }].shrinkage
  })

  backfitter = Backfitter(Frozen.of(terms), outcome, 1000)
  (curves, explained) = backfitter.fit(shrinkage, zeros_like(shrinkage))
  var residual = copy outcome
  for term, curve in curves { terms[term].subtract(edit residual, curve) }
  expect explained.is_near(1.0 - math.dot(residual, residual), 1e-7)
  for term, curve in curves {
    left = terms[term].project(residual)
    for i, own in curve {
      expect own.is_near(shrinkage[term][i] * (left[i] + own), 1e-8)
    }
  }
}

test "a joint of every term fits them in one pass" (seed: u32) {
  var rng = random.new(seed)
  terms = with_local_features(edit rng)
  shrinkage = terms.map(term => List.filled_by(term.count(), _ => 0.01 + 0.9 * rng.float()))
  backfitter = Backfitter(Frozen.of(terms), random_outcome(edit rng), 1)
  var order = List.filled_by(terms.size, term => term)
  rng.shuffle(edit order)
  rows = backfitter.equations(order, shrinkage, backfitter.first_columns(order, shrinkage))
  joint = Joint {
    components: order,
    equations: Skyline.of(rows) else panic("every term is shrunk"),
  }

  curves = List.filled_by(terms.size, term => {
    if backfitter.is_categorical(term) { return shrinkage[term].map(_ => 0.0) }
    shrinkage[term].map(_ => rng.normal())
  })

  for term, found in backfitter.pass(
    shrinkage,
    backfitter.accounted_for(shrinkage, curves),
    joint,
  ) {
    for i, value in found { expect value.is_near(curves[term][i], 1e-6) }
  }
}

// The components of `stores_and_dates`. The first three are a curve for each of three stores, and
// so are the next three. There are 150 dates, and 150 batches that each span two dates.
const shared_curve = 6
const splines: List<Int> = [0, 1, 2, 3, 4, 5, shared_curve]
const dates = 7
const batches = 8

fn stores_and_dates() -> (Backfitter, ByComponent) {
  var rng = random.new(1)
  all_rows = List.filled_by(300, row => row)
  var terms = List.filled_by(6, term => {
    rows = all_rows.filter(row => row % 3 == term % 3)
    Features.local(Local { rows, modes: Modes(Basis.cyclic(1.0, 8), rows.map(_ => rng.float())) })
  })

  terms.push(:spline(Modes(Basis.cyclic(1.0, 8), all_rows.map(_ => rng.float()))))
  for shift in [0, 1] {
    terms.push(:groups(Groups(all_rows.map(row => "{(row + shift) / 2 % 150}"))))
  }

  ones = terms.map(term => List.filled(term.count(), 1.0))
  (Backfitter(Frozen.of(terms), random_outcome(edit rng, 300), 1), ones)
}

test "a joint keeps each store's curves together, and puts many categories first" {
  (backfitter, ones) = stores_and_dates()
  expect backfitter.sparsest_first([shared_curve, 0, 1, 2, 3, 4, 5], ones)
    == [0, 3, 1, 4, 2, 5, shared_curve]
  expect backfitter.sparsest_first([shared_curve, dates], ones) == [dates, shared_curve]
}

// A few passes earn the work of joining the dates, but it takes many to join the batches too.
const few_passes = 16
const many_passes = 1024

// The components of the next joint, in order, or nothing if there's none. The dates move more than
// the batches, and as much as the moving splines. The other splines are in use, but are still.
fn next_joint(joined: [Int], passes: Int, moving: [Int] = splines) -> List<Int> {
  (backfitter, ones) = stores_and_dates()
  step = List.filled_by(ones.size, at => {
    size = if at == batches { 0.5 } else if at == dates or moving.has(at) { 1.0 } else { 0.0 }
    ones[at].map(_ => size)
  })

  shrinkage = ones.map(own => own.map(_ => 0.9))
  wider = backfitter.wider_joint(joined, shrinkage, step, passes) else return []
  wider.components.sorted()
}

test "the splines join first, once the passes have earned the work" {
  expect next_joint(joined: [], passes: 0).is_empty()
  expect next_joint(joined: [], passes: many_passes) == splines
}

test "categorical terms join after the splines, as far as that's worth the work" {
  expect next_joint(joined: splines, passes: few_passes) == splines + [dates]
  expect next_joint(joined: splines, passes: many_passes) == splines + [dates, batches]
}

test "a joint is replaced only by a wider one" {
  expect next_joint(joined: splines + [dates], passes: few_passes).is_empty()
  expect next_joint(joined: splines + [dates, batches], passes: many_passes).is_empty()
}

test "nothing joins unless a spline is holding up the fit, and then they all do" {
  expect next_joint(joined: [], passes: many_passes, moving: []).is_empty()
  expect next_joint(joined: [], passes: many_passes, moving: [shared_curve]) == splines
}

test "a spline that's the only one joins the categorical terms at once" {
  (backfitter, ones) = stores_and_dates()
  var step = copy ones
  for at in 0..shared_curve { step[at].clear() }
  step[batches] = ones[batches].map(_ => 0.5)
  expect backfitter.candidates_to_join([], step)
    == [[shared_curve, dates, batches], [shared_curve, dates]]
}
