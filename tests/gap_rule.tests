// Compares each support with the rule for wide gaps, worked out exactly in whole numbers. The
// package gets those numbers as floats in other units, so only it meets any rounding.
import additive { Shape, Term, fit }
import random
import ./helpers { points_of, xy_rows }

// The distinct fitted values in order, and the period if it's a cycle.
data Layout { ticks: List<Int>, period: Int? }

// Runs of evenly spaced values, which often make a stretch exactly as long as one of its limits.
// They're even, so that there's a number to ask about inside every stretch.
fn drawn_layout(edit rng: random.Rng) -> Layout {
  size = 20 * (1 + rng.below(4))
  var ticks = List<Int>()
  for _ in 0..1 + rng.below(5) {
    (start, step) = (2 * rng.below(size), 2 + 2 * rng.below(4))
    for i in 0..2 + rng.below(8) { ticks.push((start + i * step) % size) }
  }

  is_cyclic = rng.chance(0.5)
  if not is_cyclic { ticks.extend([0, size]) }
  ticks.sort()
  ticks.dedup()
  Layout { ticks, period: if is_cyclic { size } else { none } }
}

fn is_in_wide_gap(layout: Layout, tick: Int) -> Bool {
  (first, last) = (layout.ticks[0], layout.ticks[layout.ticks.size - 1])
  (ends, at) = match layout.period {
    some(period) => (layout.ticks + [first + period], first + (tick - first).floor_mod(period))
    none => (layout.ticks, tick)
  }

  stretches = List.filled_by(ends.size - 1, i => ends[i + 1] - ends[i])
  in_order = stretches.sorted()
  twice_median = in_order[(in_order.size - 1) / 2] + in_order[in_order.size / 2]
  any i, stretch in stretches {
    ends[i] < at < ends[i + 1]
      and 10 * stretch > (layout.period else (last - first))
      and 4 * stretch > 3 * twice_median
  }
}

fn expected_support(layout: Layout, shape: Shape, tick: Int) -> Text {
  is_beyond = layout.ticks.all(t => t < tick) or layout.ticks.all(t => t > tick)
  if layout.period is none and is_beyond { return "extrapolated" }
  if shape == :curved and is_in_wide_gap(layout, tick) { "in_gap" } else { "observed" }
}

test "each support follows the rule for wide gaps, whatever the units" (seed: u32) {
  var rng = random.new(seed)
  for _ in 0..20 { expect_rule(drawn_layout(edit rng), edit rng) }
}

fn expect_rule(layout: Layout, edit rng: random.Rng) {
  unit = [1.0, 0.1, 1.0 / 24.0, 3e-200, 7e200][rng.below(5)]
  origin = if layout.period is none { rng.between(-1000, 1000) } else { 0 }
  levels = layout.ticks.map(_ => rng.normal())

  // Each value has several rows, which differ by rounding, and in a cycle by whole turns.
  var xs = List<F64>(), ys = List<F64>()
  for repeat in 0..8 {
    for i, tick in layout.ticks {
      turns = (layout.period else 0) * rng.between(-100, 100)
      xs.push((F64(origin + tick + turns) + 1e-11 * F64(repeat) * rng.normal()) * unit)
      ys.push(levels[i])
    }
  }

  term = match layout.period {
    some(period) => Term.cyclic("x", F64(period) * unit, 8)
    none => if rng.chance(0.8) { Term.smooth("x", 8) } else { Term.straight("x") }
  }

  model = fit(xy_rows(xs, ys), "y", [term])
  effect = model.effects[0]
  points = points_of(effect.curve())
  if not effect.is_retained() {
    expect points.all(point => point.support == :observed)
    return
  }

  plotted = points.map(point => point.x)
  for row, prediction in model.predict(xy_rows(plotted, plotted)) {
    part = prediction.contributions[0]
    expect points[row].amount == part.amount and points[row].support == part.support
  }

  expect model.predict(xy_rows(xs, ys))
    .all(prediction => prediction.contributions[0].support == :observed)

  ticks = List.filled_by(240, i => i - 80)
  asked = ticks.map(tick => F64(origin + tick) * unit)
  for row, prediction in model.predict(xy_rows(asked, asked)) {
    expect "{prediction.contributions[0].support}"
      == expected_support(layout, effect.shape, ticks[row])
  }
}
