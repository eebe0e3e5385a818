import random
import ./span { Span }

type Layout = even | long_tail | outlier | clusters | three_values | rare_one

fn sample(layout: Layout, seed: u32) -> List<F64> {
  var rng = random.new(seed)
  List.filled_by(60, row => match layout {
    :even => 24.0 * rng.float()
    :long_tail => (3.0 * rng.normal()).exp()
    :outlier => if row == 0 { -1e9 } else { rng.float() }
    :clusters => F64(row % 4) + 1e-9 * rng.float()
    :three_values => F64(row % 3)
    :rare_one => if row == 0 { 1.0 } else { 0.0 }
  })
}

fn open_modes(values: [F64]) -> Modes {
  Modes(Basis.at_quantiles(values, Span.around(values) else panic("the span fits"), 8), values)
}

test "modes are centered and orthonormal" (layout: Layout, is_cyclic: Bool, seed: u32) {
  expect_orthonormal(layout, is_cyclic, seed)
}

test "a barely visible mode holds no trace of the line" { expect_orthonormal(:long_tail, false, 8) }

fn expect_orthonormal(layout: Layout, is_cyclic: Bool, seed: u32) {
  values = sample(layout, seed)
  modes = if is_cyclic { Modes(Basis.cyclic(24.0, 8), values) } else { open_modes(values) }
  expect modes.points.height > 0
  for i in 0..modes.points.height {
    column = modes.blends.map(blend => blend.of(modes.points.row(i)))
    expect math.sum(column).is_near(0.0, 1e-7)
    for j, product in modes.project(column) {
      expect product.is_near(if i == j { 1.0 } else { 0.0 }, 1e-7)
    }
  }
}

test "a mode's roughness measures its bends, and only the first has none" {
  modes = open_modes(sample(:even, 1))
  for i, roughness in modes.roughness {
    bends = modes.basis.bends().map(bend => bend.of(modes.points.row(i)))
    expect roughness.is_near(math.dot(bends, bends) * 60.0 / 11.0, 1e-8)
    expect (roughness == 0.0) == (i == 0)
  }
}

test "an input with few values has one mode fewer than it has values" {
  count = each(1..6)
  expect open_modes(List.filled_by(30, row => F64(row % count))).points.height == count - 1
}

test "the line's values have length 1, and are those that its control points draw" {
  values =
    List.filled_by(20_000, row => if row < 2 { 1e7 * (F64(row) - 0.7) } else { F64(row).sin() })
  modes =
    Modes(Basis.at_quantiles(values, Span.around(values) else panic("the span fits"), 1), values)
  expect pairwise_dot(modes.line, modes.line).is_near(1.0, 1e-15)
  for row, blend in modes.blends {
    expect blend.of(modes.points.row(0)).is_near(modes.line[row], 1e-15)
  }
}
