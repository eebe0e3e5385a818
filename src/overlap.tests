import random
import ./samples { row_count, values_by_row, with_local_features }
import ./spline { Basis }

test "an overlap projects a curve just as a pass over the rows does" (seed: u32) {
  var rng = random.new(seed)
  all = with_local_features(edit rng)
  expect_projections_match(edit rng, all)
}

test "so does one that keeps its rows, as there are many categories" (seed: u32) {
  var rng = random.new(seed)
  hours = List.filled_by(row_count, _ => 24.0 * rng.float())
  basis = Basis.cyclic(24.0, 16)
  odd_rows = List.filled_by(row_count / 2, i => 2 * i + 1)
  all: List<Features> = [
    :groups(Groups(List.filled_by(row_count, row => "{row % 30}"))),
    :spline(Modes(basis, hours)),
    :local(Local { rows: odd_rows, modes: Modes(basis, odd_rows.map(row => hours[row])) }),
  ]

  for spline in all[1..] {
    expect Overlap.between(all[0], spline) is :groups_by_modes(_)
  }

  expect_projections_match(edit rng, all)
}

fn expect_projections_match(edit rng: random.Rng, all: [Features]) {
  for a in all {
    for b in all {
      curve = List.filled_by(b.count(), _ => rng.normal())
      expected = a.project(values_by_row(b, curve))
      for overlap in [Overlap.between(a, b), Overlap.between(b, a).transposed()] {
        var total = List.filled(a.count(), 1.0)
        overlap.add_projection(edit total, -2.0, curve)
        for i, value in total { expect value.is_near(1.0 - 2.0 * expected[i], 1e-7) }
      }
    }
  }
}
