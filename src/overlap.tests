import random
import ./samples { values_by_row, with_local_features }

test "an overlap projects a curve just as a pass over the rows does" (seed: u32) {
  var rng = random.new(seed)
  all = with_local_features(edit rng)
  for a in all {
    for b in all {
      curve = List.filled_by(b.count(), _ => rng.normal())
      expected = a.project(values_by_row(b, curve))
      for overlap in [Overlap.between(a, b), Overlap.between(b, a).transposed()] {
        var total = List.filled(a.count(), 1.0)
        overlap.add_projection(edit total, -2.0, curve)
        for i, value in total { expect value.is_near(1.0 - 2.0 * expected[i], 1e-7) }
      }
    }
  }
}
