// Features for the tests to share, and their values worked out row by row.
import random
import ./features { Features, Groups, Local }
import ./modes { Modes }
import ./span { Span }
import ./spline { Basis }

pub const row_count = 40

// A smooth, a cyclic and two categorical terms, whose inputs all depend on each other.
pub fn related_features(edit rng: random.Rng) -> List<Features> {
  xs = List.filled_by(row_count, _ => rng.float())
  phases = xs.map(x => x + rng.float() / 2.0)
  span = Span.around(xs) else panic("the span fits")
  [
    :spline(Modes(Basis.at_quantiles(xs, span, 4), xs)),
    :spline(Modes(Basis.cyclic(1.0, 5), phases)),
    :groups(Groups(xs.map(x => "{rng.chance(x)}"))),
    :groups(Groups(xs.map(x => "{(x + 3.0 * rng.float()).floor()}"))),
  ]
}

// Those terms, and a spline in each category of both categorical ones.
pub fn with_local_features(edit rng: random.Rng) -> List<Features> {
  var all = related_features(edit rng)
  for term in 2..4 {
    :groups(groups) = all[term] else panic("it's categorical")
    for _, rows in List.filled_by(row_count, row => row).group_by(row => groups.group_of_row[row]) {
      xs = rows.map(_ => rng.float())
      basis = Basis.at_quantiles(xs, Span.around(xs) else panic("the span fits"), 2)
      all.push(:local(Local { rows, modes: Modes(basis, xs) }))
    }
  }

  all
}

pub fn values_by_row(features: Features, coefficients: [F64]) -> List<F64> {
  if coefficients.is_empty() { return List.filled(row_count, 0.0) }
  match features {
    :spline(modes) => {
      points = modes.combine(coefficients)
      modes.blends.map(blend => blend.of(points))
    }
    :groups(groups) => groups.group_of_row.map(group => groups.scales[group] * coefficients[group])
    :local(local) => {
      own = values_by_row(:spline(local.modes), coefficients)
      List.filled_by(row_count, row => if local.rows.find(row) is some(i) { own[i] } else { 0.0 })
    }
  }
}
