import random
import ./backfit { Backfitter }
import ./samples { related_features, row_count }
import ./setting { absent_choice, settings_for, stiffest_choice }

// The warnings about one term's curve, if the other terms are absent.
fn warnings_about(seed: Int, term: Int, size: F64) -> List<Imitation> {
  var rng = random.new(seed)
  features = related_features(edit rng)
  backfitter = Backfitter(Frozen.of(features), List.filled(row_count, 0.0), 1)
  settings = features.map(its => settings_for(its, true))
  search = Search(backfitter, Scorer { row_count, strictness: 1.0 }, settings, Map())
  var curves = List.filled(features.size, List<F64>())
  curves[term] = List.filled_by(features[term].count(), _ => size * rng.normal())
  terms = List.filled_by(features.size, i => Term.smooth("{i}"))
  categories = List.filled(terms.size, List<Category>())
  choices = curves.map(curve => if curve.is_empty() { absent_choice } else { stiffest_choice })
  best = Trial { choices, curves, explained: 0.0, score: 0.0 }
  imitations(Fit(search, terms, categories, best), 0.1)
}

// With hardly any penalty, rounding can keep a term whose curve is zero.
test "a curve that's zero throughout has no imitator" {
  expect warnings_about(1, 1, 0.0).is_empty()
}

test "a curve's size doesn't change its warnings, until it's only rounding" (seed: u32) {
  term = each(0..4)
  expected = warnings_about(seed, term, 1.0)
  for size in [1e5, 1e-6] {
    warnings = warnings_about(seed, term, size)
    expect warnings.size == expected.size
    for i, warning in warnings { expect warning.share.is_near(expected[i].share, 1e-9) }
  }

  for size in [0.0, 1e-200, 1e-160, 1e-12] { expect warnings_about(seed, term, size).is_empty() }
}
