// Finds the curves that another term could have drawn instead, which is known as concurvity.
import math
import ./backfit { ByTerm }
import ./score { Scorer }
import ./selection { Search }
import ./term { Term }

// A curve with less than this share of the outcome's variance is rounding, which a fit with hardly
// any penalty may keep. There's nothing in it to imitate.
const least_variance = 1e-20

// A curve of the imitator can reproduce this share of the variance of the input's fitted effect, so
// the data can hardly say which of them is responsible. The imitator may itself be absent, perhaps
// for just that reason.
pub data Imitation { input: Text, imitator: Text, share: F64 }

pub Imitation is Shown {
  fn text(self) -> Text {
    "{@imitator} can imitate {(100.0 * @share).to_fixed(0)}% of the effect of {@input}"
  }
}

// Returns every pair whose share reaches the threshold, with the closest first.
pub fn imitations(
  search: Search,
  terms: [Term],
  curves: ByTerm,
  threshold: F64,
) -> List<Imitation> {
  require curves.size == terms.size

  claim every term in 0..terms.size {
    every other in 0..terms.size {
      has_warning_if_due(result, search, terms, curves, threshold, term, other)
    }
  }

  claim every warning in result { warning.share >= threshold }
  claim every i in 1..result.size { result[i - 1].share >= result[i].share }

  var found = List<Imitation>()
  for term, curve in curves {
    invariant every done in 0..term {
      every other in 0..terms.size {
        has_warning_if_due(found, search, terms, curves, threshold, done, other)
      }
    }

    if curve.is_empty() { continue }
    for other, imitator in terms {
      invariant every done in 0..other {
        has_warning_if_due(found, search, terms, curves, threshold, term, done)
      }

      if other == term { continue }
      share = imitated_share(search, other, term, curve)
      if share >= threshold {
        found.push(Imitation { input: terms[term].input, imitator: imitator.input, share })
      }
    }
  }

  found.sorted_by(imitation => -imitation.share)
}

// The imitator has to earn its flexibility by the usual score. Otherwise, with few rows, any
// flexible term could imitate anything. A stricter score would hide warnings from a careful user.
fn imitated_share(search: Search, imitator: Int, term: Int, curve: [F64]) -> F64 {
  total = math.dot(curve, curve)
  if total < least_variance { return 0.0 }

  scorer = Scorer { ..search.scorer, strictness: min(search.scorer.strictness, 1.0) }
  projection = search.backfitter.project(imitator, term, curve)
  var best_share = 0.0, best_score = F64.infinity()
  for setting in search.settings[imitator] {
    if not scorer.has_room_for(setting.freedom) { continue }
    share = setting.gain(projection) / total
    score = scorer.score(share, setting.freedom, setting.shape.steps)
    if score < best_score { (best_share, best_score) = (share, score) }
  }

  best_share
}

// If the other term, kept or not, can imitate enough of this one's curve, a warning says so.
spec fn has_warning_if_due(
  warnings: [Imitation],
  search: Search,
  terms: [Term],
  curves: ByTerm,
  threshold: F64,
  term: Int,
  other: Int,
) -> Bool {
  require 0 <= term < terms.size, 0 <= other < terms.size, curves.size == terms.size

  if other == term or curves[term].is_empty() { return true }
  if imitated_share(search, other, term, curves[term]) returns share and share >= threshold {
    return warnings.has(Imitation { input: terms[term].input, imitator: terms[other].input, share })
  }

  true
}
