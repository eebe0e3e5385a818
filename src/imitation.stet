// Finds the curves that another term could have drawn instead, which is known as concurvity.
import math
import ./backfit { ByTerm }
import ./selection { Search }
import ./term { Term }

// A curve of the imitator can reproduce this share of the variance of the input's fitted effect, so
// the data can hardly say which of them is responsible. The imitator may itself be absent, perhaps
// for just that reason.
pub data Imitation { input: Text, imitator: Text, share: F64 }

pub Imitation is Shown {
  fn text(self) -> Text {
    "{@imitator} can imitate {(100.0 * @share).to_fixed(0)}% of the effect of {@input}"
  }
}

// Returns every pair whose share reaches the threshold, with the closest first.
pub fn imitations(
  search: Search,
  terms: [Term],
  curves: ByTerm,
  threshold: F64,
) -> List<Imitation> {
  var found = List<Imitation>()
  for term, curve in curves {
    if curve.is_empty() { continue }
    for other, imitator in terms {
      if other == term { continue }
      share = imitated_share(search, other, term, curve)
      if share >= threshold {
        found.push(Imitation { input: terms[term].input, imitator: imitator.input, share })
      }
    }
  }

  found.sorted_by(imitation => -imitation.share)
}

// The imitator has to earn its flexibility by the usual score. Otherwise, with few rows, any
// flexible term could imitate anything.
fn imitated_share(search: Search, imitator: Int, term: Int, curve: [F64]) -> F64 {
  projection = search.backfitter.project(imitator, term, curve)
  total = math.dot(curve, curve)
  var best_share = 0.0, best_score = F64.infinity()
  for setting in search.settings[imitator] {
    if not search.scorer.has_room_for(setting.freedom) { continue }
    share = setting.gain(projection) / total
    score = search.scorer.score(share, setting.freedom, setting.shape.steps)
    if score < best_score { (best_share, best_score) = (share, score) }
  }

  best_share
}
