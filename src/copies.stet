// The whole rule on copies. Two components that are made from the same numbers may take any shapes
// but those that clash in the table below. No fit that the search keeps has a clash, and a shape
// that would make one gets no score.
part of selection

// Two components may be copies of several kinds at once.
type CopyKind =
  // Their splines put each row in the same place among the same knots, even if in other units.
  | exact
  // They're exact, and are terms that may be split by the same column.
  | by_one_column
  // Their lines differ only by rounding, but that's coarse enough for a fit to use.
  | coarse

table is_clash(kind: CopyKind, ours: Shape, theirs: Shape) -> Bool {
  _              | :absent              | _                    => false
  _              | _                    | :absent              => false
  // Two curves would only share the work of one, and so be smoothed less than any curve may be. On
  // data with hardly any noise, that would score well.
  :exact         | :curved              | :curved              => true
  // They could share a split's work too, with one drawing what the categories have in common.
  :by_one_column | :split               | _                    => true
  :by_one_column | _                    | :split               => true
  // Two lines would grow huge and opposite, to draw the rounding between them. A curve has a line.
  :coarse        | :straight or :curved | :straight or :curved => true
  _              | _                    | _                    => false
}

// So only the component that changes needs checking.
claim every kind: CopyKind {
  every a: Shape {
    every b: Shape { is_clash(kind, a, b) == is_clash(kind, b, a) }
  }
}

// Whether this shape would clash with the one that some copy of the component has in the trial.
fn Search.is_ruled_out(self, trial: Trial, component: Int, shape: Shape) -> Bool {
  @copies[component].any(its => is_clash(its.kind, shape, @shape_of(trial, its.other)))
}

pub data CopyOf { other: Int, kind: CopyKind }

// Returns a list for each component.
fn find_copies(backfitter: Backfitter, splits: Map<Int, Split>) -> List<List<CopyOf>> {
  var copies = List.filled(backfitter.features.value.size, List<CopyOf>())
  for a in 0..copies.size {
    for b in 0..a {
      for kind in copy_kinds(backfitter, splits, a, b) {
        copies[a].push(CopyOf { other: b, kind })
        copies[b].push(CopyOf { other: a, kind })
      }
    }
  }

  copies
}

fn copy_kinds(backfitter: Backfitter, splits: Map<Int, Split>, a: Int, b: Int) -> List<CopyKind> {
  features = backfitter.features.value
  var kinds = List<CopyKind>()
  if features[a].is_copy_of(features[b]) {
    kinds.push(:exact)
    if splits.get(a) is some(split) and splits.get(b)?.column == split.column {
      kinds.push(:by_one_column)
    }
  }

  if are_coarse_copies(backfitter, a, b) { kinds.push(:coarse) }
  kinds
}

// An input that lies far from 0, beside its spread, has few digits to vary in. Rounding that's
// finer than an overlap can show is of no use to a fit.
fn are_coarse_copies(backfitter: Backfitter, a: Int, b: Int) -> Bool {
  features = backfitter.features.value
  (:spline(ours), :spline(theirs)) = (features[a], features[b]) else return false
  if ours.line.is_empty() or theirs.line.is_empty() { return false }
  blur = (features[a].rounding_error() + features[b].rounding_error()).powi(2)
  blur >= overlap_error and 2.0 * (1.0 - backfitter.line_correlation(a, b).abs()) <= blur
}
