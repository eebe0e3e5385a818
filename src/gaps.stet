// The wide gaps between a curve's rows, where nothing holds it to the data. Lengths here are shares
// of the fitted range, or of a cycle's period.
import sorted
import ./span { Span }
import ./spline { Basis }

// A stretch between neighboring values is wide if it's longer than this share, and than this many
// median stretches.
const narrow_share = 0.1
const narrow_medians = 1.5

// A difference that's smaller than this may be only rounding, so it decides nothing.
const position_rounding = 1e-9

// A stretch that's longer than two of this many equal cells has to leave one of them empty.
const cells = 20

// Each span is of positions in the basis, and runs from one fitted value to the next.
pub type Gaps { spans: List<Span> }

// The values are those that the curve was fitted to.
pub fn Gaps.new(basis: Basis, values: [F64]) -> Gaps {
  require not values.is_empty()

  claim every value in values { not result.has(basis, value) }

  if fills_every_cell(basis, values) { return Gaps { spans: [] } }

  var positions = values.map(value => basis.position(value))
  positions.sort()
  (first, last) = (positions[0], positions[positions.size - 1])
  var stretches =
    List.filled_by(positions.size - 1, i => Span { low: positions[i], high: positions[i + 1] })
  prove every value in values {
    positions.has(basis.position(value)) or basis.position(value).is_nan()
  }

  prove every stretch in stretches { is_clear(stretch, positions) }
  if basis.is_cyclic { stretches.push(Span { low: last, high: first + 1.0 }) }
  prove every stretch in stretches { is_clear(stretch, positions) }

  var spans = stretches.filter(stretch => is_longer(stretch, narrow_share))
  if spans.is_empty() { return Gaps { spans } }
  limit = narrow_medians * median_length(stretches)
  spans.retain(stretch => is_longer(stretch, limit))

  // A gap round the wrap ends one turn, and also starts the next.
  if basis.is_cyclic and spans.any(span => span.low == last) {
    spans.push(Span { low: last - 1.0, high: first })
  }

  prove every span in spans { is_clear(span, positions) }
  Gaps { spans }
}

// No position lies between the span's ends.
spec fn is_clear(span: Span, positions: [F64]) -> Bool {
  every position in positions { not (span.low < position < span.high) }
}

// Most columns show within their first rows that they have no gaps, which saves sorting them.
fn fills_every_cell(basis: Basis, values: [F64]) -> Bool {
  var is_filled = [false; cells]
  for value in values {
    cell = (F64(cells) * basis.position(value)).to_int_clamped(0, cells - 1)
    if is_filled[cell] { continue }
    is_filled[cell] = true
    if not is_filled.has(false) { return true }
  }

  false
}

fn is_longer(stretch: Span, limit: F64) -> Bool { stretch.width() > limit + position_rounding }

// It leaves out the stretches between rows that have the same value, or nearly.
fn median_length(stretches: [Span]) -> F64 {
  lengths = stretches.map(stretch => stretch.width()).filter(length => length >= position_rounding)
  medians = sorted.quantiles(lengths, [0.5]) else panic("one stretch is long")
  medians[0]
}

// Whether the value is inside a gap, and isn't at either of its ends.
pub fn Gaps.has(self, basis: Basis, value: F64) -> Bool {
  claim if result {
    any span in @spans { span.low < basis.position(value) < span.high }
  }

  if @spans.is_empty() { return false }
  position = basis.position(value)
  @spans.any(
    span => position - span.low >= position_rounding and span.high - position >= position_rounding
  )
}
