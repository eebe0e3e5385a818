// Times a trend and a yearly season, each with many segments. The arguments are the numbers of
// rows, of rows in a day, of segments and of draws. With no draws, the noise is a fixed pattern.
import additive { Column, Dataset, Term }
import math { tau }
import random

fn main() -> u8 {
  [some(rows), some(rows_per_day), some(segments), some(draws)] = Env.args()
      .map(arg => Size.of(try arg.to_int())) else {
    Log.line("usage: detail ROWS ROWS_PER_DAY SEGMENTS DRAWS")
    return 2
  }

  var rng = random.new(rows + segments)
  days = List.filled_by(rows, row => F64(row) / F64(rows_per_day))
  terms = [Term.smooth("day", segments), Term.cyclic("season", 365.0, segments)]
  for _ in 0..max(draws, 1) {
    outcome = List.filled_by(rows, row => {
      noise = if draws == 0 { F64(7 * row % 11 - 5) / 2.0 } else { 2.0 * rng.normal() }
      days[row] / 100.0 + 5.0 * (tau * days[row] / 365.0).sin() + noise
    })

    dataset = Dataset([
      Column.numbers("day", copy days),
      Column.numbers("season", copy days),
      Column.numbers("y", outcome),
    ])

    for declared in [copy terms[..], terms.reversed()] {
      started = Clock.monotonic()
      model = additive.fit(dataset, "y", declared)
      Console.print("{(Clock.monotonic() - started).ms()} ms, explains {model.explained}")
    }
  }

  0
}
