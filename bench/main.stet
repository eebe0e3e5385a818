// Times a fit and its predictions. The arguments are the numbers of rows, smooth terms and stores.
import additive { Column, Dataset, Shape, Term }
import random

fn main() -> u8 {
  [some(rows), some(inputs), some(stores)] = Env.args().map(arg => positive(arg.to_int())) else {
    Log.line("usage: bench ROWS INPUTS STORES")
    return 2
  }

  // The inputs are correlated, and their effects are curved, straight and absent in turn.
  var rng = random.new(1)
  common = List.filled_by(rows, _ => rng.normal())
  store = List.filled_by(rows, _ => rng.below(stores))
  var outcome = store.map(number => F64(number % 5) + rng.normal())
  var columns: List<Column> = [Column.categories("store", store.map(number => "{number}"))]
  var terms: List<Term> = [Term.categorical("store")]
  for input in 0..inputs {
    xs = common.map(x => x + rng.normal())
    for row, x in xs { outcome[row] += [x.sin(), x, 0.0][input % 3] }
    columns.push(Column.numbers("x{input}", xs))
    terms.push(Term.smooth("x{input}"))
  }

  columns.push(Column.numbers("y", outcome))
  dataset = Dataset(columns)
  started = Clock.monotonic()
  model = additive.fit(dataset, "y", terms)
  fitted = Clock.monotonic()
  counts = Shape.all.map(shape => "{model.effects.count(effect => effect.shape == shape)} {shape}")
  Console.print("fitted in {fitted - started}: {counts.join(", ")}")
  Console.print("predicted {model.predict(dataset).size} rows in {Clock.monotonic() - fitted}")
  0
}

fn positive(number: Int?) -> Int? {
  if number is some(n) and n > 0 { n } else { none }
}
