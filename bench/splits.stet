// Times terms that are by store, for 50 stores. The arguments are the numbers of rows, of products
// and of smooth inputs. With no smooth inputs, the term that's by store is the hour.
import additive { Column, Dataset, Term }
import math { tau }
import random

const stores = 50

fn main() -> u8 {
  [some(rows), some(products), some(inputs)] = Env.args()
      .map(arg => Size.of(try arg.to_int())) else {
    Log.line("usage: splits ROWS PRODUCTS INPUTS")
    return 2
  }

  var rng = random.new(1)
  store = List.filled_by(rows, row => if inputs == 0 { rng.below(stores) } else { row % stores })
  var outcome = store.map(s => F64(s) + 5.0 * rng.normal())
  var columns = List<Column>(), terms = List<Term>()
  if inputs == 0 {
    hour = store.map(_ => F64(rng.below(24)))
    for row, h in hour {
      outcome[row] += 30.0 * (tau * h / 24.0 + F64(store[row]) / 25.0).sin()
    }

    columns.push(Column.numbers("hour", hour))
    terms.push(Term.cyclic("hour", 24.0).by("store"))
  }

  for input in 0..inputs {
    xs = store.map(_ => rng.float())
    for row, x in xs {
      outcome[row] += 10.0 * (6.0 * x + F64(store[row]) / 25.0).sin()
    }

    columns.push(Column.numbers("x{input}", xs))
    terms.push(Term.smooth("x{input}").by("store"))
  }

  columns.push(Column.categories("store", store.map(s => "{s}")))
  terms.push(Term.categorical("store"))
  if products > 0 {
    product = store.map(_ => rng.below(products))
    for row, p in product { outcome[row] += 10.0 * F64(p).sin() }
    columns.push(Column.categories("product", product.map(p => "{p}")))
    terms.push(Term.categorical("product"))
  }

  dataset = Dataset(columns + [Column.numbers("y", outcome)])
  for declared in [terms, terms.reversed()] {
    started = Clock.monotonic()
    model = additive.fit(dataset, "y", declared)
    time = (Clock.monotonic() - started).ms()
    splits = model.effects.count(effect => effect.is_split())
    Console.print("{time} ms, {splits} split, explains {model.explained}, scores {model.score}")
  }

  0
}
