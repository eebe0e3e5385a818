// Times terms that are by store, for 50 stores, beside a categorical term for any products. `hour`
// has a daily cycle by store, and `smooth` has several smooth inputs by store.
import additive { Column, Dataset, Term }
import math { tau }
import random

const stores = 50

data Sample { columns: List<Column>, terms: List<Term>, outcome: List<F64> }

fn main() -> u8 {
  var rng = random.new(1)
  args = Env.args()
  sizes = args.map(arg => Size.of(try arg.to_int()))
  (sample, products) = match sizes {
    [_, some(rows), some(products)] if args[0] == "hour" =>
      (hour_by_store(edit rng, rows), products)
    [_, some(rows), some(products), some(inputs)] if args[0] == "smooth" =>
      (inputs_by_store(edit rng, rows, inputs), products)
    else => {
      Log.line("usage: splits hour ROWS PRODUCTS, or splits smooth ROWS PRODUCTS INPUTS")
      return 2
    }
  }

  time_both_orders(with_products(edit rng, sample, products))
  0
}

fn hour_by_store(edit rng: random.Rng, rows: Size) -> Sample {
  store = List.filled_by(rows, _ => rng.below(stores))
  var outcome = noisy_levels(edit rng, store)
  hour = store.map(_ => F64(rng.below(24)))
  for row, h in hour {
    outcome[row] += 30.0 * (tau * h / 24.0 + F64(store[row]) / 25.0).sin()
  }

  Sample {
    columns: [Column.numbers("hour", hour), store_column(store)],
    terms: [Term.cyclic("hour", 24.0).by("store"), Term.categorical("store")],
    outcome,
  }
}

fn inputs_by_store(edit rng: random.Rng, rows: Size, inputs: Size) -> Sample {
  store = List.filled_by(rows, row => row % stores)
  var outcome = noisy_levels(edit rng, store)
  var columns = List<Column>(), terms = List<Term>()
  for input in 0..inputs {
    xs = store.map(_ => rng.float())
    for row, x in xs {
      outcome[row] += 10.0 * (6.0 * x + F64(store[row]) / 25.0).sin()
    }

    columns.push(Column.numbers("x{input}", xs))
    terms.push(Term.smooth("x{input}").by("store"))
  }

  columns.push(store_column(store))
  terms.push(Term.categorical("store"))
  Sample { columns, terms, outcome }
}

fn noisy_levels(edit rng: random.Rng, store: [Int]) -> List<F64> {
  store.map(s => F64(s) + 5.0 * rng.normal())
}

fn store_column(store: [Int]) -> Column { Column.categories("store", store.map(s => "{s}")) }

fn with_products(edit rng: random.Rng, take sample: Sample, products: Size) -> Sample {
  if products == 0 { return sample }
  product = sample.outcome.map(_ => rng.below(products))
  for row, p in product { sample.outcome[row] += 10.0 * F64(p).sin() }
  sample.columns.push(Column.categories("product", product.map(p => "{p}")))
  sample.terms.push(Term.categorical("product"))
  sample
}

fn time_both_orders(sample: Sample) {
  dataset = Dataset(sample.columns + [Column.numbers("y", sample.outcome)])
  for declared in [sample.terms, sample.terms.reversed()] {
    started = Clock.monotonic()
    model = additive.fit(dataset, "y", declared)
    time = (Clock.monotonic() - started).ms()
    splits = model.effects.count(effect => effect.is_split())
    Console.print("{time} ms, {splits} split, explains {model.explained}, scores {model.score}")
  }
}
