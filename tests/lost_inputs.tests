// An input that's absent only because another term took its effect has to be warned of.
import additive { Column, Dataset, Model, Options, Term, fit }
import math { tau }
import random
import ./helpers { in_either_order, printed_warnings }

fn fit_stores(price: fn(Int) -> Int, sales: fn(Int) -> Int) -> Model {
  rows = Dataset([
    Column.categories("store", List.filled_by(2000, i => "{i % 20}")),
    Column.numbers("price", List.filled_by(2000, i => F64(price(i)))),
    Column.numbers("y", List.filled_by(2000, i => F64(sales(i % 20)))),
  ])

  fit(rows, "y", in_either_order([Term.categorical("store"), Term.smooth("price")]))
}

test "a price that each store keeps to is warned of" {
  model = fit_stores(i => 5 + i % 20 % 5, s => 200 - 10 * (5 + s % 5) + 10 * (s / 5))
  expect printed_warnings(model) == ["store can imitate 100% of the effect of price"]
}

test "a price that has no effect alone isn't warned of" {
  model = fit_stores(i => 5 + i / 20 % 5, s => 10 * s)
  expect model.effect("price")?.shape == :absent and model.warnings.is_empty()
}

test "a temperature that follows the season is warned of" {
  var rng = random.new(each(0..3))
  day = List.filled_by(730, i => F64(i))
  temp = day.map(d => 12.0 - 10.0 * (tau * d / 365.0).cos())
  y = List.filled_by(730, i => {
    3.0 * temp[i] + 20.0 * (2.0 * tau * day[i] / 365.0).sin() + 3.0 * rng.normal()
  })

  rows = Dataset([Column.numbers("day", day), Column.numbers("temp", temp), Column.numbers("y", y)])
  model = fit(rows, "y", in_either_order([Term.cyclic("day", 365.0), Term.smooth("temp")]))
  expect model.warnings is [warning]
    and warning.imitator == "day"
    and warning.input == "temp"
    and warning.share > 0.99
}

// Each input is a coarser or a folded view of one cause, so some can imitate others but not the
// other way round. A few are blurred, and some are unrelated.
fn views_of_one_cause(seed: u32) -> (List<Column>, List<Term>) {
  var rng = random.new(seed)
  cause = List.filled_by(150, _ => F64(rng.below(12)))
  var y = cause.map(_ => rng.normal() / 4.0)
  var columns = List<Column>(), terms = List<Term>()
  for i in 0..2 + rng.below(3) {
    (name, view, size) = ("x{i}", rng.below(6), F64(rng.below(3)))
    xs = cause.map(c => {
      [c, c % 4.0, (c / 3.0).floor(), (c / 2.0).cos(), c + rng.normal(), rng.normal()][view]
    })

    for row, x in xs { y[row] += size * x }
    kind = rng.below(4)
    categories = Column.categories(name, xs.map(x => "{x.floor()}"))
    columns.push(if kind == 0 { categories } else { Column.numbers(name, xs) })
    terms.push(match kind {
      0 => Term.categorical(name)
      1 => Term.straight(name)
      2 => Term.cyclic(name, 12.0, 6)
      else => Term.smooth(name, 6)
    })
  }

  (columns + [Column.numbers("y", y)], terms)
}

test "an absent input is warned of just where a kept term can imitate its effect alone" (
  seed: u32,
) {
  (columns, terms) = views_of_one_cause(seed)
  options = Options { strictness: each(1.0, 5.0) }
  model = fit(Dataset(columns), "y", terms, options)
  for i, lost in terms {
    if model.effects[i].is_retained() { continue }
    alone = fit(Dataset(columns), "y", [lost], options)
    effect = alone.predict(Dataset(columns)).map(prediction => prediction.value - alone.baseline)
    rows = Dataset(columns + [Column.numbers("effect", effect)])
    for j, other in terms {
      share = fit(rows, "effect", [other]).explained
      is_named = model.warnings.any(its => its.input == other.input and its.imitator == lost.input)
      found = model.warnings.filter(its => its.input == lost.input and its.imitator == other.input)
      if model.effects[j].is_retained() and share >= 0.8 and not is_named {
        expect found is [warning] and warning.share.is_near(share, 1e-8)
      } else {
        expect found.is_empty()
      }
    }
  }
}

test "an input that would be split as the only term is warned of too" {
  g = List.filled_by(400, i => i % 2)
  x = List.filled_by(400, i => F64(i / 2 % 5))
  rows = Dataset([
    Column.categories("g", g.map(group => "{group}")),
    Column.numbers("x", x),
    Column.categories("store", List.filled_by(400, i => "{i % 20}")),
    Column.numbers(
      "y",
      List.filled_by(400, i => F64(2 * g[i] - 1) * (x[i] - 2.0) + F64(i % 20 / 10 * 3)),
    ),
  ])

  terms = [Term.straight("x").by("g"), Term.categorical("g")]
  expect fit(rows, "y", terms).effects[0].is_split()
  model = fit(rows, "y", terms + [Term.categorical("store")])
  expect model.effects[0].shape == :absent
  expect printed_warnings(model) == ["store can imitate 100% of the effect of x"]
}
