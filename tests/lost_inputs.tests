// An input that's absent only because another term took its effect has to be warned of.
import additive { Column, Dataset, Model, Term, fit }
import math { tau }
import random

fn printed(model: Model) -> List<Text> { model.warnings.map(warning => "{warning}") }

fn fit_stores(price: fn(Int) -> Int, sales: fn(Int) -> Int) -> Model {
  rows = Dataset([
    Column.categories("store", List.filled_by(2000, i => "{i % 20}")),
    Column.numbers("price", List.filled_by(2000, i => F64(price(i)))),
    Column.numbers("y", List.filled_by(2000, i => F64(sales(i % 20)))),
  ])

  terms = [Term.categorical("store"), Term.smooth("price")]
  fit(rows, "y", if each(false, true) { terms.reversed() } else { terms })
}

test "a price that each store keeps to is warned of" {
  model = fit_stores(i => 5 + i % 20 % 5, s => 200 - 10 * (5 + s % 5) + 10 * (s / 5))
  expect printed(model) == ["store can imitate 100% of the effect of price"]
}

test "a price that has no effect alone isn't warned of" {
  model = fit_stores(i => 5 + i / 20 % 5, s => 10 * s)
  expect model.effect("price")?.shape == :absent and model.warnings.is_empty()
}

test "a temperature that follows the season is warned of" {
  var rng = random.new(each(0..3))
  day = List.filled_by(730, i => F64(i))
  temp = day.map(d => 12.0 - 10.0 * (tau * d / 365.0).cos())
  y = List.filled_by(730, i => {
    3.0 * temp[i] + 20.0 * (2.0 * tau * day[i] / 365.0).sin() + 3.0 * rng.normal()
  })

  rows = Dataset([Column.numbers("day", day), Column.numbers("temp", temp), Column.numbers("y", y)])
  terms = [Term.cyclic("day", 365.0), Term.smooth("temp")]
  model = fit(rows, "y", if each(false, true) { terms.reversed() } else { terms })
  expect model.warnings is [warning]
    and warning.imitator == "day"
    and warning.input == "temp"
    and warning.share > 0.99
}
