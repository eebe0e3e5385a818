// Made-up demand whose true effects are known.
import additive { Column, Dataset, Model, Term }
import math { tau }
import random
import ./helpers { xy_rows }

pub const days: List<Text> = ["Mon", "Tue", "Wed", "Thu", "Fri", "Sat", "Sun"]

pub fn history(seed: Int, rows: Int = 400) -> Dataset {
  var rng = random.new(seed)
  temperature = List.filled_by(rows, _ => 40.0 * rng.float())
  hour = List.filled_by(rows, _ => 24.0 * rng.float())
  day = List.filled_by(rows, row => row % 7)
  price = List.filled_by(rows, _ => 10.0 + rng.normal())
  demand = List.filled_by(rows, row => {
    weekend = if day[row] >= 5 { -8.0 } else { 0.0 }
    daily = 10.0 * (tau * hour[row] / 24.0).sin()
    comfort = (temperature[row] - 18.0).powi(2) / 20.0
    100.0 + comfort + daily + weekend - 3.0 * price[row] + rng.normal()
  })

  Dataset([
    Column.numbers("demand", demand),
    Column.numbers("temperature", temperature),
    Column.numbers("hour", hour),
    Column.categories("day", day.map(i => days[i])),
    Column.numbers("price", price),
    Column.numbers("wind", List.filled_by(rows, _ => rng.float())),
    Column.categories("clerk", List.filled_by(rows, _ => "clerk {rng.below(4)}")),
    Column.numbers("moon", List.filled_by(rows, _ => 29.5 * rng.float())),
  ])
}

// The last three have no effect.
pub fn terms() -> List<Term> {
  [
    Term.smooth("temperature"),
    Term.cyclic("hour", 24.0),
    Term.categorical("day"),
    Term.smooth("price"),
    Term.smooth("wind", segments: 6),
    Term.categorical("clerk"),
    Term.cyclic("moon", 29.5, segments: 6),
  ]
}

pub fn demand_model(seed: Int) -> Model { additive.fit(history(seed), "demand", terms()) }

// 100 days of a shop that's open from 9:00 to 17:00.
pub fn shop_hours() -> List<F64> { List.filled_by(900, row => F64(9 + row % 9)) }

pub fn shop_sales() -> List<F64> {
  [12.0, 30.0, 42.0, 60.0, 55.0, 38.0, 35.0, 48.0, 20.0].repeat(100)
}

pub fn shop_model() -> Model {
  additive.fit(xy_rows(shop_hours(), shop_sales()), "y", [Term.cyclic("x", 24.0)])
}
