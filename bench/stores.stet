// Times a year of hourly rows for each store, with the hour by store and a shared temperature
// curve. The arguments are the number of stores, and how much their days differ, as a percentage.
import additive { Column, Dataset, Term }
import math { tau }
import random

const hours = 365 * 24

fn main() -> u8 {
  [some(stores), some(percent)] = Env.args().map(arg => Size.of(try arg.to_int())) else {
    Log.line("usage: stores STORES PERCENT")
    return 2
  }

  var rng = random.new(1)
  rows = stores * hours
  shifts = List.filled_by(stores, _ => F64(percent) / 100.0 * rng.normal())
  hour = List.filled_by(rows, row => F64(row % 24))
  temperature = List.filled_by(rows, row => {
    season = -10.0 * (tau * F64(row % hours) / F64(hours)).cos()
    12.0 + season - 4.0 * (tau * hour[row] / 24.0).cos() + 3.0 * rng.normal()
  })

  demand = List.filled_by(rows, row => {
    store = row / hours
    angle = tau * hour[row] / 24.0 + shifts[store]
    routine = 30.0 * angle.sin() + 15.0 * (2.0 * angle).cos()
    F64(100 + store) + routine + (temperature[row] - 18.0).powi(2) / 10.0 + 5.0 * rng.normal()
  })

  dataset = Dataset([
    Column.categories("store", List.filled_by(rows, row => "{row / hours}")),
    Column.numbers("hour", hour),
    Column.numbers("temperature", temperature),
    Column.numbers("demand", demand),
  ])

  started = Clock.monotonic()
  model = additive.fit(dataset, "demand", [
    Term.cyclic("hour", 24.0).by("store"),
    Term.smooth("temperature"),
    Term.categorical("store"),
  ])

  fitted = Clock.monotonic()
  shapes = model.effects.map(effect => "{effect.input} is {effect.shape}")
  Console.print("fitted in {(fitted - started).ms()} ms: {shapes.join(", ")}")
  Console.print("predicted {model.predict(dataset).size} rows in {Clock.monotonic() - fitted}")
  0
}
