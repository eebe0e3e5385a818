// Fits eight weeks of made-up hourly demand, draws each curve, and explains a prediction.
import additive { Column, Dataset, Effect, Model, Term }
import math { tau }
import random

const weekdays: List<Text> = ["Mon", "Tue", "Wed", "Thu", "Fri", "Sat", "Sun"]
const hours = 8 * 7 * 24

// Wind has no effect, and feels_like only follows the temperature.
fn history() -> Dataset {
  var rng = random.new(1)
  temperature = List.filled_by(hours, _ => 35.0 * rng.float())
  hour = List.filled_by(hours, row => F64(row % 24))
  day = List.filled_by(hours, row => row / 24 % 7)
  price = List.filled_by(hours, _ => 8.0 + 4.0 * rng.float())
  demand = List.filled_by(hours, row => {
    heating_or_cooling = (temperature[row] - 18.0).powi(2) / 15.0
    angle = tau * hour[row] / 24.0
    routine = -8.0 * angle.cos() - 5.0 * (2.0 * angle - 0.5).cos()
    weekend = if day[row] >= 5 { -9.0 } else { 0.0 }
    130.0 + heating_or_cooling + routine + weekend - 3.0 * price[row] + 2.0 * rng.normal()
  })

  Dataset([
    Column.numbers("demand", demand),
    Column.numbers("temperature", temperature),
    Column.numbers("feels_like", temperature.map(degrees => degrees + rng.normal())),
    Column.numbers("hour", hour),
    Column.categories("weekday", day.map(i => weekdays[i])),
    Column.numbers("price", price),
    Column.numbers("wind", List.filled_by(hours, _ => 20.0 * rng.float())),
  ])
}

fn main() {
  model = additive.fit(history(), "demand", [
    Term.smooth("temperature"),
    Term.smooth("feels_like"),
    Term.cyclic("hour", 24.0),
    Term.categorical("weekday"),
    Term.smooth("price"),
    Term.smooth("wind"),
  ])

  Console.print("The model explains {(100.0 * model.explained).to_fixed(1)}% of the variance.")
  for warning in model.warnings { Console.print("Warning: {warning}.") }
  for effect in model.effects { draw(effect) }
  explain_holiday(model)
}

fn draw(effect: Effect) {
  Console.print("\n{effect.input} is {effect.shape}")
  if not effect.is_retained() { return }
  match effect.curve(steps: 1) {
    :points(points) => for point in points { draw_bar(point.x.to_fixed(1), point.amount) }
    :levels(levels) => for level in levels { draw_bar(level.category, level.amount) }
    :split(curves) => for curve in curves {
      Console.print("in {curve.category}")
      for point in curve.points { draw_bar(point.x.to_fixed(1), point.amount) }
    }
  }
}

fn draw_bar(label: Str, amount: F64) {
  bar = "#".repeat(amount.abs().round().to_int_clamped(0, 16))
  (left, right) = if amount < 0.0 { (bar[..], "") } else { ("", bar[..]) }
  Console.print(
    "{label.pad_start(6)}{amount.to_fixed(1).pad_start(7)} {left.pad_start(16)}|{right}"
  )
}

fn explain_holiday(model: Model) {
  holiday = Dataset([
    Column.numbers("temperature", [38.0]),
    Column.numbers("hour", [18.5]),
    Column.categories("weekday", ["Holiday"]),
    Column.numbers("price", [9.0]),
  ])

  // `predict` would refuse this row, since the model has never seen a holiday.
  prediction = model.predict_allowing_unseen(holiday)[0]
  Console.print("\nOn a hot holiday evening, demand is {prediction.value.to_fixed(1)}")
  Console.print("{model.baseline.to_fixed(1).pad_start(7)} baseline")
  for part in prediction.contributions {
    Console.print("{part.amount.to_fixed(1).pad_start(7)} {part.input}, {part.support}")
  }
}
