// Rows that have a number x, a category g and an outcome y.
import additive { Column, Dataset, Model, Prediction, Term, fit }

pub data Row { g: Text, x: F64, y: F64 }

pub fn dataset(rows: [Row]) -> Dataset {
  Dataset([
    Column.categories("g", rows.map(row => row.g)),
    Column.numbers("x", rows.map(row => row.x)),
    Column.numbers("y", rows.map(row => row.y)),
  ])
}

pub fn category(g: Str, xs: [F64], outcome: fn(F64) -> F64) -> List<Row> {
  xs.map(x => Row { g, x, y: outcome(x) })
}

pub fn whole_numbers(low: Int, high: Int) -> List<F64> {
  List.filled_by(high - low + 1, i => F64(low + i))
}

// In both categories, x runs from 0 to 10, ten times over. In a, the outcome is 10 + 2x.
pub fn two_lines(start_of_b: F64, slope_of_b: F64) -> List<Row> {
  xs = whole_numbers(0, 10).repeat(10)
  category("a", xs, x => 10.0 + 2.0 * x) + category("b", xs, x => start_of_b + slope_of_b * x)
}

pub fn fit_by_g(rows: [Row], term: Term = Term.smooth("x")) -> Model {
  fit(dataset(rows), "y", [term.by("g"), Term.categorical("g")])
}

pub fn at(g: Str, x: F64) -> Dataset { dataset([Row { g, x, y: 0.0 }]) }

pub fn predict_at(model: Model, g: Str, x: F64) -> Prediction { model.predict(at(g, x))[0] }

pub fn shapes(model: Model) -> List<Text> {
  model.effects[0].categories().map(part => "{part.category} is {part.shape}")
}
