// Helpers that tests of any subject may share. Sample data is in demand.tests, grouped.tests and
// schedule.tests.
import additive { Column, Curve, Dataset, Model, Point, Term }

pub fn xy_rows(xs: [F64], ys: [F64]) -> Dataset {
  Dataset([Column.numbers("x", xs), Column.numbers("y", ys)])
}

// A test that calls this runs twice, with the terms as they're given and then reversed.
pub fn in_either_order(terms: [Term]) -> List<Term> {
  if each(false, true) { terms.reversed() } else { copy terms }
}

pub fn points_of(curve: Curve) -> List<Point> {
  :points(points) = curve else panic("the input is numeric, and isn't split")
  points
}

pub fn printed_warnings(model: Model) -> List<Text> { model.warnings.map(warning => "{warning}") }
