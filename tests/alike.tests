// Inputs that are very alike get the right slopes, or else a refusal that names both.
import additive { Column, Dataset, Model, Term, fit }

fn in_either_order(terms: [Term]) -> List<Term> {
  if each(false, true) { terms.reversed() } else { copy terms }
}

fn slope(model: Model, input: Str) -> F64 { model.effect(input)?.slope() else 0.0 }

// Returns none if the fit is refused, and then the reason has to name both inputs.
fn fit_unless_refused(rows: Dataset, terms: [Term], inputs: [Str]) -> Model? {
  fit(rows, "y", terms) catch problem {
    expect inputs.all(input => "{problem}".contains(input))
    return none
  }
}

fn calls(start: [F64], length: fn(Int) -> Int) -> Dataset {
  Dataset([
    Column.numbers("start", start),
    Column.numbers("end", List.filled_by(start.size, i => start[i] + F64(length(i)))),
    Column.numbers("y", List.filled_by(start.size, i => F64(2 * length(i)))),
  ])
}

fn year_of_calls(longest: Int) -> Dataset {
  calls(List.filled_by(2000, i => F64(1_700_000_000 + 15_000 * i)), i => 1 + 7 * i % longest)
}

fn start_and_end() -> List<Term> {
  in_either_order([Term.straight("start"), Term.straight("end")])
}

test "calls of up to ten minutes cost 2 a second" {
  model = fit(year_of_calls(600), "y", start_and_end())
  expect slope(model, "start").is_near(-2.0, 0.001) and slope(model, "end").is_near(2.0, 0.001)
  expect model.predict(calls([1_710_000_000.0], _ => 600))[0].value.is_near(1200.0, 1.0)
}

test "shorter calls cost the same, or are refused" {
  rows = year_of_calls(each(60, 10, 2))
  model = fit_unless_refused(rows, start_and_end(), ["start", "end"]) else return
  expect slope(model, "start").is_near(-2.0, 0.01) and slope(model, "end").is_near(2.0, 0.01)
}

test "one of two straight copies in other units is kept, and the other is warned of" {
  c = List.filled_by(200, i => F64(i % 40))
  rows = Dataset([
    Column.numbers("c", c),
    Column.numbers("f", c.map(x => 32.0 + 1.8 * x)),
    Column.numbers("y", c.map(x => 3.0 * x)),
  ])

  model = fit(rows, "y", in_either_order([Term.straight("c"), Term.straight("f")]))
  expect model.effects.filter(effect => not effect.is_retained()) is [absent]
    and model.warnings is [warning]
    and warning.imitator == absent.input
}

fn coded_rows(code: F64) -> Dataset {
  Dataset([
    Column.numbers("x", List.filled_by(1000, i => if i % 50 == 0 { code } else { F64(i % 11) })),
    Column.categories("missing", List.filled_by(1000, i => if i % 50 == 0 { "yes" } else { "no" })),
    Column.numbers("y", List.filled_by(1000, i => if i % 50 == 0 { 5.0 } else { F64(i % 11) })),
  ])
}

fn x_and_missing() -> List<Term> {
  in_either_order([Term.straight("x"), Term.categorical("missing")])
}

fn expect_slope_of_1(model: Model, code: F64) {
  expect slope(model, "x").is_near(1.0, 0.001)
  for (x, missing, expected) in [(0.0, "no", 0.0), (10.0, "no", 10.0), (code, "yes", 5.0)] {
    row = Dataset([Column.numbers("x", [x]), Column.categories("missing", [missing])])
    expect model.predict(row)[0].value.is_near(expected, 0.01)
  }
}

test "a code for a missing value, with a category that marks it, leaves the slope as it is" {
  expect_slope_of_1(fit(coded_rows(999_999.0), "y", x_and_missing()), 999_999.0)
}

test "a larger code does too, or is refused" {
  code = each(9_999_999.0, 999_999_999.0, 1e13)
  model = fit_unless_refused(coded_rows(code), x_and_missing(), ["x", "missing"]) else return
  expect_slope_of_1(model, code)
}
