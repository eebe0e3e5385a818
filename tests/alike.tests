// Inputs that are very alike get the right slopes, or else a refusal that names both.
import additive { Column, Dataset, Model, Options, Term, fit }
import random
import ./helpers { in_either_order }

fn slope(model: Model, input: Str) -> F64 { model.effect(input)?.slope() else 0.0 }

// Returns none if the fit is refused, and then the reason has to name both inputs.
fn fit_unless_refused(rows: Dataset, terms: [Term], inputs: [Str]) -> Model? {
  fit(rows, "y", terms) catch problem {
    expect inputs.all(input => "{problem}".contains(input))
    return none
  }
}

fn calls(start: [F64], length: fn(Int) -> Int) -> Dataset {
  Dataset([
    Column.numbers("start", start),
    Column.numbers("end", List.filled_by(start.size, i => start[i] + F64(length(i)))),
    Column.numbers("y", List.filled_by(start.size, i => F64(2 * length(i)))),
  ])
}

fn year_of_calls(longest: Int) -> Dataset {
  calls(List.filled_by(2000, i => F64(1_700_000_000 + 15_000 * i)), i => 1 + 7 * i % longest)
}

fn start_and_end() -> List<Term> {
  in_either_order([Term.straight("start"), Term.straight("end")])
}

test "calls of up to ten minutes cost 2 a second" {
  model = fit(year_of_calls(600), "y", start_and_end())
  expect slope(model, "start").is_near(-2.0, 0.001) and slope(model, "end").is_near(2.0, 0.001)
  expect model.predict(calls([1_710_000_000.0], _ => 600))[0].value.is_near(1200.0, 1.0)
}

test "calls of up to 200 seconds are checked for being too alike, and pass" {
  model = fit(year_of_calls(200), "y", start_and_end())
  expect slope(model, "start").is_near(-2.0, 0.001) and slope(model, "end").is_near(2.0, 0.001)
}

test "shorter calls cost the same, or are refused" {
  rows = year_of_calls(each(60, 10, 2))
  model = fit_unless_refused(rows, start_and_end(), ["start", "end"]) else return
  expect slope(model, "start").is_near(-2.0, 0.01) and slope(model, "end").is_near(2.0, 0.01)
}

test "one of two straight copies in other units is kept, and the other is warned of" {
  c = List.filled_by(200, i => F64(i % 40))
  rows = Dataset([
    Column.numbers("c", c),
    Column.numbers("f", c.map(x => 32.0 + 1.8 * x)),
    Column.numbers("y", c.map(x => 3.0 * x)),
  ])

  model = fit(rows, "y", in_either_order([Term.straight("c"), Term.straight("f")]))
  expect model.effects.filter(effect => not effect.is_retained()) is [absent]
    and model.warnings is [warning]
    and warning.imitator == absent.input
}

fn coded_rows(code: F64) -> Dataset {
  Dataset([
    Column.numbers("x", List.filled_by(1000, i => if i % 50 == 0 { code } else { F64(i % 11) })),
    Column.categories("missing", List.filled_by(1000, i => if i % 50 == 0 { "yes" } else { "no" })),
    Column.numbers("y", List.filled_by(1000, i => if i % 50 == 0 { 5.0 } else { F64(i % 11) })),
  ])
}

fn x_and_missing() -> List<Term> {
  in_either_order([Term.straight("x"), Term.categorical("missing")])
}

fn expect_slope_of_1(model: Model, code: F64) {
  expect slope(model, "x").is_near(1.0, 0.001)
  for (x, missing, expected) in [(0.0, "no", 0.0), (10.0, "no", 10.0), (code, "yes", 5.0)] {
    row = Dataset([Column.numbers("x", [x]), Column.categories("missing", [missing])])
    expect model.predict(row)[0].value.is_near(expected, 0.01)
  }
}

test "a code for a missing value, with a category that marks it, leaves the slope as it is" {
  expect_slope_of_1(fit(coded_rows(999_999.0), "y", x_and_missing()), 999_999.0)
}

test "a larger code does too, or is refused" {
  code = each(9_999_999.0, 999_999_999.0, 1e13)
  model = fit_unless_refused(coded_rows(code), x_and_missing(), ["x", "missing"]) else return
  expect_slope_of_1(model, code)
}

// What `total` is nearly the same as. In :by_group, each group has a slope of its own.
type Likeness = another_input | sum_of_two | category | by_group

// The outcome follows a small part of `total`, which is all that tells it from the other inputs.
// Being given that part as a column is the same problem, with nothing alike in it.
test "a slope is the same as if the difference were an input" (likeness: Likeness, seed: u32) {
  var rng = random.new(seed)
  (digits, noise) = (2 + rng.below(13), F64(rng.below(2)))
  group = List.filled_by(300, _ => rng.below(2))
  [first, second] = List.filled_by(2, _ => group.map(_ => F64(rng.below(10.pow(digits)))))
    else panic("there are two")
  part = group.map(_ => F64(rng.below(100)))
  total = List.filled_by(
    group.size,
    i => part[i] + match likeness {
      :another_input | :by_group => first[i]
      :sum_of_two => first[i] + second[i]
      :category => F64(group[i] * 10.pow(digits))
    },
  )

  wave = group.map(_ => F64(rng.below(5)))
  y = List.filled_by(group.size, i => {
    rate = if likeness == :by_group and group[i] == 1 { -2.0 } else { 2.0 }
    rate * part[i] + 50.0 * wave[i].sin() + noise * rng.normal()
  })

  rows = Dataset([
    Column.numbers("total", total),
    Column.numbers("first", first),
    Column.numbers("second", second),
    Column.numbers("part", part),
    Column.categories("group", group.map(its => "{its}")),
    Column.numbers("wave", wave),
    Column.numbers("y", y),
  ])

  is_by_group = likeness == :by_group
  others: List<Term> = [Term.smooth("wave"), Term.straight("second"), Term.categorical("group")]
  plain = fit(rows, "y", [line("part", is_by_group)] + others)
  var terms = [line("total", is_by_group), line("first", is_by_group)] + others
  rng.shuffle(edit terms)
  model = fit(rows, "y", terms) catch problem {
    // At 6 digits, the inputs are less alike than ten-minute calls.
    expect digits > 6
    named = terms.map(term => term.input).filter(input => "{problem}".contains(input))
    expect named.size == 2 and not named.has("wave")
    return
  }

  expect model.explained > plain.explained - 1e-5
  (found, expected) = (slopes(model, "total"), slopes(plain, "part"))
  expect found.size == expected.size
  for i, its in found { expect its.is_near(expected[i], 1e-4 + 0.01 * noise) }
}

fn line(input: Str, is_by_group: Bool) -> Term {
  if is_by_group { Term.straight(input).by("group") } else { Term.straight(input) }
}

// The shared slope, and then that of each category.
fn slopes(model: Model, input: Str) -> List<F64> {
  effect = model.effect(input) else panic("it has a term")
  [slope(model, input)] + effect.categories().map(part => part.slope() else 0.0)
}

test "what rounding leaves of a difference is no reason to keep a term, or to bend one" {
  rows = year_of_calls(600)
  extra = Column.numbers("other", List.filled_by(2000, i => F64(7 * i % 600).powi(2)))
  columns = ["start", "end", "y"].map(name => Column.numbers(name, rows.numbers(name)))
  terms = [Term.smooth("start"), Term.smooth("end"), Term.smooth("other")]
  model = fit(Dataset(columns + [extra]), "y", terms)
  expect model.effects.map(effect => effect.shape) == [:straight, :straight, :absent]
  expect_slope_of_1(
    fit(coded_rows(999_999.0), "y", [Term.smooth("x"), Term.categorical("missing")]),
    999_999.0,
  )
}

// A line misses most of this outcome, and what it misses is easily taken to follow the rounding.
test "a copy in any units is fitted, and only one is kept" (seed: u32) {
  expect_one_line_kept(seed)
}

test "a copy that lies far from 0 isn't kept for its rounding" { expect_one_line_kept(3438189661) }

fn expect_one_line_kept(seed: u32) {
  var rng = random.new(seed)
  (values, scale) = (3 + rng.below(40), 10.0.powi(rng.below(9) - 4) * (0.5 + rng.float()))
  (offset, origin) =
    (10.0.powi(rng.below(7)) * rng.normal(), 10.0.powi(rng.below(7)) * rng.normal())
  a = List.filled_by(500, i => origin + 0.1 * F64(i % values))
  rows = Dataset([
    Column.numbers("a", a),
    Column.numbers("b", a.map(x => offset + scale * x)),
    Column.numbers("y", a.map(x => (x - origin).powi(3))),
  ])

  model = fit(rows, "y", [Term.straight("a"), Term.straight("b")])
  expect model.effects.count(effect => effect.is_retained()) == 1 and model.warnings.size == 1
}

test "a copy doesn't hide that its original is too alike a third input" {
  rows = year_of_calls(2)
  (start, end) = (rows.numbers("start"), rows.numbers("end"))
  all = Dataset([
    Column.numbers("start", start),
    Column.numbers("end", end),
    Column.numbers("start in ms", start.map(s => 1000.0 * s)),
    Column.numbers("end in ms", end.map(s => 1000.0 * s)),
    Column.numbers("y", rows.numbers("y")),
  ])

  terms = ["start", "end", "start in ms", "end in ms"].map(name => Term.straight(name))
  expect fit(all, "y", terms) fails :too_alike(a, b)
    and a.starts_with("start") != b.starts_with("start")
}

test "inputs that are too alike are fitted if the outcome doesn't depend on how they differ" {
  var rng = random.new(each(0..10))
  rows = year_of_calls(each(2, 10, 60))
  y = rows.numbers("start").map(start => start / 1e7 + rng.normal())
  columns = ["start", "end"].map(name => Column.numbers(name, rows.numbers(name)))
  terms = [Term.straight("start"), Term.straight("end")]
  model = fit(Dataset(columns + [Column.numbers("y", y)]), "y", terms)
  expect model.effects.count(effect => effect.is_retained()) == 1 and model.warnings.size == 1
}

test "with hardly any penalty, inputs still aren't refused as too alike for their noise" {
  rows = year_of_calls(2)
  y = List.filled_by(2000, i => rows.numbers("start")[i] / 1e7 + F64(7 * i % 11 - 5) / 2.0)
  columns = ["start", "end"].map(name => Column.numbers(name, rows.numbers(name)))
  options = Options { strictness: 1e-6 }
  model = fit(Dataset(columns + [Column.numbers("y", y)]), "y", start_and_end(), options)
  expect model.effects.count(effect => effect.is_retained()) == 1
  expect model.predict(calls([1_710_000_000.0], _ => 1))[0].value.is_near(171.0, 0.01)
}
