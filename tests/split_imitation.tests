// Warnings about split effects, and about imitators that are by a column.
import additive { Column, Dataset, Model, Options, Term, fit }
import random
import ./helpers { printed_warnings }

data Row { g: Text, x: F64, z: F64, y: F64 }

fn columns(rows: [Row]) -> List<Column> {
  [
    Column.categories("g", rows.map(row => row.g)),
    Column.numbers("x", rows.map(row => row.x)),
    Column.numbers("z", rows.map(row => row.z)),
    Column.numbers("y", rows.map(row => row.y)),
  ]
}

fn fit_with(rows: [Row], x: Term, z: Term, options: Options = Options {}) -> Model {
  fit(Dataset(columns(rows)), "y", [x, z, Term.categorical("g")], options)
}

fn fit_both_by_g(rows: [Row]) -> Model {
  fit_with(rows, Term.smooth("x").by("g"), Term.smooth("z").by("g"))
}

// A row for each pair of whole numbers i and j from 0 to 9, with x = i.
fn grid(g: Str, slope: F64, z: fn(F64, F64) -> F64) -> List<Row> {
  List.filled_by(100, row => {
    (i, j) = (F64(row / 10), F64(row % 10))
    Row { g, x: i, z: z(i, j), y: slope * i }
  })
}

fn fit_lines(rows: [Row], options: Options = Options {}) -> Model {
  fit_with(rows, Term.straight("x").by("g"), Term.straight("z").by("g"), options)
}

test "a warning names the one category where the effect can be imitated" {
  rows = grid("a", 2.0, (i, j) => i + j / 10.0) + grid("b", -3.0, (_, j) => j)
  model = fit_lines(rows)
  expect model.effects[0].is_split() and model.effects[1].shape == :absent
  expect printed_warnings(model) == ["in a, z can imitate 99% of the effect of x"]
  expect model.warnings[0].category == "a"
  expect printed_warnings(fit_lines(rows, Options { warning_share: 0.25 }))
    == ["z can imitate 30% of the effect of x"]
}

test "a warning for the whole effect stands in for those of its categories" {
  model =
    fit_lines(grid("a", 2.0, (i, j) => i + j / 10.0) + grid("b", -3.0, (i, j) => i + j / 10.0))
  expect printed_warnings(model) == ["z can imitate 99% of the effect of x"]
  expect model.warnings[0].category is none
}

test "only an imitator that's by the column may draw a curve for each category" {
  rows = grid("a", 2.0, (i, j) => i + j / 10.0) + grid("b", 2.0, (i, j) => 9.0 - i - j / 10.0)
  x = Term.straight("x")
  expect printed_warnings(fit_with(rows, x, Term.straight("z"))).is_empty()
  model = fit_with(rows, x, Term.straight("z").by("g"))
  expect model.effects[1].shape == :absent
  expect printed_warnings(model) == ["z can imitate 99% of the effect of x"]
}

test "an imitator that isn't by the column has to match a category's effect in every row" {
  a = grid("a", 2.0, (i, j) => i + j / 10.0)
  (x, z) = (Term.straight("x").by("g"), Term.straight("z"))
  expect printed_warnings(fit_with(a + grid("b", -3.0, (_, j) => j), x, z)).is_empty()
  expect printed_warnings(fit_with(a + grid("b", -3.0, (_, _) => 4.95), x, z))
    == ["in a, z can imitate 99% of the effect of x"]
}

test "an imitator that's by another column draws in the categories of that column" {
  rows = grid("b", -3.0, (_, j) => j)
    + grid("a", 2.0, (i, j) => i + j / 10.0)
    + grid("a", 2.0, (i, j) => -i - j / 10.0)
  h = Column.categories("h", List.filled_by(300, row => "{row / 100}"))
  model = fit(Dataset(columns(rows) + [h]), "y", [
    Term.straight("x").by("g"),
    Term.straight("z").by("h"),
    Term.categorical("g"),
    Term.categorical("h"),
  ])

  expect printed_warnings(model).filter(warning => warning.ends_with("of x"))
    == ["in a, z can imitate 99% of the effect of x"]
}

fn unrelated(edit rng: random.Rng, g: Str, count: Int, slope: F64) -> List<Row> {
  List.filled_by(count, _ => {
    x = rng.normal()
    Row { g, x, z: rng.normal(), y: slope * x + rng.normal() / 10.0 }
  })
}

test "an unrelated curve can't imitate an effect just because its category has few rows" {
  var rng = random.new(each(0..5))
  model = fit_both_by_g(unrelated(edit rng, "a", 300, 1.0) + unrelated(edit rng, "b", 20, -1.0))
  expect model.effects[0].is_split() and printed_warnings(model).is_empty()
}

test "in a category of two rows, any line can imitate another" {
  var rng = random.new(1)
  two: List<Row> = [Row { g: "b", x: 0.0, z: 0.0, y: 3.0 }, Row { g: "b", x: 1.0, z: 1.0, y: -3.0 }]
  rows = unrelated(edit rng, "a", 300, 1.0) + two
  expect printed_warnings(fit_lines(rows)) == ["in b, z can imitate 100% of the effect of x"]
}

test "of two copies that are by one column, one is kept, and the other is warned of" (seed: u32) {
  var rng = random.new(seed)
  (noise, shared_bend) = (10.0.powi(-rng.below(8)), F64(rng.below(2)))
  rows = List.filled_by(120, row => {
    x = 6.0 * rng.float()
    y = shared_bend * x.sin() + F64(row % 3) * x + noise * rng.normal() / 10.0
    Row { g: "{row % 3}", x, z: 1.8 * x + 32.0, y }
  })

  model = fit_with(rows, Term.smooth("x", 6).by("g"), Term.smooth("z", 6).by("g"))
  expect model.effects[..2].map(effect => "{effect.shape}").sorted() == ["absent", "split"]
  expect model.warnings.count(warning => warning.imitator != "g" and warning.input != "g") == 1
}

test "the share of a whole effect is what a fit by the imitator explains of it" (seed: u32) {
  var rng = random.new(seed)
  blur = 0.1 + rng.float() / 2.0
  rows = List.filled_by(240, row => {
    x = rng.normal()
    y = [x, -x, x * x][row % 3] + rng.normal() / 10.0
    Row { g: "{row % 3}", x, z: x + blur * rng.normal(), y }
  })

  z = Term.smooth("z", 6).by("g")
  model = fit_with(rows, Term.smooth("x", 6).by("g"), z, Options { warning_share: 0.1 })
  amounts =
    model.predict(Dataset(columns(rows))).map(prediction => prediction.contributions[0].amount)
  effect = Dataset(columns(rows) + [Column.numbers("effect", amounts)])
  expected = fit(effect, "effect", [z, Term.categorical("g")]).explained
  about_x = model.warnings.filter(warning => warning.input == "x")
  expect about_x is [warning] and warning.category is none and warning.share.is_near(expected, 1e-8)
}
