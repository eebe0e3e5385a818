// A split has to earn its place against the models that a user would get without it.
import additive { Column, Dataset, Term, fit }
import math
import random

// The inputs x and z are correlated, and their ranges may differ by category. Each has no effect, a
// shared one or one for each category.
fn drawn_rows(seed: Int) -> Dataset {
  var rng = random.new(seed)
  (count, categories) = (40 + rng.below(200), 2 + rng.below(3))
  (correlation, shift) = ([0.0, 0.5, 0.9][rng.below(3)], 2.0 * F64(rng.below(2)))
  g = List.filled_by(count, _ => rng.below(categories))
  cause = g.map(group => shift * F64(group) + rng.normal())
  level = F64(rng.below(2))
  var y = g.map(group => level * F64(group) + rng.normal() / 2.0)
  var columns: List<Column> = [Column.categories("g", g.map(group => "{group}"))]
  for name in ["x", "z"] {
    xs = cause.map(x => correlation.sqrt() * x + (1.0 - correlation).sqrt() * rng.normal())
    kinds = List.filled_by([1, categories][rng.below(2)], _ => rng.below(4))
    size = rng.float()
    for row, x in xs {
      y[row] += size * [0.0, x, -x, 2.0 * (2.0 * x).sin()][kinds[g[row] % kinds.size]]
    }

    columns.push(Column.numbers(name, xs))
  }

  Dataset(columns + [Column.numbers("y", y)])
}

fn expect_no_rival_wins(seed: Int) {
  rows = drawn_rows(seed)
  (x, z, g) = (Term.smooth("x", 6), Term.smooth("z", 6), Term.categorical("g"))
  shared = fit(rows, "y", [x, z, g])
  model = fit(rows, "y", [x.by("g"), z, g])
  expect model.score <= shared.score
  if model.effects[0].is_split() {
    expect model.score < shared.score and model.score < fit(rows, "y", [z, g]).score
  }

  both = fit(rows, "y", [x.by("g"), z.by("g"), g])
  expect both.score <= shared.score
  if both.effects[0].is_split() {
    expect both.score < fit(rows, "y", [x, z.by("g"), g]).score
    expect both.score < fit(rows, "y", [z.by("g"), g]).score
  }
}

test "a split term scores better than one that's declared shared, or left out" (seed: u32) {
  expect_no_rival_wins(seed)
}

test "a term isn't split where a looser shared curve wins once the others are stiffer" {
  expect_no_rival_wins(3952699218)
}

test "the predictions bear out the score, where a split adds 1 to s" (seed: u32) {
  rows = drawn_rows(seed)
  terms = [Term.smooth("x", 6).by("g"), Term.smooth("z", 6).by("g"), Term.categorical("g")]
  model = fit(rows, "y", terms)
  var k = 0.0, s = 0.0
  for effect in model.effects {
    parts = effect.categories()
    if effect.is_split() { expect effect.freedom == parts.sum(part => part.freedom) }
    k += effect.freedom
    for shape in [effect.shape] + parts.map(part => part.shape) {
      s += match shape {
        :absent => 0.0
        :straight | :categorical | :split => 1.0
        :curved => 2.0
      }
    }
  }

  y = rows.numbers("y")
  missed = math.sum_of_pairs(y, model.predict(rows), (seen, guess) => (seen - guess.value).powi(2))
  unexplained = missed / y.sum(seen => (seen - model.baseline).powi(2))
  n = F64(y.size)
  expected = n * (unexplained + n / 1e12).ln() + 2.8 * k * n / (n - 1.0 - k) + s * n.ln()
  expect model.score.is_near(expected, 1e-5)
}
