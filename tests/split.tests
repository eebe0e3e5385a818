// A term that's by a column has an effect for each category, if that scores better than sharing
// one.
import additive { Term, fit }
import ./grouped { dataset, fit_by_g, two_lines }

test "a term can only be by a column of categories that has a categorical term" {
  rows = dataset(two_lines(50.0, -3.0))
  x = each(Term.smooth("x"), Term.straight("x"), Term.cyclic("x", 11.0))
  g = Term.categorical("g")
  expect fit(rows, "y", [x.by("g")]) fails :no_categorical_term("x", "g")
  expect fit(rows, "y", [x.by("g"), Term.smooth("g")]) fails :no_categorical_term("x", "g")
  expect fit(rows, "y", [x.by("x"), g]) fails :expected_categories("x")
  expect fit(rows, "y", [x.by("y"), g]) fails :expected_categories("y")
  expect fit(rows, "y", [x.by("h"), g]) fails :missing_column("h")
  expect fit(rows, "y", [x.by("g"), x, g]) fails :duplicate_term("x")
  expect fit(rows, "y", [x, g.by("g")]) fails :categorical_by("g", "g")
}

test "a single category is never split" {
  effect = fit_by_g(two_lines(50.0, -3.0).filter(row => row.g == "a")).effects[0]
  expect effect.shape == :straight and effect.slope() is some(slope) and slope.is_near(2.0, 0.01)
}
