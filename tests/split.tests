// A term that's by a column has an effect for each category, if that scores better than sharing
// one.
import additive { Column, Dataset, Term, Unseen, fit }
import ./grouped { at, dataset, fit_by_g, predict_at, shapes, two_lines }

test "a term can only be by a column of categories that has a categorical term" {
  rows = dataset(two_lines(50.0, -3.0))
  x = each(Term.smooth("x"), Term.straight("x"), Term.cyclic("x", 11.0))
  g = Term.categorical("g")
  expect fit(rows, "y", [x.by("g")]) fails :no_categorical_term("x", "g")
  expect fit(rows, "y", [x.by("g"), Term.smooth("g")]) fails :no_categorical_term("x", "g")
  expect fit(rows, "y", [x.by("x"), g]) fails :expected_categories("x")
  expect fit(rows, "y", [x.by("y"), g]) fails :expected_categories("y")
  expect fit(rows, "y", [x.by("h"), g]) fails :missing_column("h")
  expect fit(rows, "y", [x.by("g"), x, g]) fails :duplicate_term("x")
  expect fit(rows, "y", [x, g.by("g")]) fails :categorical_by("g", "g")
}

test "a single category is never split" {
  effect = fit_by_g(two_lines(50.0, -3.0).filter(row => row.g == "a")).effects[0]
  expect effect.shape == :straight and effect.slope() is some(slope) and slope.is_near(2.0, 0.01)
  expect not effect.is_split() and effect.scores.split is none
}

test "two lines with different slopes are split" {
  model = fit_by_g(two_lines(50.0, -3.0))
  effect = model.effects[0]
  expect effect.is_split() and effect.is_retained() and effect.freedom == 2.0
  expect effect.scores.split == model.score and model.score < effect.scores.shared()
  expect shapes(model) == ["a is straight", "b is straight"]
  for (name, slope) in [("a", 2.0), ("b", -3.0)] {
    expect effect.category(name)?.slope() is some(fitted) and fitted.is_near(slope, 0.01)
  }

  expect effect.category("c") is none and effect.slope() is none
  expect model.baseline.is_near(27.5, 0.01)

  prediction = predict_at(model, "b", 8.0)
  [x, g] = prediction.contributions else panic("there are two terms")
  expect prediction.value.is_near(26.0, 0.01)
  expect x.input == "x" and x.amount.is_near(-9.0, 0.01) and x.category() == "b"
  expect g.input == "g" and g.amount.is_near(7.5, 0.01) and g.category() is none
}

test "a split term adds 0 for an unseen category, which is listed once" {
  model = fit_by_g(two_lines(50.0, -3.0))
  expect model.predict(at("c", 8.0)) fails :unseen_category("g", "c", 0)
  prediction = model.predict_allowing_unseen(at("c", 8.0))[0]
  expect prediction.value.is_near(27.5, 0.01)
  expect prediction.contributions.size == 2 and prediction.contributions[0].category() == "c"
  expect prediction.contributions.all(part => part.amount == 0.0 and part.support == :unseen("c"))
  expect prediction.unseen == [Unseen { input: "g", category: "c" }]
}

test "parallel lines share an effect, which serves an unseen category too" {
  model = fit_by_g(two_lines(50.0, 2.0))
  effect = model.effects[0]
  expect not effect.is_split() and effect.categories().is_empty() and effect.category("a") is none
  expect effect.scores.split is some(split) and effect.scores.shared() < split
  expect effect.shape == :straight and effect.slope() is some(slope) and slope.is_near(2.0, 0.01)
  expect predict_at(model, "b", 8.0).value.is_near(66.0, 0.01)

  prediction = model.predict_allowing_unseen(at("c", 8.0))[0]
  x = prediction.contributions[0]
  expect prediction.value.is_near(46.0, 0.01)
  expect x.amount.is_near(6.0, 0.01) and x.support == :observed and x.category() is none
}

test "a split term needs both its columns, even if the categorical term is absent" {
  model = fit_by_g(two_lines(35.0, -3.0))
  expect model.effects.map(effect => effect.shape) == [:split, :absent]
  prediction = predict_at(model, "b", 8.0)
  expect prediction.value.is_near(11.0, 0.01) and prediction.contributions.size == 1
  expect model.predict(at("c", 8.0)) fails :unseen_category("g", "c", 0)

  x = Column.numbers("x", [8.0])
  expect model.predict(Dataset([x])) fails :missing_column("g")
  expect model.predict_allowing_unseen(Dataset([x])) fails :missing_column("g")
  expect model.predict(Dataset([x, Column.numbers("g", [1.0])])) fails :expected_categories("g")
  g = Column.categories("g", [each("a", "c")])
  expect model.predict_allowing_unseen(Dataset([g])) fails :missing_column("x")
}

test "a shared effect doesn't need the column that it's by" {
  model = fit_by_g(two_lines(10.0, 2.0))
  expect model.predict(Dataset([Column.numbers("x", [8.0])]))[0].value.is_near(26.0, 0.01)
}
