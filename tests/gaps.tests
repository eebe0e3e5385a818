// A curve's value is marked where it comes from a wide gap between the fitted rows.
import additive { Model, Support }
import ./demand { pairs, shop_model }

fn supports(model: Model, xs: [F64]) -> List<Support> {
  model.predict(pairs(xs, xs)).map(prediction => prediction.contributions[0].support)
}

test "a shop's night isn't passed off as observed" {
  model = shop_model()
  expect model.predict(pairs([1.0], [0.0]))[0].value.is_near(-140.9, 0.05)
  expect supports(model, [1.0]) != [:observed]
}
