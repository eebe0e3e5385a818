import random
import ./features { Groups }
import ./samples { related_features }

fn shapes(features: Features, may_curve: Bool) -> List<Shape> {
  var offered = settings_for(features, may_curve).map(setting => setting.shape)
  offered.dedup()
  offered
}

test "each kind of term is offered its own shapes" {
  var rng = random.new(1)
  terms = related_features(edit rng)
  expect shapes(terms[0], true) == [:absent, :straight, :curved]
  expect shapes(terms[0], false) == [:absent, :straight]
  expect shapes(terms[1], true) == [:absent, :curved]
  expect shapes(terms[2], true) == [:absent, :categorical]
  expect shapes(:groups(Groups(["same", "same"])), true) == [:absent]
}

test "freedom rises until nearly all the features are in use" {
  var rng = random.new(1)
  for features in related_features(edit rng) {
    freedoms = settings_for(features, true).map(setting => setting.freedom)
    expect freedoms.is_sorted()
    expect F64(features.count() - 1) <= freedoms[freedoms.size - 1] <= F64(features.count())
  }
}

test "the stiffest curve bends a little, but not so little that it's a line" {
  var rng = random.new(1)
  (term, line) = each((0, 1.0), (1, 0.0))
  stiffest = settings_for(related_features(edit rng)[term], true)
    .first_where(setting => setting.shape == :curved)
  expect stiffest is some(setting) and 0.25 <= setting.freedom - line < 0.5
}
