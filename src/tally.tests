import random

const nothing = Tally { explained: 0.0, freedom: 0.0, steps: 0 }

fn line(explained: F64) -> Tally { Tally { explained, freedom: 1.0, steps: 1 } }

fn curve(explained: F64, freedom: F64) -> Tally { Tally { explained, freedom, steps: 2 } }

test "each category gets the option that it earns" {
  options: List<List<Tally>> = [
    [nothing, line(0.1), curve(0.3, 3.0), curve(0.301, 9.0)],
    [nothing, line(0.4), curve(0.401, 3.0)],
    [nothing, line(0.001), curve(0.002, 3.0)],
    [nothing],
  ]

  expect best_choices(Scorer { row_count: 200, strictness: 1.0 }, nothing, options) == [2, 1, 0, 0]
}

test "lines that only pay together are found, even if there's no room for every curve" {
  options = List.filled<List<Tally>>(50, [nothing, line(0.0199), curve(0.01991, 4.0)])
  scorer = Scorer { row_count: 200, strictness: 1.0 }
  expect line(0.0199).score(scorer) > nothing.score(scorer)
  expect best_choices(scorer, nothing, options) == List.filled(50, 1)
}

test "the choices fit in the rows, and no one change would score better" (seed: u32) {
  var rng = random.new(seed)
  scorer = Scorer { row_count: 2 + rng.below(100), strictness: 2.0 * rng.float() }
  count = 1 + rng.below(8)
  options = List.filled_by(count, _ => {
    gains = List.filled_by(3, _ => rng.float() / F64(count)).sorted()
    all: List<Tally> = [nothing, line(gains[0]), curve(gains[1], 2.5), curve(gains[2], 6.0)]
    copy all[..1 + rng.below(4)]
  })

  choices = best_choices(scorer, nothing, options)
  score = nothing.plus_chosen(options, choices).score(scorer)
  expect score <= nothing.score(scorer)
  for category, its in options {
    for choice in 0..its.size {
      var changed = copy choices
      changed[category] = choice
      expect nothing.plus_chosen(options, changed).score(scorer) >= score - 1e-9
    }
  }
}
