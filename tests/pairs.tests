// Two curves may explain a lot together, though neither explains anything alone.
import additive { Column, Dataset, Model, Options, Term, fit }
import random
import ./helpers { in_either_order }
import ./schedule { daily, hours, quarter_hours }

fn fit_cycles(rows: Dataset) -> Model {
  fit(rows, "y", in_either_order([Term.cyclic("planned", 24.0), Term.cyclic("actual", 24.0)]))
}

test "a cycle at the actual hour, less that cycle at the planned hour, is found" {
  model = fit_cycles(quarter_hours())
  expect model.effects.all(effect => effect.shape == :curved) and model.explained > 0.999
  expect model.warnings.map(warning => "{warning.imitator} imitates {warning.input}").sorted()
    == ["actual imitates planned", "planned imitates actual"]
  expect model.predict(hours([0.0], [1.0], [0.0]))[0].value.is_near(25.9, 0.1)
}

test "it's found in drawn rows with noise too" {
  var rng = random.new(each(0..20))
  planned = List.filled_by(500, _ => 24.0 * rng.float())
  actual = planned.map(hour => hour + 2.0 * rng.float() - 1.0)
  rows = hours(planned, actual, planned.map(_ => rng.normal()))
  expect fit_cycles(rows).explained > 0.95
}

type Pairing = cycles | smooth_terms | cycle_and_category | cycles_by_group

// With hardly any penalty, the search keeps both curves. A model that it finds then is still one
// that it could have chosen, and the formula in docs/limits.md says what that would have scored.
fn score_at_default(model: Model, row_count: Int) -> F64 {
  shapes = model.effects.flat_map(effect => {
    [effect.shape] + effect.categories().map(part => part.shape)
  })

  (n, k) = (F64(row_count), model.effects.sum(effect => effect.freedom))
  s = F64(shapes.sum(shape => shape.steps))
  n * (1.0 - model.explained + n / 1e12).ln() + 2.8 * k * n / (n - 1.0 - k) + s * n.ln()
}

// Another input has a stronger effect, which is no help in finding theirs.
test "a pair scores as well as one that's found with no penalty" (pairing: Pairing, seed: u32) {
  set_time_limit(120s)
  var rng = random.new(seed)
  (reach, waves, phase) = (0.2 + rng.float(), F64(1 + rng.below(2)), 24.0 * rng.float())
  a = List.filled_by(400, _ => F64(rng.below(24)))
  b = a.map(hour => hour + reach * (2.0 * rng.float() - 1.0))
  other = a.map(_ => rng.normal())
  y = List.filled_by(a.size, i => {
    sign = if pairing == :cycles_by_group and i % 2 == 1 { -1.0 } else { 1.0 }
    change = daily(waves * b[i] + phase) - daily(waves * a[i] + phase)
    sign * change / reach + 30.0 * other[i] + 2.0 * rng.normal()
  })

  rows = Dataset([
    if pairing == :cycle_and_category {
      Column.categories("a", a.map(hour => "{hour}"))
    } else {
      Column.numbers("a", a)
    },
    Column.numbers("b", b),
    Column.numbers("other", other),
    Column.categories("group", List.filled_by(a.size, i => "{i % 2}")),
    Column.numbers("y", y),
  ])

  [cycle_a, cycle_b] =
    ["a", "b"].map(name => Term.cyclic(name, 24.0, 12)) else panic("there are two")
  var terms: List<Term> = match pairing {
    :cycles => [cycle_a, cycle_b]
    :smooth_terms => [Term.smooth("a", 12), Term.smooth("b", 12)]
    :cycle_and_category => [Term.categorical("a"), cycle_b]
    :cycles_by_group => [cycle_a.by("group"), cycle_b.by("group"), Term.categorical("group")]
  }

  terms.push(Term.straight("other"))
  rng.shuffle(edit terms)
  rival = fit(rows, "y", terms, Options { strictness: 1e-6 })
  expect fit(rows, "y", terms).score <= score_at_default(rival, a.size) + 1e-3
}
