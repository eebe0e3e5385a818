// A term has to earn its shape against the model that a user would get by declaring it simpler.
import additive { Column, Dataset, Term, fit }
import random

// The inputs are x0, x1 and so on. Each has no effect, a line, a wave or a parabola.
fn correlated_problem(seed: Int, correlation: F64, most_inputs: Int) -> (List<Column>, List<Term>) {
  var rng = random.new(seed)
  count = 40 + rng.below(300)
  inputs = 2 + rng.below(most_inputs - 1)
  cause = List.filled_by(count, _ => rng.normal())
  var y = List.filled_by(count, _ => rng.normal() / 2.0)
  var columns = List<Column>()
  for input in 0..inputs {
    xs = cause.map(x => correlation.sqrt() * x + (1.0 - correlation).sqrt() * rng.normal())
    kind = rng.below(4)
    bend = 3.0 * rng.float()
    for row, x in xs {
      y[row] += [0.0, x, (bend * x).sin(), x * x * bend / 3.0][kind]
    }

    columns.push(Column.numbers("x{input}", xs))
  }

  (columns + [Column.numbers("y", y)], List.filled_by(inputs, input => Term.smooth("x{input}", 10)))
}

fn expect_no_simpler_rival_wins(seed: Int, correlation: F64, most_inputs: Int) {
  (columns, terms) = correlated_problem(seed, correlation, most_inputs)
  rows = Dataset(columns)
  model = fit(rows, "y", terms)
  for effect in model.effects.filter(effect => effect.is_retained()) {
    others = terms.filter(term => term.input != effect.input)
    expect model.score <= fit(rows, "y", others).score + 1e-6
    if effect.shape == :curved {
      expect model.score <= fit(rows, "y", others + [Term.straight(effect.input)]).score + 1e-6
    }
  }
}

test "a term doesn't keep a bend that another input draws better" {
  (seed, correlation) = each((11, 0.97), (1011, 0.9), (1406, 0.7), (1885, 0.0))
  expect_no_simpler_rival_wins(seed, correlation, most_inputs: 4)
}

test "a term doesn't stay curved where a line would win once the other curves are loosened" {
  (seed, correlation) = each((142, 0.7), (821, 0.5))
  expect_no_simpler_rival_wins(seed, correlation, most_inputs: 4)
}

// With more terms, the search can't promise this, since it doesn't try every combination.
test "of two terms, neither scores better by being declared straight or left out" (seed: u32) {
  for correlation in [0.0, 0.9, 0.97, 0.99] {
    expect_no_simpler_rival_wins(seed, correlation, most_inputs: 2)
  }
}

test "the input that draws a bend better is found among many others" {
  (columns, terms) = correlated_problem(each(11, 1660), 0.97, most_inputs: 2)
  pair = Dataset(columns)
  var rng = random.new(1)
  names = List.filled_by(6, i => "noise {i}")
  noise = names.map(name => Column.numbers(name, List.filled_by(pair.row_count, _ => rng.normal())))
  crowded = fit(Dataset(noise + columns), "y", names.map(name => Term.straight(name)) + terms)
  expect crowded.score <= fit(pair, "y", terms).score + 1e-6
}
