import random
import ./features { Features, Local }
import ./modes { Modes }
import ./setting { settings_for, split_setting }
import ./span { Span }
import ./spline { Basis }

const rows = 200

fn modes_of(xs: [F64]) -> Modes {
  Modes(Basis.at_quantiles(xs, Span.around(xs) else panic("the span fits"), 8), xs)
}

fn search_for(inputs: [List<F64>], outcome: [F64]) -> Search {
  search_among(inputs.map(xs => Features.spline(modes_of(xs))), outcome, Map())
}

fn search_among(features: [Features], outcome: [F64], splits: Map<Int, Split>) -> Search {
  centered = outcome.map(y => y - math.sum(outcome) / F64(rows))
  scaled = centered.map(y => y / math.dot(centered, centered).sqrt())
  var settings = features.map(its => settings_for(its, true))
  for term, _ in splits { settings[term].push(split_setting) }
  backfitter = Backfitter(Frozen.of(copy features), scaled, 1000)
  Search(backfitter, Scorer { row_count: rows, strictness: 1.0 }, settings, splits)
}

fn chosen_shapes(inputs: [List<F64>], outcome: [F64]) -> List<Shape> {
  search_for(inputs, outcome).best().scores.map(scores => scores.winner())
}

// The score of a fit from nothing, with one of the trial's choices changed.
fn fresh_score(search: Search, trial: Trial, component: Int, choice: Choice) -> F64 {
  var choices = copy trial.choices
  choices[component] = choice
  shrinkage = List.filled_by(choices.size, i => search.settings[i][choices[i]].shrinkage)
  (curves, _) = search.backfitter.fit(shrinkage, shrinkage.map(list => list.map(_ => 0.0)))
  search.score(choices, search.backfitter.explained(curves))
}

fn normals(edit rng: random.Rng) -> List<F64> { List.filled_by(rows, _ => rng.normal()) }

test "it tells curved, straight and absent effects apart" {
  var rng = random.new(each(0..5))
  (a, b, c) = (normals(edit rng), normals(edit rng), normals(edit rng))
  outcome = List.filled_by(rows, i => a[i] * a[i] + b[i] + rng.normal() / 2.0)
  expect chosen_shapes([a, b, c], outcome) == [:curved, :straight, :absent]
}

test "a noisy copy of the real input is dropped, whichever comes first" {
  var rng = random.new(each(0..5))
  real = normals(edit rng)
  stand_in = real.map(x => x + rng.normal() / 10.0)
  outcome = real.map(x => x * x + rng.normal() / 4.0)
  expect chosen_shapes([real, stand_in], outcome) == [:curved, :absent]
  expect chosen_shapes([stand_in, real], outcome) == [:absent, :curved]
}

test "two inputs that only matter together are both found" {
  var rng = random.new(each(0..5))
  a = normals(edit rng)
  b = a.map(x => x + rng.normal() / 1000.0)
  outcome = List.filled_by(rows, i => 1000.0 * (a[i] - b[i]) + rng.normal() / 2.0)
  expect chosen_shapes([a, b], outcome) == [:straight, :straight]
}

test "each term ends in its winning shape, and a fresh fit confirms its rivals" (seed: u32) {
  var rng = random.new(seed)
  a = normals(edit rng)
  b = a.map(x => x + rng.normal())
  strength = rng.float() / 2.0
  outcome = List.filled_by(rows, i => strength * (a[i].abs() + b[i]) + rng.normal())
  search = search_for([a, b], outcome)
  Selection { trial, scores } = search.best()
  for term in 0..2 {
    shape = search.settings[term][trial.choices[term]].shape
    expect scores[term].winner() == shape and scores[term].of(shape) == trial.score
    for choice, rival in [Shape.absent, :straight] {
      expected = fresh_score(search, trial, term, choice)
      expect scores[term].of(rival) is some(score) and score.is_near(expected, 1e-5)
    }
  }
}

// The inputs are alike, so a stiffness that suits the other curve as it stands is seldom the best
// once that's refitted.
fn search_of_look_alikes(seed: Int) -> Search {
  var rng = random.new(seed)
  a = normals(edit rng)
  b = a.map(x => x + rng.normal() / 4.0)
  search_for(
    [a, b],
    List.filled_by(rows, i => (2.0 * a[i]).sin() + b[i] * b[i] + rng.normal() / 4.0),
  )
}

fn expect_no_better_neighbor(search: Search, trial: Trial, term: Int) {
  for choice in [trial.choices[term] - 1, trial.choices[term] + 1] {
    if search.settings[term].get(choice)?.shape == :curved {
      expect fresh_score(search, trial, term, choice) >= trial.score - 1e-5
    }
  }
}

test "no curve would score better one step stiffer or looser" (seed: u32) {
  search = search_of_look_alikes(seed)
  trial = search.best().trial
  for term in 0..2 {
    if search.is_curved(term, trial.choices[term]) {
      expect_no_better_neighbor(search, trial, term)
    }
  }
}

test "a curve moves from the likeliest stiffness, in either direction and by several steps" {
  var moves = List<Int>()
  for seed in 0..10 {
    search = search_of_look_alikes(seed)
    settled = search.best().trial
    for term in 0..2 {
      for choice in [absent_choice, search.loosest(term)] {
        start = search.attempt(settled, term, choice) else panic("there's room")
        likeliest = search.likeliest_curve(start, term) else panic("there's room")
        best = search.best_curve(start, term) else panic("there's room")
        expect_no_better_neighbor(search, best, term)
        moves.push(best.choices[term] - likeliest)
      }
    }
  }

  expect moves.any(move => move <= -2) and moves.any(move => move >= 2)
}

// The first input may be split among three categories, which are components 2 to 4.
fn search_with_split(a: [F64], b: [F64], outcome: [F64]) -> Search {
  locals = List.filled_by(3, category => {
    own = List.filled_by(rows, row => row).filter(row => row % 3 == category)
    Features.local(Local { rows: own, modes: modes_of(own.map(row => a[row])) })
  })

  splits = Map.of_pairs([(0, Split { column: "g", categories: [2, 3, 4] })])
  search_among([a, b].map(xs => Features.spline(modes_of(xs))) + locals, outcome, splits)
}

test "a term is split where its categories differ, and each gets its own shape" {
  var rng = random.new(each(0..5))
  (a, b) = (normals(edit rng), normals(edit rng))
  differing = List.filled_by(rows, i => [(2.0 * a[i]).sin(), a[i], 0.0][i % 3] + rng.normal() / 2.0)
  expect search_with_split(a, b, differing).best().scores.map(scores => scores.winner())
    == [:split, :absent, :curved, :straight, :absent]

  alike = a.map(x => x * x + rng.normal() / 2.0)
  expect search_with_split(a, b, alike).best().scores.map(scores => scores.winner())
    == [:curved, :absent, :absent, :absent, :absent]
}

test "fresh fits confirm the rivals of a split and of its categories" (seed: u32) {
  var rng = random.new(seed)
  a = normals(edit rng)
  b = if each(true, false) { a.map(x => x + rng.normal()) } else { normals(edit rng) }
  gap = rng.float()
  outcome = List.filled_by(rows, i => (1.0 + gap * F64(i % 3)) * a[i] + b[i].abs() + rng.normal())
  search = search_with_split(a, b, outcome)
  Selection { trial, scores } = search.best(shortcut_from: each(4, 3))
  unsplit = Trial { ..trial, choices: trial.choices[..2] + [absent_choice; 3] }
  expect scores[0].split is not none
  expect trial.score.is_near(fresh_score(search, trial, 0, trial.choices[0]), 1e-5)
  expect search.is_split(trial, 0) or trial.choices == unsplit.choices
  for choice, rival in [Shape.absent, :straight] {
    for component in 0..5 {
      if search.is_dormant(trial, component) { continue }
      expected =
        fresh_score(search, if component == 0 { unsplit } else { trial }, component, choice)
      expect scores[component].of(rival) is some(score) and score.is_near(expected, 1e-5)
    }
  }
}

test "the shortcut is for categories that stand apart, and finds about as good a model" (
  seed: u32,
) {
  var rng = random.new(seed)
  (a, b) = (normals(edit rng), normals(edit rng))
  gap = rng.float()
  outcome = List.filled_by(rows, i => {
    (1.0 + gap * F64(i % 3)) * (2.0 * a[i]).sin() + b[i].abs() + rng.normal() / 2.0
  })

  order = [0, 1, 2, 3, 4]
  copies_first = List.filled_by(rows, i => if i % 3 == 0 { a[i] } else { 0.0 })
  expect not search_with_split(a, copies_first, outcome).categories_apart(order, 3).has(2)

  search = search_with_split(a, b, outcome)
  if search.categories_apart(order, 3).is_empty() { return }
  expect search.best(shortcut_from: 3).trial.score < search.best().trial.score + 1.0
}
