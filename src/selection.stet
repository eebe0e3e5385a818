// Searches for the settings that give the best penalized score.
import math
import ./backfit { Backfitter, ByTerm }
import ./score { Score, Scorer, Scores, Shape }
import ./setting { Setting }

// How many other terms may change their settings to make up for one that's simplified. Letting them
// all would multiply the search's time by the number of terms.
const stand_in_count = 3

// Each term has a list of settings, as `settings_for` orders them. A choice is an index into it.
pub data Search { backfitter: Backfitter, scorer: Scorer, settings: List<List<Setting>> }

// A settled fit, with a choice for each term.
pub data Trial { choices: List<Int>, curves: ByTerm, score: Score }

// The best fit that was found, and how each term's other shapes compare with it.
pub data Selection { trial: Trial, scores: List<Scores> }

// Building up from nothing misses inputs that only matter together, and cutting down from
// everything can leave a stand-in where the real input should be. So this tries both.
pub fn Search.best(self) -> Selection {
  claim if succeeds {
    result.scores.size == @settings.size
      and every term, scores in result.scores { @is_winner(result.trial, term, scores) }
  }

  empty = Trial {
    choices: List.filled(@settings.size, 0),
    curves: List.filled(@settings.size, List<F64>()),
    score: @scorer.score(0.0, 0.0, 0),
  }

  // Going by strength keeps the order of the declarations from deciding anything but ties.
  alone = List.filled_by(@settings.size, term => @review(empty, term).0.score)
  strongest_first = alone.sorted_indexes((a, b) => a < b)
  built_up = @improve(empty, strongest_first)
  cut_down = @improve(@fullest(empty, strongest_first), strongest_first.reversed())
  var best = if cut_down.trial.score < built_up.trial.score { cut_down } else { built_up }
  loop {
    simplified = @simplify(best.trial, strongest_first)
    if simplified.score >= best.trial.score { return best }
    best = @improve(simplified, strongest_first)
  }
}

// A review holds the other terms' settings still, so it can leave a term with a bend that another
// would draw better. This tries each term straight and absent, and lets its stand-ins adapt.
fn Search.simplify(self, take best: Trial, order: [Int]) -> Trial {
  for term in order.reversed() {
    for choice, setting in @settings[term] {
      if setting.shape == :curved or choice >= best.choices[term] { break }
      simpler = @attempt(best, term, choice) else panic("a simpler shape needs less room")
      adapted = @improve(simpler, @stand_ins(best, term, order)).trial
      if adapted.score < best.score { best = adapted }
    }
  }

  best
}

// The other terms that could draw the most of this one's curve, in the given order.
fn Search.stand_ins(self, trial: Trial, term: Int, order: [Int]) -> List<Int> {
  others = order.filter(other => other != term)
  closest_first = others.sorted_by(other => {
    projection = @backfitter.project(other, term, trial.curves[term])
    -math.dot(projection, projection)
  })

  others.filter(other => closest_first.first_items(stand_in_count).has(other))
}

// Gives each term its most flexible shape, as far as there are rows for that.
fn Search.fullest(self, take trial: Trial, order: [Int]) -> Trial {
  first_after_absent = 1
  for term in order {
    choice = @likeliest_curve(trial, term) else first_after_absent
    if @attempt(trial, term, choice) is some(fuller) { trial = fuller }
  }

  trial
}

// Reviews these terms until a whole round changes nothing, so their scores are of the final fit.
// Each change lowers the score or simplifies a term at the same score, so that round does come.
fn Search.improve(self, take trial: Trial, order: [Int]) -> Selection {
  claim if succeeds {
    result.scores.size == @settings.size and every term in order {
      result.scores.get(term) is some(scores) and @is_winner(result.trial, term, scores)
    }
  }

  var scores = List.filled(@settings.size, Scores { absent: trial.score })
  loop {
    var is_settled = true
    for at, term in order {
      invariant if is_settled {
        every done in order[..at] {
          scores.get(done) is some(its) and @is_winner(trial, done, its)
        }
      }

      choice_before = trial.choices[term]
      (trial, scores[term]) = @review(trial, term)
      if trial.choices[term] != choice_before { is_settled = false }
    }

    if is_settled { return Selection { trial, scores } }
  }
}

// Tries a term in each of its shapes, and returns the winning fit and all their scores.
fn Search.review(self, current: Trial, term: Int) -> (Trial, Scores) {
  claim if succeeds { @is_winner(result.0, term, result.1) }
  claim if succeeds { is_kept_unless_changed(current, result.0, term) }

  settings = @settings[term]
  by_shape = Shape.all.map(shape => if shape == :curved {
    @best_curve(current, term)
  } else {
    @attempt(current, term, try settings.find_where(setting => setting.shape == shape))
  })

  scores = Scores {
    absent: by_shape[Int(Shape.absent)]?.score else panic("dropping a term needs no room"),
    straight: by_shape[Int(Shape.straight)]?.score,
    categorical: by_shape[Int(Shape.categorical)]?.score,
    curved: by_shape[Int(Shape.curved)]?.score,
  }

  (by_shape[Int(scores.winner())] else panic("the winner has a score"), scores)
}

// Starts from the likeliest stiffness, and then loosens or stiffens the curve while that helps.
fn Search.best_curve(self, current: Trial, term: Int) -> Trial? {
  claim if succeeds and result is some(trial) {
    @shape_in(trial, term) == :curved and is_kept_unless_changed(current, trial, term)
  }

  var best = try @attempt(current, term, try @likeliest_curve(current, term))
  if @is_curved(term, current.choices[term]) and current.score <= best.score { best = current }
  start = best.choices[term]
  for direction in [1, -1] {
    while @is_curved(term, best.choices[term] + direction) {
      neighbor = @attempt(best, term, best.choices[term] + direction) else break
      if neighbor.score < best.score { best = neighbor } else { break }
    }

    if best.choices[term] != start { break }
  }

  // Coming back to the same choice changes only the rounding. `improve` wouldn't count that as a
  // change, and would keep the other terms' scores against a fit that had been replaced.
  if best.choices[term] == current.choices[term] { current } else { best }
}

fn Search.is_curved(self, term: Int, choice: Int) -> Bool {
  @settings[term].get(choice)?.shape == :curved
}

// The curved setting that would score best if the other terms stayed as they are. That needs no
// refitting, so every stiffness can be tried.
fn Search.likeliest_curve(self, current: Trial, term: Int) -> Int? {
  claim if result is some(choice) { @is_curved(term, choice) }

  var others = copy current.curves
  others[term].clear()
  explained_by_others = @backfitter.explained(others)
  left = @backfitter.left_for(term, others)
  var choices = copy current.choices, best: Int? = none, best_score = F64.infinity()
  for choice, setting in @settings[term] {
    choices[term] = choice
    if setting.shape != :curved or not @scorer.has_room_for(@freedom(choices)) { continue }
    score = @score(choices, explained_by_others + setting.gain(left))
    if score < best_score { (best, best_score) = (choice, score) }
  }

  best
}

// Two copies of a curve would only share its work, and so be smoothed less than any curve may be.
// On data with hardly any noise, that would score well.
fn Search.has_curved_copy(self, current: Trial, term: Int) -> Bool {
  @backfitter.copies[term].any(other => @is_curved(other, current.choices[other]))
}

// Changes one term's setting and refits them all. Returns none if there's no such setting, there
// are too few rows for it, or it would curve both of two copies.
fn Search.attempt(self, current: Trial, term: Int, choice: Int) -> Trial? {
  claim if succeeds and result is some(trial) {
    trial.choices.get(term) == choice and is_kept_unless_changed(current, trial, term)
  }

  if current.choices[term] == choice { return current }
  setting = try @settings[term].get(choice)
  var choices = copy current.choices, start = copy current.curves
  choices[term] = choice
  if not @scorer.has_room_for(@freedom(choices)) { return none }
  if setting.shape == :curved and @has_curved_copy(current, term) { return none }

  start[term] = List.filled(setting.shrinkage.size, 0.0)
  shrinkage = List.filled_by(choices.size, i => @settings[i][choices[i]].shrinkage)
  curves = @backfitter.fit(shrinkage, start)
  Trial { score: @score(choices, @backfitter.explained(curves)), choices, curves }
}

fn Search.freedom(self, choices: [Int]) -> F64 {
  math.sum_of_pairs(@settings, choices, (settings, choice) => settings[choice].freedom)
}

fn Search.score(self, choices: [Int], explained: F64) -> Score {
  var steps = 0
  for term, choice in choices { steps += @settings[term][choice].shape.steps }
  @scorer.score(explained, @freedom(choices), steps)
}

// The trial gives the term the shape that won its comparison, and is the fit that got that score.
pub spec fn Search.is_winner(self, trial: Trial, term: Int, scores: Scores) -> Bool {
  @shape_in(trial, term) == scores.winner() and scores.of(scores.winner()) == trial.score
}

pub spec fn Search.shape_in(self, trial: Trial, term: Int) -> Shape? {
  (try @settings.get(term)).get(try trial.choices.get(term))?.shape
}

spec fn is_kept_unless_changed(before: Trial, after: Trial, term: Int) -> Bool {
  before.choices.get(term) != after.choices.get(term) or identical(before, after)
}
