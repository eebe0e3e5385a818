// Searches for the settings that give the best penalized score.
part too_alike, pairing, shortcut, splitting

import math
import ./backfit { Backfitter, ByComponent }
import ./score { Score, Scorer, Scores, Shape }
import ./setting { Setting }
import ./tally { Tally, best_choices, tallies }

// How many other terms may change their settings to make up for one that's simplified. Letting them
// all would multiply the search's time by the number of terms.
const stand_in_count = 3

// The search treats each component as a term: first the declared terms, and then the categories of
// those that may be split. Each has a list of settings, as `settings_for` orders them. A choice is
// an index into it.
pub data Search {
  backfitter: Backfitter,
  scorer: Scorer,
  settings: List<List<Setting>>,
  // The terms that may be split.
  splits: Map<Int, Split> = Map(),
  // The categories that hardly overlap other terms, and whether a losing change to one may be
  // scored without a refit. See shortcut.stet.
  apart: Set<Int> = Set(),
  may_estimate: Bool = false,
}

// A fit, with a choice for each term. It's settled, unless it's the estimate of a change that lost.
pub data Trial { choices: List<Int>, curves: ByComponent, explained: F64, score: Score }

// The best fit that was found, and how each term's other shapes compare with it.
pub data Selection { trial: Trial, scores: List<Scores> }

// It finds the best model without splits first, so that a split has that model to beat.
pub fn Search.best(self, shortcut_from: Int = many_categories) -> Selection {
  claim if succeeds {
    result.scores.size == @settings.size
      and every term, scores in result.scores { @is_winner(result.trial, term, scores) }
  }

  empty = @empty()

  // Going by strength keeps the order of the declarations from deciding anything but ties. The sort
  // is stable, so a term comes before its categories.
  var alone = List<Score>()
  for at in 0..@settings.size {
    term = @term_of(at)
    alone.push(if term < at { alone[term] } else { @review(empty, at, may_split: false).0.score })
  }

  strongest_first = alone.sorted_indexes((a, b) => a < b)
  shared = @best_from(empty, empty, strongest_first, may_split: false)
  if @splits.is_empty() { return shared }
  var search = @with_shortcut(strongest_first, shortcut_from)
  found = search.best_from(shared.trial, empty, strongest_first, may_split: true).trial

  // The scores that are reported all come from refits.
  search.may_estimate = false
  search.improve(found, strongest_first, may_split: true)
}

fn Search.empty(self) -> Trial {
  Trial {
    choices: List.filled(@settings.size, 0),
    curves: List.filled(@settings.size, List<F64>()),
    explained: 0.0,
    score: @scorer.score(0.0, 0.0, 0),
  }
}

// The best fit that has no other term.
pub fn Search.alone(self, term: Int) -> Trial {
  @improve(@empty(), [term] + @categories_of(term), may_split: true).trial
}

// Building up from a start misses inputs that only matter together, and cutting down from
// everything can leave a stand-in where the real input should be. So this tries both.
fn Search.best_from(self, start: Trial, empty: Trial, order: [Int], may_split: Bool) -> Selection {
  claim if succeeds {
    result.scores.size == @settings.size and every term in order {
      result.scores.get(term) is some(scores) and @is_winner(result.trial, term, scores)
    }
  }

  built_up = @improve(start, order, may_split)
  cut_down = @improve(@fullest(empty, order, may_split), order.reversed(), may_split)
  var best = if cut_down.trial.score < built_up.trial.score { cut_down } else { built_up }
  loop {
    var better = @simplify(best.trial, order)
    if better.score >= best.trial.score { better = @loosen_pairs(best.trial, order, may_split) }
    if better.score >= best.trial.score { return best }
    best = @improve(better, order, may_split)
  }
}

// A review holds the other terms' settings still, so it can leave a term with a bend that another
// would draw better. This tries each term straight and absent, and lets its stand-ins adapt.
fn Search.simplify(self, take best: Trial, order: [Int]) -> Trial {
  for term in order.reversed() {
    if @is_split(best, term) {
      best = @unsplit(best, term, order)
      continue
    }

    if @apart.has(term) { continue }
    for choice, setting in @settings[term] {
      if setting.shape == :curved or choice >= best.choices[term] { break }
      simpler = @attempt(best, term, choice) else panic("a simpler shape needs less room")
      adapted =
        @adapt(simpler, @stand_ins(best, term, order), best.score, may_split: false) else continue
      if adapted.score < best.score { best = adapted }
    }
  }

  best
}

// Lets these components choose again. That takes many refits, so one comes first, and the result is
// none if they couldn't beat the score even with all their flexibility for free.
fn Search.adapt(self, trial: Trial, components: [Int], to_beat: Score, may_split: Bool) -> Trial? {
  var loosest = copy trial.choices, unpaid = copy trial.choices
  for at in components {
    loosest[at] = if may_split and @splits.has(at) { @settings[at].size - 1 } else { @loosest(at) }
    unpaid[at] = 0
  }

  if @refit(trial, loosest) is some(most) and @score(unpaid, most.explained) >= to_beat {
    return none
  }

  @improve(trial, components, may_split).trial
}

// The other terms that could draw the most of this one's curve, in the given order.
fn Search.stand_ins(self, trial: Trial, term: Int, order: [Int]) -> List<Int> {
  others = order.filter(other => {
    other != term and not @is_split(trial, other) and not @is_dormant(trial, other)
  })

  closest_first = others.sorted_by(other => {
    projection = @backfitter.project(other, [term], trial.curves)
    -math.dot(projection, projection)
  })

  others.filter(other => closest_first.first_items(stand_in_count).has(other))
}

// Gives each term its most flexible shape, as far as there are rows for that.
fn Search.fullest(self, take trial: Trial, order: [Int], may_split: Bool) -> Trial {
  first_after_absent = 1
  for term in order {
    choice = if may_split and @splits.has(term) {
      @settings[term].size - 1
    } else {
      @likeliest_curve(trial, term) else first_after_absent
    }

    if @attempt(trial, term, choice) is some(fuller) { trial = fuller }
  }

  // The last change may have been an estimate.
  @refit(trial, trial.choices) else panic("there was room for it")
}

// Reviews these terms until a whole round changes nothing, so their scores are of the final fit.
// Each change lowers the score or simplifies a term at the same score, so that round does come.
fn Search.improve(self, take trial: Trial, order: [Int], may_split: Bool) -> Selection {
  claim if succeeds {
    result.scores.size == @settings.size and every term in order {
      result.scores.get(term) is some(scores) and @is_winner(result.trial, term, scores)
    }
  }

  var scores = List.filled(@settings.size, Scores { absent: trial.score })
  loop {
    var is_settled = true
    for at, term in order {
      // Until something changes, each term that's been reviewed is the winner in this very trial.
      invariant if is_settled {
        every done in order[..at] {
          scores.get(done) is some(its) and @is_winner(trial, done, its)
        }
      }

      choice_before = trial.choices[term]

      // allow(may-not-terminate): a review comes back here only for categories, which never split.
      (trial, scores[term]) = @review(trial, term, may_split)
      if trial.choices[term] != choice_before { is_settled = false }
    }

    if is_settled { return Selection { trial, scores } }
  }
}

// Tries a term in each of its shapes, and returns the winning fit and all their scores.
fn Search.review(self, current: Trial, term: Int, may_split: Bool) -> (Trial, Scores) {
  claim if succeeds { @is_winner(result.0, term, result.1) }
  claim if succeeds { is_kept_unless_changed(current, result.0, term) }

  by_shape = Shape.all.map(shape => @best_in(current, term, shape, may_split))
  scores = Scores {
    absent: by_shape[Int(Shape.absent)]?.score else panic("dropping a term needs no room"),
    straight: by_shape[Int(Shape.straight)]?.score,
    categorical: by_shape[Int(Shape.categorical)]?.score,
    curved: by_shape[Int(Shape.curved)]?.score,
    split: by_shape[Int(Shape.split)]?.score,
  }

  (by_shape[Int(scores.winner())] else panic("the winner has a score"), scores)
}

fn Search.best_in(self, current: Trial, term: Int, shape: Shape, may_split: Bool) -> Trial? {
  claim if succeeds and result is some(trial) {
    @shape_in(trial, term) == shape and is_kept_unless_changed(current, trial, term)
  }

  match shape {
    :absent | :straight | :categorical =>
      @attempt(current, term, try @settings[term].find_where(setting => setting.shape == shape))
    :curved => @best_curve(current, term)
    :split => @best_split(current, term, may_split)
  }
}

// Starts from the likeliest stiffness, and then loosens or stiffens the curve while that helps.
fn Search.best_curve(self, current: Trial, term: Int) -> Trial? {
  claim if succeeds and result is some(trial) {
    @shape_in(trial, term) == :curved and is_kept_unless_changed(current, trial, term)
  }

  var best = try @attempt(current, term, try @likeliest_curve(current, term))
  if @is_curved(term, current.choices[term]) and current.score <= best.score { best = current }
  start = best.choices[term]
  for direction in [1, -1] {
    // With nothing to refit around it, the likeliest stiffness is the best.
    if @apart.has(term) { break }
    while @is_curved(term, best.choices[term] + direction) {
      neighbor = @attempt(best, term, best.choices[term] + direction) else break
      if neighbor.score < best.score { best = neighbor } else { break }
    }

    if best.choices[term] != start { break }
  }

  // Coming back to the same choice changes only the rounding. `improve` wouldn't count that as a
  // change, and would keep the other terms' scores against a fit that had been replaced.
  if best.choices[term] == current.choices[term] { current } else { best }
}

fn Search.is_curved(self, term: Int, choice: Int) -> Bool {
  @settings[term].get(choice)?.shape == :curved
}

// The curved setting that would score best if the other terms stayed as they are. That needs no
// refitting, so every stiffness can be tried.
fn Search.likeliest_curve(self, current: Trial, term: Int) -> Int? {
  claim if result is some(choice) { @is_curved(term, choice) }

  if @is_dormant(current, term) { return none }
  var others = copy current.curves
  own = [term] + @categories_of(term)
  for at in own { others[at].clear() }
  choices = @choices_without(current, term)
  base = Tally {
    explained: current.explained - own.sum(at => {
      if current.curves[at].is_empty() { return 0.0 }
      gain_of(current.curves[at], @backfitter.left_for(at, others))
    }),
    freedom: @freedom(choices),
    steps: @steps(choices),
  }

  var best: Int? = none, best_score = F64.infinity()
  for choice, option in tallies(@settings[term], @backfitter.left_for(term, others), 1.0) {
    if not @is_curved(term, choice) { continue }
    score = base.plus(option).score(@scorer)
    if score < best_score { (best, best_score) = (choice, score) }
  }

  best
}

// How much of a target's sum of squares a curve explains, given the target's projection.
fn gain_of(curve: [F64], projection: [F64]) -> F64 {
  2.0 * math.dot(curve, projection[..curve.size]) - math.dot(curve, curve)
}

// Two copies of a curve would only share its work, and so be smoothed less than any curve may be.
// On data with hardly any noise, that would score well.
fn Search.has_curved_copy(self, current: Trial, term: Int) -> Bool {
  @backfitter.copies[term].any(other => @is_curved(other, current.choices[other]))
}

// Whether the shape that a copy of the term has rules out this one.
fn Search.is_ruled_out(self, trial: Trial, term: Int, shape: Shape) -> Bool {
  if shape == :curved and @has_curved_copy(trial, term) { return true }
  if @clashes_with_copy(trial, term, shape) { return true }

  // Two lines would grow huge and opposite, to draw the rounding between them.
  shape is :straight | :curved
    and @backfitter.coarse_copies[term].any(other => not trial.curves[other].is_empty())
}

// Changes one term's setting and refits them all. Returns none if there's no such setting, there
// are too few rows for it, it clashes with a copy, or it's for a category of a term that isn't
// split.
fn Search.attempt(self, current: Trial, term: Int, choice: Int) -> Trial? {
  claim if succeeds and result is some(trial) {
    trial.choices.get(term) == choice and is_kept_unless_changed(current, trial, term)
  }

  if current.choices[term] == choice { return current }
  setting = try @settings[term].get(choice)
  if @is_dormant(current, term) or @is_ruled_out(current, term, setting.shape) { return none }

  var choices = @choices_without(current, term)
  choices[term] = choice
  if @may_estimate and @apart.has(term) {
    estimate = try @estimate(current, term, choices)
    if estimate.score > current.score { return estimate }
  }

  @refit(current, choices)
}

// The trial's choices, with this term and any categories of it absent.
fn Search.choices_without(self, trial: Trial, term: Int) -> List<Int> {
  var choices = copy trial.choices
  choices[term] = 0
  for category in @categories_of(term) { choices[category] = 0 }
  choices
}

// Fits these choices, starting from the curves that keep theirs. It's none if the rows are too few.
fn Search.refit(self, current: Trial, take choices: List<Int>) -> Trial? {
  claim if succeeds and result is some(trial) { trial.choices == old choices }

  if not @scorer.has_room_for(@freedom(choices)) { return none }
  shrinkage = List.filled_by(choices.size, i => @settings[i][choices[i]].shrinkage)
  start = List.filled_by(choices.size, i => {
    if choices[i] == current.choices[i] { current.curves[i] } else { shrinkage[i].map(_ => 0.0) }
  })

  (curves, explained) = @backfitter.fit(shrinkage, start)
  Trial { score: @score(choices, explained), choices, curves, explained }
}

fn Search.freedom(self, choices: [Int]) -> F64 {
  math.sum_of_pairs(@settings, choices, (settings, choice) => settings[choice].freedom)
}

fn Search.steps(self, choices: [Int]) -> Int {
  var steps = 0
  for term, choice in choices { steps += @settings[term][choice].shape.steps }
  steps
}

fn Search.score(self, choices: [Int], explained: F64) -> Score {
  @scorer.score(explained, @freedom(choices), @steps(choices))
}

// The trial gives the term the shape that won its comparison, and is the fit that got that score.
pub spec fn Search.is_winner(self, trial: Trial, term: Int, scores: Scores) -> Bool {
  @shape_in(trial, term) == scores.winner() and scores.of(scores.winner()) == trial.score
}

pub spec fn Search.shape_in(self, trial: Trial, term: Int) -> Shape? {
  (try @settings.get(term)).get(try trial.choices.get(term))?.shape
}

spec fn is_kept_unless_changed(before: Trial, after: Trial, term: Int) -> Bool {
  before.choices.get(term) != after.choices.get(term) or identical(before, after)
}
