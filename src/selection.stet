// Searches for the settings that give the best penalized score.
part copies, layout, pairing, shortcut, splitting, too_alike

import math
import ./backfit { Backfitter, ByComponent, overlap_error }
import ./score { Score, Scorer, Scores, Shape }
import ./setting { Choice, Setting, absent_choice, stiffest_choice }
import ./tally { Tally, best_choices, tallies }

// How many other components may change their settings to make up for one that's simplified. Letting
// them all would multiply the search's time by the number of components.
const stand_in_count = 3

// It chooses a setting for each component, which is a term or a category (see components.stet).
pub data Search {
  // The searches that `with_effort` makes all share it.
  backfitter: Frozen<Backfitter>,
  scorer: Scorer,
  // For each component, the settings that it may have.
  settings: List<List<Setting>>,
  // The terms that may be split.
  splits: Map<Int, Split>,
  // For each component, the others that limit its shapes. See copies.stet.
  copies: List<List<CopyOf>>,
  // The components that get less than the full effort. See shortcut.stet.
  efforts: Map<Int, Effort> = Map(),
}

pub fn Search.new(
  take backfitter: Backfitter,
  scorer: Scorer,
  take settings: List<List<Setting>>,
  take splits: Map<Int, Split>,
) -> Search {
  claim identical(result.settings, old settings)

  copies = find_copies(backfitter, splits)
  Search { backfitter: Frozen.of(backfitter), scorer, settings, splits, copies }
}

// A fit, with a choice for each component. It's settled, unless it's the estimate of a change that
// lost.
pub data Trial { choices: List<Choice>, curves: ByComponent, explained: F64, score: Score }

// The best fit that was found, and how each component's other shapes compare with it.
pub data Selection { trial: Trial, scores: List<Scores> }

// It finds the best model without splits first, so that a split has that model to beat.
pub fn Search.best(self, shortcut_from: Int = many_categories) -> Selection {
  claim if succeeds {
    result.scores.size == @settings.size
      and every component, scores in result.scores { @is_winner(result.trial, component, scores) }
  }

  empty = @empty()

  // Going by strength keeps the order of the declarations from deciding anything but ties. The sort
  // is stable, so a term comes before its categories.
  var alone = List<Score>()
  for component in 0..@settings.size {
    term = @term_of(component)
    alone.push(
      if term < component { alone[term] } else { @review(empty, term, may_split: false).0.score }
    )
  }

  strongest_first = alone.sorted_indexes((a, b) => a < b)
  shared = @best_from(empty, empty, strongest_first, may_split: false)
  if @splits.is_empty() { return shared }
  apart = @categories_apart(strongest_first, shortcut_from)
  found =
    @with_effort(:quick, apart).best_from(shared.trial, empty, strongest_first, may_split: true)
  @with_effort(:reported, apart).improve(found.trial, strongest_first, may_split: true)
}

fn Search.empty(self) -> Trial {
  Trial {
    choices: List.filled(@settings.size, absent_choice),
    curves: List.filled(@settings.size, List<F64>()),
    explained: 0.0,
    score: @scorer.score(0.0, 0.0, 0),
  }
}

// The best fit that has no other term.
pub fn Search.alone(self, term: Int) -> Trial {
  @improve(@empty(), @with_categories(term), may_split: true).trial
}

// Building up from a start misses inputs that only matter together, and cutting down from
// everything can leave a stand-in where the real input should be. So this tries both.
fn Search.best_from(self, start: Trial, empty: Trial, order: [Int], may_split: Bool) -> Selection {
  claim if succeeds {
    result.scores.size == @settings.size and every component in order {
      result.scores.get(component) is some(scores) and @is_winner(result.trial, component, scores)
    }
  }

  built_up = @improve(start, order, may_split)
  cut_down = @improve(@fullest(empty, order, may_split), order.reversed(), may_split)
  var best = if cut_down.trial.score < built_up.trial.score { cut_down } else { built_up }
  loop {
    var better = @simplify(best.trial, order)
    if better.score >= best.trial.score { better = @loosen_pairs(best.trial, order, may_split) }
    if better.score >= best.trial.score { return best }
    best = @improve(better, order, may_split)
  }
}

// A review holds the others' settings still, so it can leave a component with a bend that another
// would draw better. This tries each one straight and absent, and lets its stand-ins adapt.
fn Search.simplify(self, take best: Trial, order: [Int]) -> Trial {
  for component in order.reversed() {
    if @is_split(best, component) {
      best = @unsplit(best, component, order)
      continue
    }

    if not @effort(component).tries_stand_ins { continue }
    for choice, setting in @settings[component] {
      if setting.shape == :curved or choice >= best.choices[component] { break }
      simpler = @attempt(best, component, choice) else panic("a simpler shape needs less room")
      adapted = @adapt(simpler, @stand_ins(best, component, order), best.score, may_split: false)
        else continue
      if adapted.score < best.score { best = adapted }
    }
  }

  best
}

// Lets these components choose again. That takes many refits, so one comes first, and the result is
// none if they couldn't beat the score even with all their flexibility for free.
fn Search.adapt(self, trial: Trial, components: [Int], to_beat: Score, may_split: Bool) -> Trial? {
  var loosest = copy trial.choices, unpaid = copy trial.choices
  for component in components {
    loosest[component] = @split_choice(component, may_split) else @loosest(component)
    unpaid[component] = absent_choice
  }

  if @refit(trial, loosest) is some(most) and @score(unpaid, most.explained) >= to_beat {
    return none
  }

  @improve(trial, components, may_split).trial
}

// The other components that could draw the most of this one's curve, in the given order.
fn Search.stand_ins(self, trial: Trial, component: Int, order: [Int]) -> List<Int> {
  others = order.filter(other => {
    other != component and not @is_split(trial, other) and not @is_dormant(trial, other)
  })

  closest_first = others.sorted_by(other => {
    projection = @backfitter.project(other, [component], trial.curves)
    -math.dot(projection, projection)
  })

  others.filter(other => closest_first.first_items(stand_in_count).has(other))
}

// Gives each component its most flexible shape, as far as there are rows for that.
fn Search.fullest(self, take trial: Trial, order: [Int], may_split: Bool) -> Trial {
  for component in order {
    choice = @split_choice(component, may_split)
      else @likeliest_curve(trial, component)
      else stiffest_choice
    if @attempt(trial, component, choice) is some(fuller) { trial = fuller }
  }

  // The last change may have been an estimate.
  @refit(trial, trial.choices) else panic("there was room for it")
}

// Reviews these components until a whole round changes nothing, so their scores are of the final
// fit. Each change lowers the score or simplifies one at the same score, so that round does come.
fn Search.improve(self, take trial: Trial, order: [Int], may_split: Bool) -> Selection {
  claim if succeeds {
    result.scores.size == @settings.size and every component in order {
      result.scores.get(component) is some(scores) and @is_winner(result.trial, component, scores)
    }
  }

  var scores = List.filled(@settings.size, Scores { absent: trial.score })
  loop {
    var is_settled = true
    for i, component in order {
      // Until something changes, each one that's been reviewed is the winner in this very trial.
      invariant if is_settled {
        every done in order[..i] {
          scores.get(done) is some(its) and @is_winner(trial, done, its)
        }
      }

      choice_before = trial.choices[component]

      // allow(may-not-terminate): a review comes back here only for categories, which never split.
      (trial, scores[component]) = @review(trial, component, may_split)
      if trial.choices[component] != choice_before { is_settled = false }
    }

    if is_settled { return Selection { trial, scores } }
  }
}

// Tries a component in each of its shapes, and returns the winning fit and all their scores.
fn Search.review(self, current: Trial, component: Int, may_split: Bool) -> (Trial, Scores) {
  claim if succeeds { @is_winner(result.0, component, result.1) }
  claim if succeeds { is_kept_unless_changed(current, result.0, component) }

  by_shape = Shape.all.map(shape => @best_in(current, component, shape, may_split))
  scores = Scores {
    absent: by_shape[Int(Shape.absent)]?.score else panic("dropping a component needs no room"),
    straight: by_shape[Int(Shape.straight)]?.score,
    categorical: by_shape[Int(Shape.categorical)]?.score,
    curved: by_shape[Int(Shape.curved)]?.score,
    split: by_shape[Int(Shape.split)]?.score,
  }

  (by_shape[Int(scores.winner())] else panic("the winner has a score"), scores)
}

fn Search.best_in(self, current: Trial, component: Int, shape: Shape, may_split: Bool) -> Trial? {
  claim if succeeds and result is some(trial) {
    @shape_in(trial, component) == shape and is_kept_unless_changed(current, trial, component)
  }

  match shape {
    :absent | :straight | :categorical =>
      @attempt(current, component, try @choice_of(component, shape))
    :curved => @best_curve(current, component)
    :split => @best_split(current, component, may_split)
  }
}

// Starts from the likeliest stiffness, or the current one if that scores as well.
fn Search.best_curve(self, current: Trial, component: Int) -> Trial? {
  claim if succeeds and result is some(trial) {
    @shape_in(trial, component) == :curved and is_kept_unless_changed(current, trial, component)
  }

  var best = try @attempt(current, component, try @likeliest_curve(current, component))
  if @is_curved(component, current.choices[component]) and current.score <= best.score {
    best = current
  }

  if @effort(component).tunes_stiffness { best = @tune(best, component) }

  // Coming back to the same choice changes only the rounding. `improve` wouldn't count that as a
  // change, and would keep the other components' scores against a fit that had been replaced.
  if best.choices[component] == current.choices[component] { current } else { best }
}

// Loosens a curve while that helps, or else stiffens it.
fn Search.tune(self, take best: Trial, component: Int) -> Trial {
  claim if succeeds and @shape_in(old best, component) == :curved {
    @shape_in(result, component) == :curved
  }

  start = best.choices[component]
  for direction in [1, -1] {
    while @is_curved(component, best.choices[component] + direction) {
      neighbor = @attempt(best, component, best.choices[component] + direction) else break
      if neighbor.score < best.score { best = neighbor } else { break }
    }

    if best.choices[component] != start { break }
  }

  best
}

// The curved setting that would score best if the other components stayed as they are. That needs
// no refitting, so every stiffness can be tried.
fn Search.likeliest_curve(self, current: Trial, component: Int) -> Choice? {
  claim if result is some(choice) { @is_curved(component, choice) }

  if @is_dormant(current, component) { return none }
  var others = copy current.curves
  own = @with_categories(component)
  for at in own { others[at].clear() }
  lost = own.sum(at => {
    if current.curves[at].is_empty() { return 0.0 }
    gain_of(current.curves[at], @backfitter.left_for(at, others))
  })

  base = @tally(@choices_without(current, [component]), current.explained - lost)
  options = tallies(@settings[component], @backfitter.left_for(component, others), 1.0)
  var best: Choice? = none, best_score = F64.infinity()
  for choice, option in options {
    if not @is_curved(component, choice) { continue }
    score = base.plus(option).score(@scorer)
    if score < best_score { (best, best_score) = (choice, score) }
  }

  best
}

// How much of a target's sum of squares a curve explains, given the target's projection.
fn gain_of(curve: [F64], projection: [F64]) -> F64 {
  2.0 * math.dot(curve, projection[..curve.size]) - math.dot(curve, curve)
}

// Changes one component's setting, and scores the result. Returns none if there's no such setting,
// there are too few rows for it, it clashes with a copy, or it's for a category of a term that
// isn't split.
fn Search.attempt(self, current: Trial, component: Int, choice: Choice) -> Trial? {
  claim if succeeds and result is some(trial) {
    trial.choices.get(component) == choice and is_kept_unless_changed(current, trial, component)
  }

  if current.choices[component] == choice { return current }
  setting = try @settings[component].get(choice)
  if @is_dormant(current, component) or @is_ruled_out(current, component, setting.shape) {
    return none
  }

  var choices = @choices_without(current, [component])
  choices[component] = choice
  @judge(current, component, choices)
}

// Fits these choices, starting from the curves that keep theirs. It's none if the rows are too few.
fn Search.refit(self, current: Trial, take choices: List<Choice>) -> Trial? {
  claim if succeeds and result is some(trial) { trial.choices == old choices }

  if not @scorer.has_room_for(@freedom(choices)) { return none }
  shrinkage = List.filled_by(choices.size, i => @settings[i][choices[i]].shrinkage)
  start = List.filled_by(choices.size, i => {
    if choices[i] == current.choices[i] { current.curves[i] } else { shrinkage[i].map(_ => 0.0) }
  })

  (curves, explained) = @backfitter.fit(shrinkage, start)
  Trial { score: @score(choices, explained), choices, curves, explained }
}

fn Search.freedom(self, choices: [Choice]) -> F64 {
  math.sum_of_pairs(@settings, choices, (settings, choice) => settings[choice].freedom)
}

fn Search.steps(self, choices: [Choice]) -> Int {
  var steps = 0
  for component, choice in choices { steps += @settings[component][choice].shape.steps }
  steps
}

fn Search.tally(self, choices: [Choice], explained: F64) -> Tally {
  Tally { explained, freedom: @freedom(choices), steps: @steps(choices) }
}

fn Search.score(self, choices: [Choice], explained: F64) -> Score {
  @scorer.score(explained, @freedom(choices), @steps(choices))
}

// The trial gives the component the shape that won its comparison, and is the fit that got that
// score.
pub spec fn Search.is_winner(self, trial: Trial, component: Int, scores: Scores) -> Bool {
  @shape_in(trial, component) == scores.winner() and scores.of(scores.winner()) == trial.score
}

pub spec fn Search.shape_in(self, trial: Trial, component: Int) -> Shape? {
  (try @settings.get(component)).get(try trial.choices.get(component))?.shape
}

spec fn is_kept_unless_changed(before: Trial, after: Trial, component: Int) -> Bool {
  before.choices.get(component) != after.choices.get(component) or identical(before, after)
}
