// Finds the curves that another term could have drawn instead, which is known as concurvity.
import math
import ./backfit { ByComponent }
import ./category { Category }
import ./score { Scorer, Shape }
import ./selection { Search, Trial }
import ./tally { Tally, best_choices, tallies }
import ./term { Term }

// A curve with less than this share of the outcome's variance is rounding, which a fit with hardly
// any penalty may keep. There's nothing in it to imitate.
const least_variance = 1e-20

// A curve of the imitator can reproduce this share of the variance of the input's effect, so the
// data can hardly say which of them is responsible. Either may be absent, perhaps for just that
// reason. An absent input's effect is the one that it would have as the only term. If a category is
// named, this is about the effect in that category alone.
pub data Imitation { input: Text, imitator: Text, share: F64, category: Text? = none }

pub Imitation is Shown {
  fn text(self) -> Text {
    place = if @category is some(category) { "in {category}, " } else { "" }
    "{place}{@imitator} can imitate {(100.0 * @share).to_fixed(0)}% of the effect of {@input}"
  }
}

// A finished fit. There's a list of categories for each term.
pub data Fit {
  search: read Search,
  terms: [Term],
  categories: [List<Category>],
  best: read Trial,
  // For each term that the best fit leaves out, the fit that has no other term.
  alone: Map<Int, Trial>,
}

pub fn Fit.new(search: Search, terms: [Term], categories: [List<Category>], best: Trial) -> Fit {
  var alone = Map<Int, Trial>()
  for term in 0..terms.size {
    if not search.is_kept(best, term) { alone[term] = search.alone(term) }
  }

  Fit { search, terms, categories, best, alone }
}

// Returns every pair whose share reaches the threshold, with the closest first.
pub fn imitations(fit: Fit, threshold: F64) -> List<Imitation> {
  require fit.categories.size == fit.terms.size

  claim every term in 0..fit.terms.size {
    every other in 0..fit.terms.size { fit.is_told(result, threshold, term, other) }
  }

  claim every warning in result { warning.share >= threshold }
  claim every i in 1..result.size { result[i - 1].share >= result[i].share }

  var found = List<Imitation>()
  for term in 0..fit.terms.size {
    invariant every done in 0..term {
      every other in 0..fit.terms.size { fit.is_told(found, threshold, done, other) }
    }

    for other in 0..fit.terms.size {
      invariant every done in 0..other { fit.is_told(found, threshold, term, done) }

      if fit.is_judged(threshold, term, other) {
        found.append(fit.warnings_of_pair(threshold, term, other))
      }
    }
  }

  found.sorted_by(imitation => -imitation.share)
}

// Only a kept term can have taken an absent one's effect, and one warning is enough to say so.
fn Fit.is_judged(self, threshold: F64, term: Int, other: Int) -> Bool {
  require 0 <= term < @terms.size, 0 <= other < @terms.size, @categories.size == @terms.size

  if @is_kept(term) { return other != term }
  @is_kept(other) and @warnings_of_pair(threshold, other, term).is_empty()
}

fn Fit.is_kept(self, term: Int) -> Bool { @search.is_kept(@best, term) }

// One for the whole effect, or else one for each category where it can be imitated.
fn Fit.warnings_of_pair(self, threshold: F64, term: Int, other: Int) -> List<Imitation> {
  require 0 <= term < @terms.size, 0 <= other < @terms.size, @categories.size == @terms.size

  claim @has_warnings_due(result, threshold, term, other)
  claim every warning in result { warning.share >= threshold }

  whole = @imitation_of_whole(term, other)
  if whole.share >= threshold { return [whole] }
  List
    .filled_by(@categories[term].size, i => @imitation_in_category(term, i, other))
    .filter(imitation => imitation.share >= threshold)
}

fn Fit.imitation_of_whole(self, term: Int, other: Int) -> Imitation {
  share = @share(other, @target(term, @search.with_categories(term)))
  Imitation { input: @terms[term].input, imitator: @terms[other].input, share }
}

fn Fit.imitation_in_category(self, term: Int, i: Int, other: Int) -> Imitation {
  category = @categories[term][i]
  target = @target(term, [@search.categories_of(term)[i]])
  share = if @terms[other].by_column == @terms[term].by_column {
    @share_within(@search.categories_of(other)[i], target, category.values.size)
  } else {
    @share(other, target)
  }

  Imitation {
    input: @terms[term].input,
    imitator: @terms[other].input,
    share,
    category: category.name,
  }
}

// The sum of some components' curves in one fit, of which no two draw in the same row, and its sum
// of squares.
data Target { curves: read ByComponent, components: List<Int>, total: F64 }

// The components are the term's own. If it's absent, they're taken from the fit that it has alone.
fn Fit.target(self, term: Int, take components: List<Int>) -> Target {
  curves = if @alone.get(term) is some(trial) { trial.curves } else { @best.curves }
  Target { curves, total: components.sum(at => math.dot(curves[at], curves[at])), components }
}

// The imitating term has to earn its flexibility by the usual score. Otherwise, with few rows, any
// flexible term could imitate anything. That includes its split, if it's by a column.
fn Fit.share(self, term: Int, target: Target) -> F64 {
  if target.total < least_variance { return 0.0 }

  scorer = @scorer(@search.scorer.row_count)
  var rivals = @options(term, target)
  if @search.splits.get(term) is some(split) {
    base = Tally { explained: 0.0, freedom: 0.0, steps: Shape.split.steps }
    options = split.categories.map(category => @options(category, target))
    rivals.push(base.plus_chosen(options, best_choices(scorer, base, options)))
  }

  winning_share(rivals, scorer)
}

// For the imitator's own component in the target's category, which has this many rows. In the
// other rows both are 0, which mustn't earn a curve the freedom to pass through each of these.
fn Fit.share_within(self, category: Int, target: Target, row_count: Int) -> F64 {
  if target.total < least_variance { return 0.0 }

  options = @options(category, target)
  unbent = options.filter(option => option.steps < Shape.curved.steps)
  max(
    winning_share(options, @scorer(row_count)),
    winning_share(unbent, @scorer(@search.scorer.row_count)),
  )
}

// A stricter score would hide warnings from a careful user.
fn Fit.scorer(self, row_count: Int) -> Scorer {
  Scorer { row_count, strictness: min(@search.scorer.strictness, 1.0) }
}

// How each of a component's settings would imitate the target.
fn Fit.options(self, component: Int, target: Target) -> List<Tally> {
  projection = @search.backfitter.project(component, target.components, target.curves)
  tallies(@search.settings[component], projection, target.total)
}

fn winning_share(options: [Tally], scorer: Scorer) -> F64 {
  options.min_by(option => option.score(scorer))?.explained else panic("absent is always an option")
}

// The pair has the warnings that it's due. An absent effect is let off only if the other term is
// absent too, or if the pair has warnings the other way round.
spec fn Fit.is_told(self, warnings: [Imitation], threshold: F64, term: Int, other: Int) -> Bool {
  require 0 <= term < @terms.size, 0 <= other < @terms.size, @categories.size == @terms.size

  if @search.shape_in(@best, term) == :absent {
    if @search.shape_in(@best, other) == :absent { return true }
    if @warnings_of_pair(threshold, other, term).size > 0 { return true }
  }

  @has_warnings_due(warnings, threshold, term, other)
}

// If the other term, kept or not, can imitate enough of this one's effect, a warning says so. If it
// can't, a warning names each category where it can.
spec fn Fit.has_warnings_due(
  self,
  warnings: [Imitation],
  threshold: F64,
  term: Int,
  other: Int,
) -> Bool {
  require 0 <= term < @terms.size, 0 <= other < @terms.size, @categories.size == @terms.size

  if other == term { return true }
  if @imitation_of_whole(term, other) returns whole and whole.share >= threshold {
    return warnings.has(whole)
  }

  every i in 0..@categories[term].size {
    if @imitation_in_category(term, i, other) returns own and own.share >= threshold {
      warnings.has(own)
    }
  }
}
