// The part of the search that changes two terms at once. Two curves that nearly cancel have to be
// large and loose together, and loosening just one of them gains nothing.
part of selection

// Two terms are tried together if one can draw this share of some mode of the other.
const least_likeness = 0.5

// Each term is paired with at most this many others, or the trials would grow with the square of
// the number of terms.
const partner_count = 3

// The stiffnesses that are tried are this many settings apart. Reviews find those between.
const pair_stride = 3

// Tries each pair of alike terms equally far from their loosest, from there down to their stiffest.
fn Search.loosen_pairs(self, take best: Trial, order: [Int], may_split: Bool) -> Trial {
  for (a, b) in @alike_pairs(order, may_split) {
    components = @drawing(a, may_split) + @drawing(b, may_split)
    changed = [a, b] + components
    most = components.map(at => @loosest(at)).max() else panic("there are two terms")
    for stiffer in 0..most by pair_stride {
      var choices = @choices_without(best, [a, b])
      for term in [a, b] {
        if @split_choice(term, may_split) is some(split) { choices[term] = split }
      }

      for component in components {
        loosest = @loosest(component)
        choices[component] = min(max(loosest - stiffer, stiffest_choice), loosest)
      }

      trial = @refit(best, choices) else continue
      is_allowed = changed.all(at => not @is_ruled_out(trial, at, @shape_of(trial, at)))
      if is_allowed and trial.score < best.score { best = trial }
    }
  }

  best
}

// Pairs each term with the few that are most like it. With splits, one of them has to have a split.
fn Search.alike_pairs(self, order: [Int], may_split: Bool) -> List<(Int, Int)> {
  terms = @terms_among(order)
  var pairs = List<(Int, Int)>()
  for a in terms {
    if @choice_of(a, :curved) is none { continue }
    others = terms
      .filter(b => b != a and (not may_split or @splits.has(a) or @splits.has(b)))
      .map(b => (b, @backfitter.likeness(@drawing(a, may_split), @drawing(b, may_split))))
      .sorted_by(((_, likeness)) => -likeness)
    for (b, likeness) in others.first_items(partner_count) {
      if likeness >= least_likeness { pairs.push_unique((min(a, b), max(a, b))) }
    }
  }

  pairs
}
