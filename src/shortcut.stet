// Refitting every term to try one category's shape makes the time grow with the square of the
// categories. Most categories hardly overlap the other terms, which then hardly move. So the search
// judges those with the others held still, and refits when one changes.
part of selection

// A category stands apart if no other term can draw this share of any of its modes.
const most_entangled = 1.0 / 3.0

// With fewer categories than this, refitting is quick enough.
const many_categories = 10

// The same search, with the shortcut for terms that have at least this many categories.
fn Search.with_shortcut(self, order: [Int], fewest: Int) -> Search {
  claim identical(result.settings, @settings)

  terms = @terms_among(order)
  var apart = Set<Int>()
  for term, split in @splits {
    if split.categories.size < fewest { continue }
    for category in split.categories {
      is_apart = terms.all(other => {
        other == term or @backfitter.likeness([category], @with_categories(other)) < most_entangled
      })

      if is_apart { apart.add(category) }
    }
  }

  Search { ..self, apart, may_estimate: true }
}

// Changes one category's setting, and refits only that category.
fn Search.estimate(self, current: Trial, category: Int, take choices: List<Choice>) -> Trial? {
  claim if result is some(trial) { trial.choices == old choices }

  if not @scorer.has_room_for(@freedom(choices)) { return none }
  setting = @settings[category][choices[category]]
  left = @backfitter.left_for(category, current.curves)
  explained = current.explained - gain_of(current.curves[category], left) + setting.gain(left)
  var curves = copy current.curves
  curves[category] = List.filled_by(setting.shrinkage.size, i => setting.shrinkage[i] * left[i])
  Trial { score: @score(choices, explained), choices, curves, explained }
}
