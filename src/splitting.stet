// The part of the search that decides whether a term is split.
part of selection

// Starts from the likeliest setting for each category, and then reviews each of them. A term that's
// split already is left as it is, since its categories get reviews of their own.
fn Search.best_split(self, current: Trial, component: Int, may_split: Bool) -> Trial? {
  claim if succeeds and result is some(trial) {
    @shape_in(trial, component) == :split and is_kept_unless_changed(current, trial, component)
  }

  choice = try @choice_of(component, :split)
  if current.choices[component] == choice { return current }
  if not may_split or @is_ruled_out(current, component, :split) { return none }
  start = try @refit(current, @likeliest_split(current, component, choice))
  best = @improve(start, @categories_of(component), may_split: false).trial
  if best.choices[component] != choice { panic("a category's review can't undo the split") }
  best
}

// The choices that would score best with this term split, if the others stayed as they are.
fn Search.likeliest_split(self, current: Trial, term: Int, choice: Choice) -> List<Choice> {
  var choices = copy current.choices, others = copy current.curves
  choices[term] = choice
  others[term].clear()
  base = @tally(choices, @backfitter.explained(others))
  categories = @categories_of(term)
  options = categories.map(category => {
    may_curve = not @is_ruled_out(current, category, :curved)
    settings = @settings[category].filter(setting => may_curve or setting.shape != :curved)
    tallies(settings, @backfitter.left_for(category, others), 1.0)
  })

  for i, chosen in best_choices(@scorer, base, options) { choices[categories[i]] = chosen }
  choices
}

// Tries a split term in each shared shape, and lets all the other terms adapt. Its categorical term
// may be needed only by the split, and another term may draw the differences better.
fn Search.unsplit(self, take best: Trial, term: Int, order: [Int]) -> Trial {
  others = order.filter(other => @term_of(other) != term)
  var starts = [Shape.absent, :straight, :curved].filter_map(shape => {
    @best_in(best, term, shape, may_split: false)
  })

  // The others may have been drawing bends that a looser shared curve would take over.
  if @is_curved(term, @loosest(term)) and @attempt(best, term, @loosest(term)) is some(loose) {
    starts.push(loose)
  }

  for shared in starts {
    adapted = @adapt(shared, others, best.score, may_split: true) else continue
    retuned = @improve(adapted, [term], may_split: false).trial
    if retuned.score < best.score { best = retuned }
  }

  best
}
