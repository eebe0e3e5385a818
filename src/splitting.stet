// The part of the search that decides whether a term is split.
part of selection

// A term that may be split has a component for each of its categories, besides its own. They're all
// absent unless its own has the setting :split, which draws nothing.
pub data Split { column: Text, categories: List<Int> }

pub fn Search.categories_of(self, term: Int) -> [Int] {
  if @splits.get(term) is some(split) { split.categories } else { [] }
}

// The term that a component belongs to.
fn Search.term_of(self, component: Int) -> Int {
  for term, split in @splits {
    if split.categories.has(component) { return term }
  }

  component
}

fn Search.is_split(self, trial: Trial, term: Int) -> Bool {
  @settings[term][trial.choices[term]].shape == :split
}

// Whether it's a category of a term that isn't split.
fn Search.is_dormant(self, trial: Trial, component: Int) -> Bool {
  term = @term_of(component)
  term != component and not @is_split(trial, term)
}

// Two copies that are by one column could share one effect's work, with one of them drawing what
// the categories have in common. So neither is kept while the other is split.
fn Search.clashes_with_copy(self, trial: Trial, term: Int, shape: Shape) -> Bool {
  split = @splits.get(term) else return false
  shape != :absent and @backfitter.copies[term].any(other => {
    @splits.get(other)?.column == split.column
      and trial.choices[other] != 0
      and (shape == :split or @is_split(trial, other))
  })
}

// Starts from the likeliest setting for each category, and then reviews each of them. A term that's
// split already is left as it is, since its categories get reviews of their own.
fn Search.best_split(self, current: Trial, term: Int, may_split: Bool) -> Trial? {
  claim if succeeds and result is some(trial) {
    @shape_in(trial, term) == :split and is_kept_unless_changed(current, trial, term)
  }

  choice = try @settings[term].find_where(setting => setting.shape == :split)
  if current.choices[term] == choice { return current }
  if not may_split or @clashes_with_copy(current, term, :split) { return none }
  start = try @refit(current, @likeliest_split(current, term, choice))
  best = @improve(start, @categories_of(term), may_split: false).trial
  if best.choices[term] != choice { panic("a category's review can't undo the split") }
  best
}

// The choices that would score best with this term split, if the others stayed as they are.
fn Search.likeliest_split(self, current: Trial, term: Int, choice: Int) -> List<Int> {
  var choices = copy current.choices, others = copy current.curves
  choices[term] = choice
  others[term].clear()
  base = Tally {
    explained: @backfitter.explained(others),
    freedom: @freedom(choices),
    steps: @steps(choices),
  }

  categories = @categories_of(term)
  options = categories.map(category => {
    may_curve = not @has_curved_copy(current, category)
    settings = @settings[category].filter(setting => may_curve or setting.shape != :curved)
    tallies(settings, @backfitter.left_for(category, others), 1.0)
  })

  for i, chosen in best_choices(@scorer, base, options) { choices[categories[i]] = chosen }
  choices
}

// Tries a split term in each shared shape, and lets all the other terms adapt. Its categorical term
// may be needed only by the split, and another term may draw the differences better.
fn Search.unsplit(self, take best: Trial, term: Int, order: [Int]) -> Trial {
  others = order.filter(other => @term_of(other) != term)
  var starts = [Shape.absent, :straight, :curved].filter_map(shape => {
    @best_in(best, term, shape, may_split: false)
  })

  // The others may have been drawing bends that a looser shared curve would take over.
  if @is_curved(term, @loosest(term)) and @attempt(best, term, @loosest(term)) is some(loose) {
    starts.push(loose)
  }

  for shared in starts {
    adapted = @adapt(shared, others, best.score, may_split: true) else continue
    retuned = @improve(adapted, [term], may_split: false).trial
    if retuned.score < best.score { best = retuned }
  }

  best
}
