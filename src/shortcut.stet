// Refitting every term to try one category's shape makes the time grow with the square of the
// categories. Most categories hardly overlap the other terms, which then hardly move. So the search
// judges those with the others held still, and refits when one changes.
part of selection

// A category stands apart if no other term can draw this share of any of its modes.
const most_entangled = 1.0 / 3.0

// With fewer categories than this, refitting is quick enough.
const many_categories = 10

// How much refitting the search spends on a component. Each gets :full unless it stands apart. Then
// no stand-in could make up for it, and with nothing to refit around it, its likeliest stiffness is
// its best. It gets :quick while the search explores, and :reported once its scores have to be
// exact.
pub table Effort | tries_stand_ins: Bool | tunes_stiffness: Bool | estimates_losses: Bool {
  full           | true                  | true                  | false
  quick          | false                 | false                 | true
  reported       | false                 | false                 | false
}

fn Search.effort(self, component: Int) -> Effort { @efforts.get(component) else :full }

// The same search, but with this effort for these categories.
fn Search.with_effort(self, effort: Effort, categories: [Int]) -> Search {
  claim identical(result.settings, @settings)

  Search { ..self, efforts: Map.of(categories, category => (category, effort)) }
}

// Only terms that have at least `fewest` categories are looked at.
fn Search.categories_apart(self, order: [Int], fewest: Int) -> List<Int> {
  terms = @terms_among(order)
  var apart = List<Int>()
  for term, split in @splits {
    if split.categories.size < fewest { continue }
    for category in split.categories {
      is_apart = terms.all(other => {
        other == term or @backfitter.likeness([category], @with_categories(other)) < most_entangled
      })

      if is_apart { apart.push(category) }
    }
  }

  apart
}

// Scores choices that change just this component, by a refit unless its effort allows less.
fn Search.judge(self, current: Trial, component: Int, take choices: List<Choice>) -> Trial? {
  claim if succeeds and result is some(trial) { trial.choices == old choices }

  if @effort(component).estimates_losses {
    estimate = try @estimate(current, component, choices)
    if estimate.score > current.score { return estimate }
  }

  @refit(current, choices)
}

// Changes one category's setting, and refits only that category.
fn Search.estimate(self, current: Trial, category: Int, take choices: List<Choice>) -> Trial? {
  claim if result is some(trial) { trial.choices == old choices }

  if not @scorer.has_room_for(@freedom(choices)) { return none }
  setting = @settings[category][choices[category]]
  left = @backfitter.left_for(category, current.curves)
  explained = current.explained - gain_of(current.curves[category], left) + setting.gain(left)
  var curves = copy current.curves
  curves[category] = List.filled_by(setting.shrinkage.size, i => setting.shrinkage[i] * left[i])
  Trial { score: @score(choices, explained), choices, curves, explained }
}
