// Scores settings without refitting anything, by adding up what each explains and what it costs.
// That holds as long as the other terms stay as they are. The search uses it to guess where to
// start, and the warnings and the `:too_alike` refusal use it to judge what would earn its place.
import ./score { Scorer }
import ./setting { Choice, Setting, absent_choice, stiffest_choice }

// What a score is made from.
pub data Tally { explained: F64, freedom: F64, steps: Int }

// What each setting would add, for a target with this projection and this sum of squares.
pub fn tallies(settings: [Setting], projection: [F64], total: F64) -> List<Tally> {
  settings.map(setting => Tally {
    explained: setting.gain(projection) / total,
    freedom: setting.freedom,
    steps: setting.shape.steps,
  })
}

// It's infinite if there are too few rows.
pub fn Tally.score(self, scorer: Scorer) -> F64 {
  if not scorer.has_room_for(@freedom) { return F64.infinity() }
  scorer.score(@explained, @freedom, @steps)
}

pub fn Tally.plus(self, other: Tally) -> Tally {
  Tally {
    explained: @explained + other.explained,
    freedom: @freedom + other.freedom,
    steps: @steps + other.steps,
  }
}

// Each category has a list of options, as `settings_for` orders them, and a choice among them.
pub fn Tally.plus_chosen(self, options: [List<Tally>], choices: [Choice]) -> Tally {
  var sum = self
  for category, choice in choices { sum = sum.plus(options[category][choice]) }
  sum
}

// Chooses a setting for each of a term's categories. They share no rows, so their tallies add up.
//
// The less that's unexplained, the more a gain is worth. So categories may earn their shapes only
// together, and this starts from all of them absent, all at their stiffest and all at their
// loosest.
pub fn best_choices(scorer: Scorer, base: Tally, options: [List<Tally>]) -> List<Choice> {
  starts = [
    options.map(_ => absent_choice),
    options.map(its => min(stiffest_choice, its.size - 1)),
    options.map(its => its.size - 1),
  ]

  ends = starts.map(start => descend(scorer, base, options, start))
  ends.min_by(choices => base.plus_chosen(options, choices).score(scorer))
    else panic("there are three")
}

// Gives each category in turn its best option, until a whole round doesn't lower the score.
fn descend(
  scorer: Scorer,
  base: Tally,
  options: [List<Tally>],
  take choices: List<Choice>,
) -> List<Choice> {
  loop {
    var next = copy choices
    for category, its in options {
      next[category] = absent_choice
      others = base.plus_chosen(options, next)
      next[category] = its.find_min_by(option => others.plus(option).score(scorer))
        else panic("absent is always an option")
    }

    before = base.plus_chosen(options, choices).score(scorer)
    if base.plus_chosen(options, next).score(scorer) >= before { return choices }
    choices = next
  }
}
