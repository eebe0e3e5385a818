// The part of the search that finds its way among terms, categories and their settings.
part of selection

// A term that may be split has a component for each of its categories, besides its own. They're all
// absent unless its own has the setting :split, which draws nothing.
pub data Split { column: Text, categories: List<Int> }

// There are none unless the component is a term that may be split.
pub fn Search.categories_of(self, component: Int) -> [Int] {
  if @splits.get(component) is some(split) { split.categories } else { [] }
}

// Every component that could have a part in this one's effect, starting with itself.
pub fn Search.with_categories(self, component: Int) -> List<Int> {
  [component] + @categories_of(component)
}

// The components that draw a term's effect.
fn Search.drawing(self, term: Int, if_split: Bool) -> List<Int> {
  if if_split and @splits.has(term) { copy @categories_of(term) } else { [term] }
}

// The term that a component belongs to, which for a term is itself.
fn Search.term_of(self, component: Int) -> Int {
  for term, split in @splits {
    if split.categories.has(component) { return term }
  }

  component
}

fn Search.terms_among(self, components: [Int]) -> List<Int> {
  components.filter(at => @term_of(at) == at)
}

// The first choice that has this shape.
fn Search.choice_of(self, component: Int, shape: Shape) -> Choice? {
  @settings[component].find_where(setting => setting.shape == shape)
}

// There's none unless splits are being tried, and the component is a term that can have one.
fn Search.split_choice(self, component: Int, may_split: Bool) -> Choice? {
  if may_split { @choice_of(component, :split) } else { none }
}

// The most flexible choice that isn't a split.
fn Search.loosest(self, component: Int) -> Choice {
  @settings[component].find_last_where(setting => setting.shape != :split)
    else panic("absent is always a setting")
}

fn Search.is_curved(self, component: Int, choice: Choice) -> Bool {
  @settings[component].get(choice)?.shape == :curved
}

pub fn Search.shape_of(self, trial: Trial, component: Int) -> Shape {
  @settings[component][trial.choices[component]].shape
}

pub fn Search.is_kept(self, trial: Trial, component: Int) -> Bool {
  @shape_of(trial, component) != :absent
}

fn Search.is_split(self, trial: Trial, component: Int) -> Bool {
  @shape_of(trial, component) == :split
}

// Whether it's a category of a term that isn't split.
fn Search.is_dormant(self, trial: Trial, component: Int) -> Bool {
  term = @term_of(component)
  term != component and not @is_split(trial, term)
}

// The trial's choices, with these components and any categories of them absent.
fn Search.choices_without(self, trial: Trial, components: [Int]) -> List<Choice> {
  var choices = copy trial.choices
  for component in components {
    for at in @with_categories(component) { choices[at] = absent_choice }
  }

  choices
}
