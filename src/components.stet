// Lays out the components, which are what the search and backfitting work on. Each declared term is
// one, at its own index. After those comes one for each category of each term that may be split.
//
// In that code, `term` always means a declared term, and `category` the component of a category.
// An index that may be either is called `component`, unless it lasts only a line or two.
import ./category { Category, are_categories_of, categories_of }
import ./dataset { Dataset }
import ./features { Features }
import ./problem { Problem }
import ./selection { Split }
import ./setting { Setting, settings_for, split_setting }
import ./term { Term, allows_shape, features_of, may_curve, suits }

pub data Components {
  // One for each component.
  features: Frozen<List<Features>>,
  settings: List<List<Setting>>,
  // A list for each term, which is empty unless it may be split.
  categories: List<List<Category>>,
  splits: Map<Int, Split>,
}

pub fn Components.new(terms: [Term], rows: Dataset) -> Components fails Problem {
  require rows.row_count > 0

  claim if succeeds {
    result.categories.size == terms.size and result.settings.size >= terms.size
  }

  claim if succeeds {
    every i, term in terms { result.suit(i, term, rows) }
  }

  var features = terms.map(term => features_of(term, rows))
  categories = terms.map(term => categories_of(term, rows))
  var settings = List.filled_by(terms.size, i => {
    shared = settings_for(features[i], may_curve(terms[i]))
    if categories[i].is_empty() { shared } else { shared + [split_setting] }
  })

  var splits = Map<Int, Split>()
  for i, term in terms {
    column = term.by_column else continue
    if categories[i].is_empty() { continue }
    locals = categories[i].map(category => Features.local(category.local))
    splits[i] = Split { column, categories: List.filled_by(locals.size, j => settings.size + j) }
    settings.append(locals.map(local => settings_for(local, may_curve(term))))
    features.append(locals)
  }

  Components { features: Frozen.of(features), settings, categories, splits }
}

// The i-th term's features, categories and settings are the ones that this declaration calls for.
pub spec fn Components.suit(self, i: Int, term: Term, rows: Dataset) -> Bool {
  @features.value.get(i) is some(features)
    and suits(features, term, rows)
    and @settings.get(i) is some(settings)
    and @categories.get(i) is some(categories)
    and settings.all(
      setting => allows_shape(term, setting.shape)
        and (setting.shape != :split or not categories.is_empty())
    )
    and (categories.is_empty() or are_categories_of(categories, term, rows))
    and if @splits.get(i) is some(split) { suits_split(split, term, @settings) }
}

spec fn suits_split(split: Split, term: Term, settings: [List<Setting>]) -> Bool {
  term.by_column == split.column and every at in split.categories {
    settings.get(at) is some(own) and every setting in own {
      setting.shape != :split and allows_shape(term, setting.shape)
    }
  }
}
