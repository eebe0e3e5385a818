// Lays out what the search treats as terms: first the declared ones, and then the categories of
// those that may be split.
import ./category { Category, categories_of }
import ./dataset { Dataset }
import ./features { Features }
import ./problem { Problem }
import ./selection { Split }
import ./setting { Setting, settings_for, split_setting }
import ./term { Term, features_of, may_curve }

pub data Components {
  // One for each component.
  features: List<Features>,
  settings: List<List<Setting>>,
  // A list for each term, which is empty unless it may be split.
  categories: List<List<Category>>,
  splits: Map<Int, Split>,
}

pub fn Components.new(terms: [Term], rows: Dataset) -> Components fails Problem {
  require rows.row_count > 0

  var features = terms.map(term => features_of(term, rows))
  categories = terms.map(term => categories_of(term, rows))
  var settings = List.filled_by(terms.size, i => {
    shared = settings_for(features[i], may_curve(terms[i]))
    if categories[i].is_empty() { shared } else { shared + [split_setting] }
  })

  var splits = Map<Int, Split>()
  for i, term in terms {
    column = term.by_column else continue
    if categories[i].is_empty() { continue }
    locals = categories[i].map(category => Features.local(category.local))
    splits[i] = Split { column, categories: List.filled_by(locals.size, j => settings.size + j) }
    settings.append(locals.map(local => settings_for(local, may_curve(term))))
    features.append(locals)
  }

  Components { features, settings, categories, splits }
}
