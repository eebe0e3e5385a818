// The rows of each category, for a term that may be split among them.
import ./dataset { Column, Dataset }
import ./features { Local }
import ./problem { Problem }
import ./term { Term, allows_basis, features_of, has_range }

// The values are those of the term's input, in the category's rows.
pub data Category { name: Text, values: List<F64>, local: Local }

// Returns them in the order that they first appear. There are none for a term that can't be split.
pub fn categories_of(term: Term, dataset: Dataset) -> List<Category> fails Problem {
  claim if succeeds and not result.is_empty() { are_categories_of(result, term, dataset) }

  column = term.by_column else return []
  names = dataset.categories(column)
  members = rows_by_name(names)
  if members.size < 2 { return [] }

  xs = dataset.numbers(term.input)
  categories =
    List.filled_by(members.size, i => category_of(term, members.key_at(i), members.value_at(i), xs))
  prove every category in categories {
    identical(category.values, values_in(category.name, names, xs))
  }

  prove every name in names {
    any category in categories { category.name == name }
  }

  categories
}

fn rows_by_name(names: [Text]) -> Map<Text, List<Int>> {
  claim every name in names { result.has(name) }
  claim every name, rows in result { names.has(name) and identical(rows, rows_in(name, names)) }

  all = List.filled_by(names.size, row => row)
  prove identical(all, range_list(0, names.size))
  all.group_by(row => names[row])
}

// Its modes are those that the term would have if these were all the rows.
fn category_of(term: Term, name: Str, rows: [Int], xs: [F64]) -> Category fails Problem {
  claim if succeeds {
    result.name == name and identical(result.values, rows.map(row => xs.get(row) else 0.0))
  }

  claim if succeeds { result.suits(term) }

  values = rows.map(row => xs[row])
  own = Dataset([Column.numbers(term.input, values)])
  :spline(modes) = features_of(term, own) else panic("the input holds numbers")
  Category { name, values, local: Local { rows, modes } }
}

spec fn Category.suits(self, term: Term) -> Bool {
  has_range(term, @local.modes.basis.span, @values) and allows_basis(term, @local.modes.basis)
}

// They are the categories in the column, and each is made from just its own rows.
pub spec fn are_categories_of(categories: [Category], term: Term, dataset: Dataset) -> Bool {
  term.by_column is some(column)
    and dataset.categories(column) returns names
    and dataset.numbers(term.input) returns xs
    and categories.size >= 2
    and names.all(name => categories.any(category => category.name == name))
    and every category in categories {
      names.has(category.name)
        and identical(category.values, values_in(category.name, names, xs))
        and category.suits(term)
    }
}

// The numbers in the rows that have this category.
pub spec fn values_in(category: Str, names: [Text], xs: [F64]) -> [F64] {
  rows_in(category, names).map(row => xs.get(row) else 0.0)
}

spec fn rows_in(category: Str, names: [Text]) -> [Int] {
  range_list(0, names.size).filter(row => names[row] == category)
}
