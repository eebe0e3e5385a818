// The rows of each category, for a term that may be split among them.
import ./dataset { Column, Dataset }
import ./features { Local }
import ./problem { Problem }
import ./term { Term, allows_basis, features_of, has_range }

// The values are those of the term's input, in the category's rows.
pub data Category { name: Text, values: List<F64>, local: Local }

// Returns them in the order that they first appear. There are none for a term that can't be split.
pub fn categories_of(term: Term, dataset: Dataset) -> List<Category> fails Problem {
  column = term.by_column else return []
  names = dataset.categories(column)
  members = List.filled_by(names.size, row => row).group_by(row => names[row])
  if members.size < 2 { return [] }

  xs = dataset.numbers(term.input)
  members.map((name, rows) => {
    values = rows.map(row => xs[row])
    own = Dataset([Column.numbers(term.input, values)])
    :spline(modes) = features_of(term, own) else panic("the input holds numbers")
    Category { name, values, local: Local { rows, modes } }
  })
}
