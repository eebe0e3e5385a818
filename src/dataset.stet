// Named columns of data, checked once as they come in.
import ./problem { Problem }

pub type Values = numbers(List<F64>) | categories(List<Text>)

pub type Column { name: Text, values: Values }

// A column for the outcome, or for a smooth, straight or cyclic term.
pub fn Column.numbers(name: Str, take values: List<F64>) -> Column {
  Column { name, values: :numbers(values) }
}

// A column for a categorical term. Categories are compared exactly, so "Mon" isn't "mon".
pub fn Column.categories(name: Str, take values: List<Text>) -> Column {
  Column { name, values: :categories(values) }
}

fn Column.size(self) -> Size {
  match @values {
    :numbers(numbers) => numbers.size
    :categories(categories) => categories.size
  }
}

// Columns of the same length, with different names, whose numbers are all finite.
pub type Dataset { columns: Map<Text, Values>, pub readonly row_count: Size }

pub fn Dataset.new(take columns: List<Column>) -> Dataset fails Problem {
  row_count = columns.first()?.size() else 0
  var by_name = Map<Text, Values>()
  for column in take columns {
    if by_name.has(column.name) { fail :duplicate_column(column.name) }
    if column.size() != row_count { fail :uneven_column(column.name, column.size(), row_count) }
    if column.values is :numbers(numbers)
        and numbers.find_where(x => not x.is_finite()) is some(row) {
      fail :not_finite(column.name, row)
    }

    by_name[column.name] = take column.values
  }

  Dataset { columns: by_name, row_count }
}

pub fn Dataset.numbers(self, name: Str) -> [F64] fails Problem {
  values = @columns.get(name) else fail :missing_column(name)
  :numbers(numbers) = values else fail :expected_numbers(name)
  numbers
}

pub fn Dataset.categories(self, name: Str) -> [Text] fails Problem {
  values = @columns.get(name) else fail :missing_column(name)
  :categories(categories) = values else fail :expected_categories(name)
  categories
}

pub spec fn Dataset.category_at(self, name: Str, row: Int) -> Text? {
  if @columns.get(name) is some(:categories(categories)) { categories.get(row) } else { none }
}
