// Named columns of data, checked once as they come in.
import ./problem { Problem }

pub type Values = numbers(List<F64>) | categories(List<Text>)

pub type Column { name: Text, values: Values }

// A column for the outcome, or for a smooth, straight or cyclic term.
pub fn Column.numbers(name: Str, take values: List<F64>) -> Column {
  Column { name, values: :numbers(values) }
}

// A column for a categorical term. Categories are compared exactly, so "Mon" isn't "mon".
pub fn Column.categories(name: Str, take values: List<Text>) -> Column {
  Column { name, values: :categories(values) }
}

fn Column.size(self) -> Size {
  match @values {
    :numbers(numbers) => numbers.size
    :categories(categories) => categories.size
  }
}

// Columns of the same length, with different names, whose numbers are all finite.
pub type Dataset { columns: Map<Text, Values>, pub readonly row_count: Size }
  claim every _, values in @columns { is_sound(values, @row_count) }

spec fn is_sound(values: Values, row_count: Int) -> Bool {
  match values {
    :numbers(numbers) => numbers.size == row_count and every x in numbers { x.is_finite() }
    :categories(categories) => categories.size == row_count
  }
}

spec fn is_acceptable(columns: [Column], i: Int) -> Bool {
  require 0 <= i < columns.size

  is_sound(columns[i].values, columns[0].size())
    and every earlier in columns[..i] { earlier.name != columns[i].name }
}

pub fn Dataset.new(take columns: List<Column>) -> Dataset fails Problem {
  spec given = old columns
  claim succeeds == every i in 0..given.size { is_acceptable(given, i) }
  claim if succeeds {
    every column in given {
      identical(result.columns.get(column.name), some(column.values))
    }
  }

  row_count = columns.first()?.size() else 0
  var by_name = Map<Text, Values>()
  for at, column in take columns {
    invariant every name, _ in by_name {
      any earlier in given[..at] { earlier.name == name }
    }

    invariant every earlier in given[..at] { by_name.has(earlier.name) }
    invariant every i in 0..at { is_acceptable(given, i) }

    if by_name.has(column.name) { fail :duplicate_column(column.name) }
    if column.size() != row_count { fail :uneven_column(column.name, column.size(), row_count) }
    if column.values is :numbers(numbers)
        and numbers.find_where(x => not x.is_finite()) is some(row) {
      fail :not_finite(column.name, row)
    }

    by_name[column.name] = take column.values
  }

  Dataset { columns: by_name, row_count }
}

pub fn Dataset.numbers(self, name: Str) -> [F64] fails Problem {
  values = @columns.get(name) else fail :missing_column(name)
  :numbers(numbers) = values else fail :expected_numbers(name)
  numbers
}

pub fn Dataset.categories(self, name: Str) -> [Text] fails Problem {
  values = @columns.get(name) else fail :missing_column(name)
  :categories(categories) = values else fail :expected_categories(name)
  categories
}

pub spec fn Dataset.number_at(self, name: Str, row: Int) -> F64? {
  if @columns.get(name) is some(:numbers(numbers)) { numbers.get(row) } else { none }
}

internal fn Dataset.category_at(self, name: Str, row: Int) -> read Text? {
  if @columns.get(name) is some(:categories(categories)) { categories.get(row) } else { none }
}
