// Why the package refused to build a dataset, fit a model or predict. Rows count from 0.
pub type Problem =
  | duplicate_column(Text)
  | uneven_column(column: Text, size: Int, expected: Int)
  | not_finite(column: Text, row: Int)
  | missing_column(Text)
  | expected_numbers(Text)
  | expected_categories(Text)
  | not_settled(passes: Int)

pub Problem is Shown {
  fn text(self) -> Text {
    match self {
      :duplicate_column(column) => "two columns are named {column}"
      :uneven_column(column, size, expected) =>
        "{column} has {size} rows, but the first column has {expected}"
      :not_finite(column, row) => "{column} isn't a finite number in row {row}"
      :missing_column(column) => "there's no column named {column}"
      :expected_numbers(column) => "{column} has to hold numbers, but holds categories"
      :expected_categories(column) => "{column} has to hold categories, but holds numbers"
      :not_settled(passes) => "backfitting didn't settle within max_passes, which is {passes}"
    }
  }
}
