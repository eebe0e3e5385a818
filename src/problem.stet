// Why the package refused to build a dataset, fit a model, predict or set a reference. Rows count
// from 0.
pub type Problem =
  | duplicate_column(Text)
  | uneven_column(column: Text, size: Int, expected: Int)
  | not_finite(column: Text, row: Int)
  | missing_column(Text)
  | expected_numbers(Text)
  | expected_categories(Text)
  | no_rows
  | duplicate_term(Text)
  | outcome_as_input(Text)
  | no_categorical_term(input: Text, column: Text)
  | categorical_by(input: Text, column: Text)
  | bad_period(input: Text)
  | too_few_segments(input: Text, fewest: Int)
  | too_many_segments(input: Text, most: Int)
  | bad_option(Text)
  | overflow(column: Text)
  | not_settled(passes: Int)
  | too_alike(input: Text, other: Text)
  | unseen_category(input: Text, category: Text, row: Int)
  | no_term(input: Text)
  | reference_not_number(input: Text)
  | reference_not_category(input: Text)
  | reference_not_finite(input: Text)
  | unseen_reference(input: Text, category: Text)
  | split_reference(input: Text, column: Text)
  | reference_in_gap(input: Text)
  | reference_too_far(input: Text)

pub Problem is Shown {
  fn text(self) -> Text {
    match self {
      :duplicate_column(column) => "two columns are named {column}"
      :uneven_column(column, size, expected) =>
        "{column} has {size} rows, but the first column has {expected}"
      :not_finite(column, row) => "{column} isn't a finite number in row {row}"
      :missing_column(column) => "there's no column named {column}"
      :expected_numbers(column) => "{column} has to hold numbers, but holds categories"
      :expected_categories(column) => "{column} has to hold categories, but holds numbers"
      :no_rows => "there are no rows to fit"
      :duplicate_term(input) => "{input} has more than one term"
      :outcome_as_input(column) => "{column} is the outcome, so it can't be an input too"
      :no_categorical_term(input, column) =>
        "{input} is by {column}, so add Term.categorical(\"{column}\") to the terms"
      :categorical_by(input, column) => "{input} is categorical, so it can't be by {column}"
      :bad_period(input) => "the period of {input} has to be a finite number above 0"
      :too_few_segments(input, fewest) => "the segments of {input} have to number {fewest} or more"
      :too_many_segments(input, most) => "the segments of {input} have to number {most} or fewer"
      :bad_option(option) => "the option {option} is out of range"
      :overflow(column) => "a result for {column} is too large for a float"
      :not_settled(passes) => "backfitting didn't settle within max_passes, which is {passes}"
      :too_alike(input, other) => "{input} and {other} are too alike to fit, though the outcome depends on how they differ, so "
        + "give that difference a column of its own"
      :unseen_category(input, category, row) =>
        "{input} is {category} in row {row}, and the model never saw that category"
      :no_term(input) => "the model has no term for {input}"
      :reference_not_number(input) => "the reference of {input} has to be a number"
      :reference_not_category(input) => "the reference of {input} has to be a category"
      :reference_not_finite(input) => "the reference of {input} has to be finite"
      :unseen_reference(input, category) =>
        "the reference of {input} is {category}, and the model never saw that category"
      :split_reference(input, column) =>
        "{input} is split by {column}, so it can't have a reference: each category's effect would "
          + "move by its own amount, and one baseline can't take that up"
      :reference_in_gap(input) =>
        "the reference of {input} is in a wide gap, where no rows hold its curve in place"
      :reference_too_far(input) =>
        "the reference of {input} would move the baseline so far that rounding or overflow could "
          + "spoil predictions"
    }
  }
}
