// What a user reads when they print one of the package's values.
import additive { Problem, Support, Unseen }

fn printed(problem: Problem) -> Text { "{problem}" }

test printed {
  :duplicate_column("x")        => "two columns are named x"
  :uneven_column("x", 1, 2)     => "x has 1 rows, but the first column has 2"
  :not_finite("x", 3)           => "x isn't a finite number in row 3"
  :missing_column("x")          => "there's no column named x"
  :expected_numbers("x")        => "x has to hold numbers, but holds categories"
  :expected_categories("x")     => "x has to hold categories, but holds numbers"
  :no_rows                      => "there are no rows to fit"
  :duplicate_term("x")          => "x has more than one term"
  :outcome_as_input("y")        => "y is the outcome, so it can't be an input too"
  :bad_period("x")              => "the period of x has to be a finite number above 0"
  :too_few_segments("x", 3)     => "the segments of x have to number 3 or more"
  :too_many_segments("x", 9)    => "the segments of x have to number 9 or fewer"
  :bad_option("strictness")     => "the option strictness is out of range"
  :overflow("y")                => "a result for y is too large for a float"
  :not_settled(9)               => "backfitting didn't settle within max_passes, which is 9"
  :unseen_category("x", "a", 4) => "x is a in row 4, and the model never saw that category"
}

test "each kind of support prints" {
  expect "{Support.observed}, {Support.extrapolated}, {Support.unseen("Holiday")}"
    == `observed, extrapolated, unseen("Holiday")`
}

test "an unseen category prints" {
  unseen = Unseen { input: "day", category: "Holiday" }
  expect "{unseen}" == "day is Holiday, which the model never saw"
}
