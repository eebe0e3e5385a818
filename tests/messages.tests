// What a user reads when they print one of the package's values.
import additive { Column, Dataset, Problem, Reference, Support, Term, Unseen, fit }
import ./demand { shop_model }
import ./grouped { fit_by_g, predict_at, two_lines }
import ./helpers { points_of, xy_rows }

fn printed(problem: Problem) -> Text { "{problem}" }

test printed {
  :duplicate_column("x")         => "two columns are named x"
  :uneven_column("x", 1, 2)      => "x has 1 rows, but the first column has 2"
  :not_finite("x", 3)            => "x isn't a finite number in row 3"
  :missing_column("x")           => "there's no column named x"
  :expected_numbers("x")         => "x has to hold numbers, but holds categories"
  :expected_categories("x")      => "x has to hold categories, but holds numbers"
  :no_rows                       => "there are no rows to fit"
  :duplicate_term("x")           => "x has more than one term"
  :outcome_as_input("y")         => "y is the outcome, so it can't be an input too"
  :bad_period("x")               => "the period of x has to be a finite number above 0"
  :too_few_segments("x", 3)      => "the segments of x have to number 3 or more"
  :too_many_segments("x", 9)     => "the segments of x have to number 9 or fewer"
  :bad_option("strictness")      => "the option strictness is out of range"
  :overflow("y")                 => "a result for y is too large for a float"
  :not_settled(9)                => "backfitting didn't settle within max_passes, which is 9"
  :unseen_category("x", "a", 4)  => "x is a in row 4, and the model never saw that category"
  :no_categorical_term("x", "g") => `x is by g, so add Term.categorical("g") to the terms`
  :categorical_by("x", "g")      => "x is categorical, so it can't be by g"
  :no_term("z")                  => "the model has no term for z"
  :reference_not_number("x")     => "the reference of x has to be a number"
  :reference_not_category("g")   => "the reference of g has to be a category"
  :reference_not_finite("x")     => "the reference of x has to be finite"
}

test "a reference prints, and so does the reason that it's refused" {
  expect "{Reference.number(2.5)}, {Reference.category("Mon")}" == `2.5, "Mon"`
  expect printed(:unseen_reference("g", "c"))
    == "the reference of g is c, and the model never saw that category"
  expect printed(:reference_in_gap("x"))
    == "the reference of x is in a wide gap, where no rows hold its curve in place"
  expect printed(:reference_too_far("x"))
    == "the reference of x would move the baseline so far that rounding or overflow could spoil "
      + "predictions"
  expect printed(:split_reference("x", "g"))
    == "x is split by g, so it can't have a reference: each category's effect would move by its "
      + "own amount, and one baseline can't take that up"
}

test "a refusal of alike inputs says what to do" {
  expect printed(:too_alike("start", "end"))
    == "start and end are too alike to fit, though the outcome depends on how they differ, so give "
      + "that difference a column of its own"
}

test "each kind of support prints" {
  expect "{Support.observed}, {Support.in_gap}, {Support.extrapolated}, {Support.unseen("Holiday")}"
    == `observed, in_gap, extrapolated, unseen("Holiday")`
}

test "an unseen category prints" {
  unseen = Unseen { input: "day", category: "Holiday" }
  expect "{unseen}" == "day is Holiday, which the model never saw"
}

test "a prediction and its contribution print their numbers, input and support" {
  prediction = shop_model().predict(xy_rows([1.0], [0.0]))[0]
  part = prediction.contributions[0]
  expect "{part}" == "x adds {part.amount} (in_gap)"
  expect "{prediction}" == "{prediction.value} (contributions: [{part}], unseen: [])"
}

test "a curve prints each of its points" {
  curve = shop_model().effects[0].curve()
  points = points_of(curve)
  expect "{points[8]}" == "x = 1 adds {points[8].amount} (in_gap)"
  expect "{curve}" == "points [{points.map(point => "{point}").join(", ")}]"
}

// Mondays are 2 below the mean, and Tuesdays 2 above. The clerk has no effect.
fn weekday_model() -> additive.Model {
  rows = Dataset([
    Column.categories("day", List.filled_by(32, row => ["Mon", "Tue"][row % 2])),
    Column.categories("clerk", List.filled_by(32, _ => "Ann")),
    Column.numbers("y", [8.0, 12.0].repeat(16)),
  ])

  fit(rows, "y", [Term.categorical("day"), Term.categorical("clerk")])
}

test "a categorical curve prints each of its levels" {
  curve = weekday_model().effects[0].curve()
  :levels([monday, tuesday]) = curve else panic("there are two days")
  expect "{monday}" == `"Mon" adds -2`
  expect "{curve}" == "levels [{monday}, {tuesday}]"
}

test "a prediction prints its unseen categories, even those of an absent term" {
  rows = Dataset([Column.categories("day", ["Sun"]), Column.categories("clerk", ["Bo"])])
  expect "{weekday_model().predict_allowing_unseen(rows)[0]}"
    == `10 (contributions: [day adds 0 (unseen("Sun"))], `
      + "unseen: [day is Sun, which the model never saw, clerk is Bo, which the model never saw])"
}

test "a split term prints each category's effect and curve, and names the row's category" {
  model = fit_by_g(two_lines(50.0, -3.0))
  b = model.effects[0].categories()[1]
  slope = b.slope() else panic("it's straight")
  expect "{b}" == "\"b\" is straight (freedom: 1, slope: {slope}, scores: {b.scores})"

  curve = model.effects[0].curve()
  :split([first, second]) = curve else panic("there are two categories")
  expect "{second}" == "\"b\" has {b.curve()}"
  expect "{curve}" == "split [{first}, {second}]"

  part = predict_at(model, "b", 8.0).contributions[0]
  expect "{part}" == "x adds {part.amount} in \"b\" (observed)"
}
