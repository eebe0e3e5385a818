# additive
Sales may depend on the hour, the price and the weekday in ways that no straight line captures, and you may still need a model that people can read. This Stet package fits an outcome as a baseline plus one effect for each input, and you can plot each effect by itself. It decides from the data whether an effect is absent, straight or curved, and warns you when one input can imitate another.

Add it to your project with `stet add DIR stats/additive`, where DIR is this folder.

## An example
This program fits a model, reads it and predicts from it.

```stet
import stats/additive { Column, Dataset, Term }

fn main() {
  // Two weeks of made-up hourly sales, which peak at noon and fall as the price rises.
  hour = List.filled_by(336, row => F64(row % 24))
  price = List.filled_by(336, row => F64(5 + row % 5))
  day = List.filled_by(336, row => "day {row / 24 % 7}")
  sales = List.filled_by(336, row => {
    50.0 - 9.0 * (15.0 * hour[row]).to_radians().cos() - 2.0 * price[row]
  })

  // Fit the model.
  history = Dataset([
    Column.numbers("sales", sales),
    Column.numbers("hour", hour),
    Column.numbers("price", price),
    Column.categories("day", day),
  ])

  terms = [Term.cyclic("hour", 24.0), Term.smooth("price"), Term.categorical("day")]
  model = additive.fit(history, "sales", terms)

  // Read it.
  for warning in model.warnings { Console.print("warning: {warning}") }
  for effect in model.effects { Console.print("{effect.input} is {effect.shape}") }
  if model.effect("price")?.slope() is some(slope) {
    Console.print("the slope of price is {slope.to_fixed(1)}")
  }

  if model.effect("hour")?.curve() is some(:points(points)) {
    peak = points.max_by(point => point.amount) else panic("a curve has points")
    Console.print("sales peak at {peak.x.to_fixed(0)}:00")
  }

  // Predict from it.
  noon = Dataset([Column.numbers("hour", [12.0]), Column.numbers("price", [6.0])])
  prediction = model.predict(noon)[0]
  Console.print("at noon and a price of 6, sales are {prediction.value.to_fixed(1)}")
  Console.print("the baseline is {model.baseline.to_fixed(1)}")
  for part in prediction.contributions {
    Console.print("{part.input} adds {part.amount.to_fixed(1)}")
  }
}
```
It prints this:
```text
hour is curved
price is straight
day is absent
the slope of price is -2.0
sales peak at 12:00
at noon and a price of 6, sales are 47.0
the baseline is 36.0
hour adds 9.0
price adds 2.0
```

A longer example, demo/main.stet, also draws the curves. Build it with `stet build demo/main.stet -o tmp/demo`.

## Fitting a model
Put your columns in a `Dataset`. It refuses NaNs and infinities, so fill in or drop missing values first. Then call `additive.fit` with the dataset, the name of the outcome and a term for each input. A term says what kind of input it is, and which shapes its effect may take.

| Term | Input | Its effect may be |
|-|-|-|
| `Term.smooth(name)` | numbers | absent, straight or curved |
| `Term.straight(name)` | numbers | absent or straight |
| `Term.cyclic(name, period)` | numbers that wrap | absent or curved |
| `Term.categorical(name)` | categories | absent or categorical |
| `term.by(column)`, for any of the first three | the same | the same, or split into one such effect for each category |

The package fits each term in turn to what the others leave unexplained, which is called backfitting. It picks each shape by a score that rewards a close fit and has a penalty for flexibility, so a term is curved only if that beats a straight line. A lower score is better. A term that isn't absent is said to be retained.

A curve is made of up to 24 segments. For finer detail, ask for more, as in `Term.smooth(name, segments: 48)`.

If the package can't do what you ask, here or later, it fails with a `Problem` that says what's wrong.

You can pass `Options` to `fit` as a fourth argument:
- `strictness` multiplies the penalty, and is 1 by default. Raise it to get a simpler model.
- `warning_share` is how much of an effect another term has to imitate before you're warned. It's 0.8 by default.
- `max_passes` is how many passes backfitting may take in each fit that the search tries, and is 10,000 by default. If any of them reaches it, `fit` fails with `:not_settled`. So a lower limit can refuse a model, but can't change it.

## Reading a model
Start with `model.warnings`. Each one names an effect that another term, retained or not, can imitate, and gives the `share` of its variance that's reproduced. The data can then hardly say which of the two inputs is responsible.

`model.effects` has an effect for each term, and `model.effect(name)` finds one by its input. An effect has a `shape`, the `scores` that decided it and its degrees of `freedom`. A straight one also has a `slope()`.

`effect.curve()` gives you what to plot. For a number, that's `:points`, each with an `x`, an `amount` and a `support`. For a category, it's `:levels`, each with a `category` and an `amount`.

An amount is what the input adds to `model.baseline`. Until you set a reference, the baseline is the outcome's mean, and each effect averages zero over the fitted rows. `model.explained` is the share of the outcome's variance that the model explains (R squared), and `model.score` is its penalized score.

## Predicting
`model.predict(rows)` takes a dataset, and gives a prediction for each row. Its `value` is the baseline plus its `contributions`, of which there's one for each retained term. You may leave out the column of an absent term.

Each contribution has an `amount`, and a `support` that says how far to trust it. That's usually `:observed`, but there are two ways for a number to stray from the fitted rows:
- It's `:extrapolated` if it's beyond the fitted range, where an effect follows its tangent.
- It's `:in_gap` if it's in a [wide gap](docs/limits.md#wide-gaps) between the rows, where a curve can swing wildly.

`predict` fails on a category that the model never saw, even if that term is absent. `model.predict_allowing_unseen(rows)` carries on instead, and lists the category in the prediction's `unseen`. The category counts as average, which is 0 unless its effect has a reference. If its term is retained, the contribution's `support` is `:unseen(category)`.

A `Prediction`, `Contribution`, `Curve`, `CategoryCurve`, `Point`, `Level` or `Reference` prints all that it holds, as in `Console.print("{prediction}")`. A `CategoryEffect` prints all but its curve.

## Where to read more
- [docs/splits.md](docs/splits.md) shows how to give each category its own curve, such as one daily cycle for weekdays and another for weekends.
- [docs/references.md](docs/references.md) shows how to measure an effect from a value that you choose, such as 18 degrees or Monday.
- [docs/limits.md](docs/limits.md) says where a model can mislead you, how shapes are chosen and what makes a fit slow. Read it before you rely on a model.

## What's proved, and what's tested
The proofs cover how a model is put together, and how predictions follow from it. The fitted numbers themselves are only tested.

### What's proved
A dataset holds each column as it was given. It's refused only for a repeated name, uneven lengths or a number that isn't finite, and always for those.

These hold of every model that `fit` returns:
- It has one effect for each term, in order, in a shape that the table of terms allows. A term that's by a column has a categorical term for that column.
- An effect covers exactly the range or the categories of its fitted column, or its period. A split one has an effect for each category in its column and no other, in a shape that the term allows, and each covers exactly the range of its own rows, or the period.
- A cyclic curve has the segments that its term holds, and a smooth one has no more. Setting up a term fails with `:too_many_segments` only if its curve would have more than 2,000. No curve over the limit is fitted, but that the limit is no higher than 2,000 is only tested.
- A retained effect's reported score beats the absent one, and a curved effect's also beats the straight one where one is reported. The same goes for a category's effect. A split term's beats the absent one and every shared one that's reported. The winning score is the model's own. That the scores are right, and that a curve or a split has every rival that it should, is only tested.
- No warning's share is below `warning_share`. Once the shares are worked out, each pair of terms that reaches it is listed, with the largest share first. If a split effect doesn't reach it as a whole, each category that does is listed. An absent input is left out only if its imitator is absent too, or the pair is listed the other way round. Working out the shares, and the effect that an absent input has alone, is only tested.

These hold of predictions:
- Each row gets one prediction. It's finite, and is exactly the baseline plus its contributions, of which there's one named for each retained term.
- A contribution's amount is its effect's line, spline or category amount at that row's value, or 0 for an unseen category, less the amount at its reference if it has one. A split term's names the row's category, and is that category's line or spline, or 0 if its effect is absent. The arithmetic inside a spline is only tested.
- A row that's at one of the points or levels of `effect.curve()` gets exactly the amount that's plotted there, and a point's `support` too. If the term is split, that holds of the row's category's points. Every category has a level, or points, and a curve has `steps` points for each segment, and one for its end. Where the other points lie is only tested.
- A contribution is `:extrapolated` exactly when its term isn't cyclic and the value is outside the fitted range, which for a split term is its category's. It's `:unseen` exactly when its category wasn't in the fitted rows.
- A number that was in an input's fitted rows is always `:observed`, in the same category if the term is split. A number is `:in_gap` exactly when its effect is curved, it isn't extrapolated, and it's inside a wide gap.
- `unseen` lists each of the row's categories that its categorical term, retained or not, never saw, and no others.
- `predict` fails exactly when a row lacks a value of the right kind for a retained term or a split term's column, has an unseen category for any term, or overflows a float as its amounts are worked out or added up. `predict_allowing_unseen` is the same, but lets unseen categories through. Neither can panic.

These hold of references:
- A model from `fit` has none. `measured_from` gives the named effect its reference, and changes nothing else but that effect's amounts and the baseline. That the baseline takes up the change, so that predictions keep their values, is only tested. So is that an absent effect's reference moves nothing.
- `measured_from` fails exactly in the cases that [docs/references.md](docs/references.md) lists. Which reason it gives, and measuring the outcome's range for the last limit, are only tested.
- A row with the very number or category that you gave as the reference gets a contribution of exactly 0. That a cyclic effect also reads 0 whole periods away, apart from rounding, is only tested.
- Each contribution is exactly what it was without a reference, minus what the effect then added at the reference.
- A second reference for an input gives the very model that it would have given as the first, and references for two inputs give the same model in either order.

Where these rules speak of a wide gap, they mean one that the package found. Finding the gaps, and telling whether a number is inside one, are only tested.

### What's only tested
- **The fitted numbers are right.** Splines and backfitting are compared with textbook versions, scores with fresh fits and real residuals, contributions with known effects, and warnings with a fit of the effect by its imitator alone. An absent input's effect is taken from a fit that has no other term.
- **Curves are smooth.** A cyclic curve has the same value, slope and curvature on both sides of its wrap, and any other follows its tangent beyond its range.
- **The search finds a good model.** No curve would score better one step stiffer or looser, and no term would score better alone. In a model of two terms, neither would score better declared simpler. Two curves that nearly cancel are found, and only one of two copies is kept.
- **A split earns its place.** It scores better than a model with the term declared shared or left out, and even noise seldom causes one. Its categories keep their order and average zero, their freedom adds up, and an unseen one is listed only once. A warning for the whole effect stands in for its categories'. The shortcut for many categories is compared with the search without it, and test/stores.sh and test/splits.sh time 50 stores.
- **Inputs that are very alike get their true slopes or are refused,** and copies aren't refused. Drawn ones are compared with a fit that's given their difference as an input.
- **Alike inputs aren't refused for having many segments.** Drawn ones have to settle in any smoothness, each as the fit to what the others leave, and to explain about as much as with few segments. test/detail.sh times a trend and a season.
- **Rows with more decimals don't spoil the curve elsewhere.** Drawn mixes are compared with the same rows rounded.
- **Every wide gap is marked, and nothing else is.** Supports are compared with the rule worked out in whole numbers, on drawn layouts with ties and rounding.
- **`fit` accepts sound requests,** even on tiny, lopsided or redundant data. It refuses the others with a reason, and gives no NaN. `segments`, `max_passes` and `strictness` take effect, and have the defaults that these pages give.
- **The package works from another project.** test/another_project.sh runs the examples here and in docs/, the demo and tests/ in one, and checks that each type without private fields can be printed there.

Nothing proves that `fit` ends, or that fitting and plotting can't panic. They check their own work as they run, such as their indexes, that each score is finite and that a spline's equations can be solved, and panic if it's wrong. `curve` also panics if you give it fewer than 1 for `steps`.
