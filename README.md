# additive
A Stet package that fits an outcome as a baseline plus one curve for each input, so that people can read the model. It fits by backfitting, decides whether each effect is absent, straight or curved, and warns when one curve can imitate another.

Add it to your project with `stet add DIR stats/additive`, where DIR is this folder.

```stet
import stats/additive { Column, Dataset, Term }

fn main() {
  // Two weeks of made-up hourly sales.
  hour = List.filled_by(336, row => F64(row % 24))
  price = List.filled_by(336, row => F64(5 + row % 5))
  day = List.filled_by(336, row => "day {row / 24 % 7}")
  sales = List.filled_by(336, row => {
    50.0 - 9.0 * (15.0 * hour[row]).to_radians().cos() - 2.0 * price[row]
  })

  history = Dataset([
    Column.numbers("sales", sales),
    Column.numbers("hour", hour),
    Column.numbers("price", price),
    Column.categories("day", day),
  ])

  terms = [Term.cyclic("hour", 24.0), Term.smooth("price"), Term.categorical("day")]
  model = additive.fit(history, "sales", terms)
  for warning in model.warnings { Console.print("warning: {warning}") }
  for effect in model.effects { Console.print("{effect.input} is {effect.shape}") }

  noon = Dataset([Column.numbers("hour", [12.0]), Column.numbers("price", [6.0])])
  Console.print(model.predict(noon)[0].value.to_fixed(1))
}
```
```text
hour is curved
price is straight
day is absent
47.0
```

demo/main.stet goes on to draw the curves and explain a prediction. Build it with `stet build demo/main.stet -o tmp/demo`.

## Terms
| Term | Input | Its effect may be |
|-|-|-|
| `Term.smooth(name)` | numbers | absent, straight or curved |
| `Term.straight(name)` | numbers | absent or straight |
| `Term.cyclic(name, period)` | numbers that wrap | absent or curved |
| `Term.categorical(name)` | categories | absent or categorical |
| `term.by(column)`, for any of the first three | the same | the same, or split into one such effect for each category |

## Reading a model
| | |
|-|-|
| `model.baseline` | The outcome's mean, and each effect averages zero over the fitted rows, until you set a reference. |
| `model.effects`, `model.effect(name)` | Each term's `shape`, the `scores` that decided it, its degrees of `freedom`, and its `slope()` if it's straight. |
| `effect.curve()` | What to plot: `:points`, each with an `x`, an `amount` and a `support`, or `:levels`, each with a `category` and an `amount`. |
| `model.warnings` | Each effect that another term, kept or not, can imitate, and the `share` of its variance that's reproduced. |
| `model.explained`, `model.score` | R squared, and the penalized score. |
| `model.predict(rows)` | Each row's `value` and `contributions`. It fails on a category that the model never saw, even if that term is absent. An absent term's column may be left out. |
| `model.predict_allowing_unseen(rows)` | The same, but such a category counts as average, which is 0 unless its effect has a reference, and is listed in the prediction's `unseen`. If its term is retained, the contribution's `support` is `:unseen(category)` too. |

Beyond the fitted range, an effect follows its tangent, and the contribution's `support` is `:extrapolated`. Every failure is a `Problem` that says what's wrong. NaNs and infinities are refused, so fill in or drop missing values first.

A `Prediction`, `Contribution`, `Curve`, `CategoryCurve`, `Point`, `Level` or `Reference` prints all that it holds, as in `Console.print("{prediction}")`. A `CategoryEffect` prints all but its curve.

`fit` takes `Options` as a fourth argument: `strictness` (1) multiplies the penalty, `warning_share` (0.8) is where warnings start, and `max_passes` (10,000) is when backfitting gives up. That limit is on each fit that the search tries, and `fit` fails with `:not_settled` if any of them reaches it. So a lower limit can refuse a model, but can't change it.

## Where to read more
- [docs/splits.md](docs/splits.md) shows how to give each category its own curve, such as one daily cycle for weekdays and another for weekends.
- [docs/references.md](docs/references.md) shows how to measure an effect from a value that you choose, such as 18 degrees or Monday.
- [docs/limits.md](docs/limits.md) says where a model can mislead you, how shapes are chosen and what makes a fit slow. Read it before you rely on a model.

## What's proved, and what's tested
Proved of a dataset:
- It holds each column as it was given. It's refused only for a repeated name, uneven lengths or a number that isn't finite, and always for those.

Proved of every model that `fit` returns:
- It has one effect for each term, in order, in a shape that the table of terms allows.
- A term that's by a column has a categorical term for that column.
- An effect covers exactly the range or the categories of its fitted column, or its period. A split one has an effect for each category in its column and no other, in a shape that the term allows, and each covers exactly the range of its own rows, or the period. A cyclic curve has the segments that its term holds, and a smooth one has no more.
- Setting up a term fails with `:too_many_segments` only if its curve would have more than 2,000. No curve over the limit is fitted, but that the limit is no higher than 2,000 is only tested.
- An effect is curved only if its reported score beats the absent one, and the straight one where one is reported. Any retained effect's score beats the absent one. The same goes for a category's effect. A term is split only if its reported score beats the absent one and every shared one that's reported. The winning score is the model's own. That the scores are right, and that a curve or a split has every rival that it should, is only tested.
- No warning's share is below `warning_share`. Once the shares are worked out, each pair of terms that reaches it is listed, with the largest share first. If a split effect doesn't reach it as a whole, each category that does is listed. An absent input is left out only if its imitator is absent too, or the pair is listed the other way round. Working out the shares, and the effect that an absent input has alone, is only tested.

Proved of references:
- A model from `fit` has none. `measured_from` gives the named effect its reference, and changes nothing else but that effect's amounts and the baseline.
- It fails exactly in the cases in [docs/references.md](docs/references.md). Which reason it gives, and measuring the outcome's range for the last limit, are only tested.
- A row with the very number or category that you gave as the reference gets a contribution of exactly 0. That a cyclic effect also reads 0 whole periods away, apart from rounding, is only tested.
- Each contribution is exactly what it was without a reference, minus what the effect then added at the reference.
- A second reference for an input gives the very model that it would have given as the first, and references for two inputs give the same model in either order.
- That the baseline takes up the change, so that predictions keep their values, is only tested. So is that an absent effect's reference moves nothing.

Proved of predicting:
- Each row gets one prediction. It's finite, and is exactly the baseline plus its contributions, of which there's one named for each retained term.
- A contribution's amount is its effect's line, spline or category amount at that row's value, or 0 for an unseen category, less the amount at its reference if it has one. A split term's names the row's category, and is that category's line or spline, or 0 if its effect is absent. The arithmetic inside a spline is only tested.
- A row that's at one of the points or levels of `effect.curve()` gets exactly the amount that's plotted there, and a point's `support` too. If the term is split, that holds of the row's category's points. Every category has a level, or points, and a curve has `steps` points for each segment, and one for its end. Where the other points lie is only tested.
- A contribution is `:extrapolated` exactly when its term isn't cyclic and the value is outside the fitted range, which for a split term is its category's. It's `:unseen` exactly when its category wasn't in the fitted rows.
- A number that was in an input's fitted rows is always `:observed`, in the same category if the term is split. A number is `:in_gap` exactly when its effect is curved, it isn't extrapolated, and it's inside a wide gap.
- `unseen` lists each of the row's categories that its categorical term, retained or not, never saw, and no others.
- `predict` fails exactly when a row lacks a value of the right kind for a retained term or a split term's column, has an unseen category for any term, or overflows a float as its amounts are worked out or added up. `predict_allowing_unseen` is the same, but lets unseen categories through. Neither can panic.

Where these rules speak of a wide gap, they mean one that the package found. Finding the gaps, and telling whether a number is inside one, are only tested.

Only tested:
- The fitted numbers. Splines and backfitting are compared with textbook versions, scores with fresh fits and real residuals, contributions with known effects, and warnings with a fit of the effect by its imitator alone. An absent input's effect is taken from a fit that has no other term.
- That inputs which are very alike get their true slopes or are refused, and that copies aren't. Drawn ones are compared with a fit that's given their difference as an input.
- That alike inputs with many segments aren't refused. Drawn ones have to settle in any smoothness, each as the fit to what the others leave, and to explain about as much as with few segments. test/detail.sh times a trend and a season.
- That rows with more decimals don't spoil the curve elsewhere. Drawn mixes are compared with the same rows rounded.
- A cyclic curve has the same value, slope and curvature on both sides of its wrap, and any other follows its tangent beyond its range.
- That every wide gap is marked, and nothing else is. Supports are compared with the rule worked out in whole numbers, on drawn layouts with ties and rounding.
- The search: no curve would score better one step stiffer or looser, no term would score better alone, in a model of two terms neither would score better declared simpler, two curves that nearly cancel are found, and only one of two copies is kept.
- Splits: that one scores better than a model with the term declared shared or left out, that even noise seldom causes one, that categories keep their order and average zero, that their freedom adds up, that an unseen one is listed only once, and that a warning for the whole effect stands in for its categories'. The shortcut for many categories is compared with the search without it. test/stores.sh and test/splits.sh time 50 stores.
- That `fit` accepts sound requests, even on tiny, lopsided or redundant data, refuses the others with a reason, and gives no NaN.
- That `segments`, `max_passes` and `strictness` take effect, and their defaults.
- That the package works from another project. test/another_project.sh runs the examples here and in docs/, the demo and tests/ in one, and checks that each type without private fields can be printed there.

Nothing proves that `fit` ends, or that fitting and plotting can't panic. They check their own work as they run, such as their indexes, that each score is finite and that a spline's equations can be solved, and panic if it's wrong. `curve` also panics if you give it fewer than 1 for `steps`.
