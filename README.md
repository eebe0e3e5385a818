# additive
A Stet package that fits an outcome as a baseline plus one curve for each input, so that people can read the model. It fits by backfitting, decides whether each effect is absent, straight or curved, and warns when one curve can imitate another.

Add it to your project with `stet add DIR stats/additive`, where DIR is this folder.

```stet
import stats/additive { Column, Dataset, Term }

fn main() {
  // Two weeks of made-up hourly sales.
  hour = List.filled_by(336, row => F64(row % 24))
  price = List.filled_by(336, row => F64(5 + row % 5))
  day = List.filled_by(336, row => "day {row / 24 % 7}")
  sales = List.filled_by(336, row => {
    50.0 - 9.0 * (15.0 * hour[row]).to_radians().cos() - 2.0 * price[row]
  })

  history = Dataset([
    Column.numbers("sales", sales),
    Column.numbers("hour", hour),
    Column.numbers("price", price),
    Column.categories("day", day),
  ])

  terms = [Term.cyclic("hour", 24.0), Term.smooth("price"), Term.categorical("day")]
  model = additive.fit(history, "sales", terms)
  for warning in model.warnings { Console.print("warning: {warning}") }
  for effect in model.effects { Console.print("{effect.input} is {effect.shape}") }

  noon = Dataset([Column.numbers("hour", [12.0]), Column.numbers("price", [6.0])])
  Console.print(model.predict(noon)[0].value.to_fixed(1))
}
```
```text
hour is curved
price is straight
day is absent
47.0
```

demo/main.stet goes on to draw the curves and explain a prediction. Build it with `stet build demo/main.stet -o tmp/demo`.

## Terms
| Term | Input | Its effect may be |
|-|-|-|
| `Term.smooth(name)` | numbers | absent, straight or curved |
| `Term.straight(name)` | numbers | absent or straight |
| `Term.cyclic(name, period)` | numbers that wrap | absent or curved |
| `Term.categorical(name)` | categories | absent or categorical |
| `term.by(column)`, for any of the first three | the same | the same, or split into one such effect for each category |

A curve is a penalized cubic spline of up to 24 segments, and its smoothness is chosen from the data. Pass `segments: 48` for finer detail, at a cost that grows with the cube of that number. 800 take seconds, and 2,000 take minutes. A curve that would have more is refused.

Segments hold equal shares of an input's distinct values. Where some rows are measured more finely than others, a coarse value counts as the values that its rows would have had at the finer precision. So a part of the range gets more segments for having more rows, but not just for having more decimals.

A curve suits rows that are spread over its range. Nothing warns of these cases:
- **Narrower gaps.** Only a wide gap is marked, by the rule below. A curve can still swing in a narrower one, where its `support` is `:observed`.
- **Narrow clusters.** Knots stay out of a cluster that's narrow beside the gaps around it, so a bend inside it can be missed, and the effect called absent. Ask for more segments: with a wave in each of two clusters 100 widths apart, 200 segments explained 91%, where 24 explained nothing. If an input spreads over many orders of magnitude, fit its logarithm. Replace codes for a missing value: one x of 1e15 among values from 0 to 99 makes a plain wave absent.
- **Very rare values.** Every curve is smoothed a little, so a spike at a value that one row in ten thousand has is about halved. Declare such an input as categorical.
- **One stray input.** A curve has one smoothness throughout, so if it loosens to reach a stray row, it wiggles everywhere. On a noisy line from 0 to 10, one x in 500 that's mistyped as 100 turns a straight effect into a curve with 10 degrees of freedom. Check each input's extremes.
- **Noise that drifts.** The score takes each row's noise to be independent. Noise that drifts over time is taken for an effect of time, or of any input that changes slowly. Where each row kept 90% of the last one's noise, time had an effect in all of 100 draws.

## A curve for each category
A smooth, straight or cyclic term may be declared by a column of categories. That column needs a categorical term too, which carries the differences in level.

```stet
import stats/additive { Column, Dataset, Term }

fn main() {
  // Four weeks of made-up hourly demand, which peaks at 8:00 on weekdays and at 13:00 on weekends.
  hour = List.filled_by(672, row => F64(row % 24))
  kind: List<Text> = List.filled_by(672, row => if row / 24 % 7 < 5 { "weekday" } else { "weekend" })
  demand = List.filled_by(672, row => {
    (level, peak) = if kind[row] == "weekday" { (150.0, 8.0) } else { (120.0, 13.0) }
    level + 40.0 * (15.0 * (hour[row] - peak)).to_radians().cos()
  })

  history = Dataset([
    Column.numbers("demand", demand),
    Column.numbers("hour", hour),
    Column.categories("kind", kind),
  ])

  terms = [Term.cyclic("hour", 24.0).by("kind"), Term.categorical("kind")]
  model = additive.fit(history, "demand", terms)
  effect = model.effects[0]
  Console.print("hour is {effect.shape}")
  for part in effect.categories() { Console.print("on a {part.category} it's {part.shape}") }

  morning = Dataset([Column.numbers("hour", [8.0]), Column.categories("kind", ["weekend"])])
  Console.print(model.predict(morning)[0].value.to_fixed(1))
}
```
```text
hour is split
on a weekday it's curved
on a weekend it's curved
130.4
```

The term is split only if that scores better than its best shared effect, absent included. Otherwise it's read and predicts like any other term. Each category's effect has its own shape and smoothness, and averages zero over that category's rows. **A category with few rows borrows nothing from the others,** so its effect may be absent, or noisy, where a shared one would have served it well.

| | |
|-|-|
| `effect.is_split()` | Whether its `shape` is `:split`. Its `freedom` is then the sum of its categories'. |
| `effect.scores.split`, `effect.scores.shared()` | The two scores that decided it, whichever won. A single category is never split, and has no split score. |
| `effect.categories()`, `effect.category(name)` | Each category's `shape`, `scores`, `freedom`, `slope()` and `curve()`, in the order that they first appeared. There are none unless it's split. |
| `effect.curve()` | It's `:split`, with the `points` of each `category`. |
| `contribution.category()` | The row's category, if the term is split. |
| `warning.category` | The category, if a warning is about that one alone. |

- **Predicting.** A split term needs both its columns, and gives one contribution, which is 0 where the category's effect is absent. Ranges and wide gaps are those of the category's own rows. A category that the model never saw fails `predict`. In `predict_allowing_unseen` it adds 0, is marked `:unseen`, and is listed once, under its column.
- **Warnings.** A split effect is judged as a whole, and then in each category, unless the whole has a warning for that imitator. An imitator that's by a column may use a curve for each category if it earns them, even if it isn't split. Against one category of the same column, it draws in those rows only.
- **Levels.** The categorical term compares each category's own average, and not the categories at the same x. If a is 2x from 0 to 10, and b is x + 3 from 5 to 15, b's level is 3 above a's, though b is below a at every x that they share. To compare them at one x, predict both there.
- **Uneven noise.** The score takes all rows to be equally noisy, so one noisy category can cause a split. With noise of 2 in one of four categories and 0.1 in the others, an input with no effect was split in over 80 of 100 draws.

## Reading a model
| | |
|-|-|
| `model.baseline` | The outcome's mean, and each effect averages zero over the fitted rows, until you set a reference. |
| `model.effects`, `model.effect(name)` | Each term's `shape`, the `scores` that decided it, its degrees of `freedom`, and its `slope()` if it's straight. |
| `effect.curve()` | What to plot: `:points`, each with an `x`, an `amount` and a `support`, or `:levels`, each with a `category` and an `amount`. |
| `model.warnings` | Each effect that another term, kept or not, can imitate, and the `share` of its variance that's reproduced. |
| `model.explained`, `model.score` | R squared, and the penalized score. |
| `model.predict(rows)` | Each row's `value` and `contributions`. It fails on a category that the model never saw, even if that term is absent. An absent term's column may be left out. |
| `model.predict_allowing_unseen(rows)` | The same, but such a category counts as average, which is 0 unless its effect has a reference, and is listed in the prediction's `unseen`. If its term is retained, the contribution's `support` is `:unseen(category)` too. |

Beyond the fitted range, an effect follows its tangent, and the contribution's `support` is `:extrapolated`. Every failure is a `Problem` that says what's wrong. NaNs and infinities are refused, so fill in or drop missing values first.

A `Prediction`, `Contribution`, `Curve`, `CategoryCurve`, `Point`, `Level` or `Reference` prints all that it holds, as in `Console.print("{prediction}")`. A `CategoryEffect` prints all but its curve.

`fit` takes `Options` as a fourth argument: `strictness` (1) multiplies the penalty, `warning_share` (0.8) is where warnings start, and `max_passes` (10,000) is when backfitting gives up. That limit is on each fit that the search tries, and `fit` fails with `:not_settled` if any of them reaches it. So a lower limit can refuse a model, but can't change it.

## What the data can't settle
Warnings are about pairs of terms, so neither of these gets one:
- **Several terms that imitate another together.** With an age, a year and a year of birth, the outcome age + 2 × year is fitted with year absent, and a slope of 3 for age.
- **Categories that aren't linked.** If two sets of stores sell no product in common, the difference between the sets could belong to the stores or to the products. The order of the terms decides which gets it, and there's a warning only if it's most of an effect.

## Warnings about an absent input
An input can be absent because another term took its effect, as a store does where each store has one price. So an absent input is judged by the effect that it would have as the only term. If a kept term can imitate that effect, you get the usual warning, unless one names those two already. Nothing warns you in these cases:
- Only several terms together can imitate the effect.
- The input has no effect alone, because other inputs cancel it or drown it out.
- The input is kept, and the other term took only a part of its effect, such as its bend, or its effect in one category. A kept input is judged by what it was left with.

## Inputs that are very alike
A start time and an end time get their true slopes, however large and opposite their effects are, and so does an input with a code for a missing value, beside a category that marks those rows. The limit is on what's left of an input once the other terms' lines and categories have copied what they can of it:
- **A hundred-thousandth of its standard deviation or more** is never refused, and gets the true slope. Calls of up to ten minutes over a year leave twice that, and so does a code of 999999 in 2% of the rows, among values from 0 to 10.
- **Less than that** is often fitted too. But if the model would score better by using more of the difference, `fit` fails with `:too_alike`, which names the input and the one that's most like it. Give the difference a column of its own, or replace the code. In noisy data, a slope that isn't refused may be too small by about two standard errors.
- **Under about 1e-14 of its largest value** is taken for rounding, whatever share of its spread that is. The input then counts as a copy, and nothing is refused. One copy is kept, and the other is named in a warning. A copy that was rounded more than that, as by storing it in 32 bits, counts as another input. It's refused only if the outcome follows its rounding, which can happen by chance where it has few values, and then you should leave it out.

Curves that are alike, such as a trend and a yearly season, may each have many segments. Fitted in turn, they could take tens of thousands of passes, so where passes are slow to settle they're fitted together, with any categories that hold them up. That starts after 64 passes, or some hundreds for the largest curves, so a `max_passes` as low as that can still refuse them.

## Measuring from a reference
`model.measured_from(input, reference)` gives another model, in which that input's effect reads 0 at a value that you choose. Its plot and its contributions are differences from there, and the baseline takes up the change, so predictions keep their values, apart from rounding. Nothing is refitted, and the first model stays as it was.

```stet
import stats/additive { Column, Dataset, Term }

fn main() {
  // Made-up daily demand, which is lowest at 18 degrees, and lower on Saturdays.
  days: List<Text> = ["Mon", "Tue", "Wed", "Thu", "Fri", "Sat", "Sun"]
  temperature = List.filled_by(287, row => F64(row % 41))
  day = List.filled_by(287, row => days[row % 7])
  demand = List.filled_by(287, row => {
    (temperature[row] - 18.0).powi(2) / 6.0 + if day[row] == "Sat" { 60.0 } else { 100.0 }
  })

  history = Dataset([
    Column.numbers("demand", demand),
    Column.numbers("temperature", temperature),
    Column.categories("day", day),
  ])

  model = additive.fit(history, "demand", [Term.smooth("temperature"), Term.categorical("day")])
  report = model.measured_from("temperature", :number(18.0)).measured_from("day", :category("Mon"))
  Console.print("the baseline is {report.baseline.to_fixed(1)}")

  hot = Dataset([Column.numbers("temperature", [30.0]), Column.categories("day", ["Sat"])])
  for part in report.predict(hot)[0].contributions {
    if report.effect(part.input)?.reference is some(reference) {
      Console.print("{part.input} adds {part.amount.to_fixed(1)}, measured from {reference}")
    }
  }
}
```
```text
the baseline is 100.0
temperature adds 24.0, measured from 18
day adds -40.0, measured from "Mon"
```

- A reference is a `:number` for a smooth, straight or cyclic term, and a `:category` for a categorical one. `effect.reference` holds it as you gave it, or is none. A second one for the same input replaces the first.
- A number needn't be one that was in the rows, and a cyclic one is taken modulo the period. Beyond the fitted range, the reference is on the effect's tangent, so every difference rests on that. A `support` doesn't say so, as it's still about the row's own value.
- An absent effect's reference moves nothing. Shapes, slopes, freedom, scores and warnings never change.
- In `predict_allowing_unseen`, an unseen category still counts as average, and not as the reference. So it adds the average's difference from the reference.

It's refused if the input has no term, or if the reference is of the wrong kind, isn't finite, or is a category that the model never saw. It also has these limits:
- **A split effect can't have one.** Each category's effect would move by its own amount, and one baseline can't take that up. Its column can have one, and so can a term that's by a column but isn't split.
- **It can't be in a wide gap.** Every amount would then come from where no rows hold the curve. Either end of the gap will do.
- **It can't move the baseline by more than a billion times the outcome's range,** since rounding would start to show in predictions. At that limit, it's under a millionth of the range for each reference. Nor can it move it by more than 1e290, where a sum could overflow.

## Wide gaps
Where there are no rows, a curve can swing to many times the outcome's range. Fitted to a shop's sales of 12 to 60 between 9:00 and 17:00, a daily cycle predicts -141 for 1:00. The data can't settle what happens there, so the amount is left as it is, and its `support` is `:in_gap`. Both ways of predicting accept such a row. A plotted point has the same `support` as a prediction at its `x`, so you can leave it out or draw it dashed.
- Put an input's distinct fitted values in order, and measure the stretch between each two neighbors. For a cycle, take them modulo the period, and include the stretch round the wrap.
- A stretch is a wide gap if it's longer than a tenth of the fitted range (for a cycle, of the period), and also longer than 1.5 times the median stretch. With an even count, the median is the mean of the middle two.
- Rounding doesn't decide it. A stretch that's shorter than a billionth of the range or period is left out of the median, a value that close to a gap's end is at that end, and a stretch that close to either limit isn't longer than it.
- A gap's two ends are observed. Straight and absent effects have no gaps.

## How shapes are chosen
Each term is tried in each of its shapes, with the other terms refitted around it, until no change lowers this score. A tie goes to the simpler shape.

    n ln(1 - R² + n / 10¹²) + strictness × (2.8 k n / (n - 1 - k) + s ln n)

Here n is the number of rows, k is the terms' total degrees of freedom, and s counts 1 for each straight or categorical term and 2 for each curved one. A split adds 1 to s, and each of its categories' effects counts as a term.

An effect's `scores` are those with the other terms refitted in their own shapes and smoothness. The search runs from an empty model and from a full one. It then tries each term straight and absent while the three terms most like it choose their shapes and smoothness again, so that a term doesn't keep a bend that belongs to another. It skips that where they couldn't make up the loss even if their flexibility were free. Two curves that nearly cancel explain nothing apart, so it also tries each term that may curve together with each of up to three that are much like it, with both equally loose.

It doesn't try every combination, so even with two inputs it may miss a better model, and nothing need warn you:
- It can miss curves that matter only when three or more are together, and a pair that gains little, or that needs one curve far looser than the other.
- A term may keep a bend that several others would draw better. At a correlation of 0.97, declaring a term straight scores better for up to 3 curves in 100.
- The order of the terms or the rows can change what it finds. That moved the score by over 20 in about 2 of 1,000 awkward models, mostly with 30 rows or fewer.
- Every curve is smoothed a little, so two that have to be thousands of times the outcome's size come out too small. A daily cycle at an actual time less that at a planned time is 99.9% explained if they're within a minute, 68% within ten seconds, and absent within one.

If a term may be split, the search first finds the best model without splits, so a split never makes the score worse. It then runs again, from that model and from one with every such term split. It also tries each split term in each shared shape, and as its loosest shared curve, while all the others choose again. With correlated inputs, it missed a split that scored a little better in about 2 of 1,000 drawn models, and it could also keep a split where a shared curve would score a little better. As with any score, a losing split's leaves an absent categorical term absent.

With 10 or more categories, one that no other term can draw much of is given the stiffness that's best with the other terms held still. Its reported scores still come from refits. That can cost the model a few points of score.

## What makes a fit slow
| | Rows | Seconds |
|-|-:|-:|
| 11 terms, in 820 MB (bench/main.stet) | 1,000,000 | 2 |
| 51 correlated terms | 100,000 | 17 |
| A trend and a season, with 365 segments each (bench/detail.stet) | 17,520 | 2 |
| Hour by store, for a year at 50 stores (bench/stores.stet) | 438,000 | 0.3 |
| The same for 500 stores | 4,380,000 | 10 |
| Hour by store for 50 stores, beside 5,000 products (bench/splits.stet) | 100,000 | 2 |
| Five inputs by store | 50,000 | 3 |
| Three correlated inputs by store | 50,000 | 7 |
| Three inputs by store, beside 2,000 products | 50,000 | 13 |
| Five inputs by store, with 200 rows for each | 10,000 | 25 |
| Ten smooth terms beside 20,000 categories | 100,000 | 16 |
| 3,650 days, beside batches that run from one midday to the next | 73,000 | 20 |

Terms and segments cost more than rows. These can still take minutes:
- **Splits.** The time grows with the square of the number of categories, and faster than that with the number of split terms. It's many times longer if those inputs are correlated, if a category has few rows for so many curves, if a split only just wins, or if another term links the categories, as products do.
- **Large categorical terms.** Every trial of every other term refits all their categories. Two that are linked only in a long chain settle slowly, and 12,000 such days and batches are refused at the default `max_passes`. A trend and a season of 200 segments each, beside 1,500 such days and batches, take several minutes.

## What's proved, and what's tested
Proved of a dataset:
- It holds each column as it was given. It's refused only for a repeated name, uneven lengths or a number that isn't finite, and always for those.

Proved of every model that `fit` returns:
- It has one effect for each term, in order, in a shape that the table of terms allows.
- A term that's by a column has a categorical term for that column.
- An effect covers exactly the range or the categories of its fitted column, or its period. A split one has an effect for each category in its column and no other, in a shape that the term allows, and each covers exactly the range of its own rows, or the period. A cyclic curve has the segments that its term holds, and a smooth one has no more.
- Setting up a term fails with `:too_many_segments` only if its curve would have more than 2,000. No curve over the limit is fitted, but that the limit is no higher than 2,000 is only tested.
- An effect is curved only if its reported score beats the absent one, and the straight one where one is reported. Any retained effect's score beats the absent one. The same goes for a category's effect. A term is split only if its reported score beats the absent one and every shared one that's reported. The winning score is the model's own. That the scores are right, and that a curve or a split has every rival that it should, is only tested.
- No warning's share is below `warning_share`. Once the shares are worked out, each pair of terms that reaches it is listed, with the largest share first. If a split effect doesn't reach it as a whole, each category that does is listed. An absent input is left out only if its imitator is absent too, or the pair is listed the other way round. Working out the shares, and the effect that an absent input has alone, is only tested.

Proved of references:
- A model from `fit` has none. `measured_from` gives the named effect its reference, and changes nothing else but that effect's amounts and the baseline.
- It fails exactly in the cases under "Measuring from a reference". Which reason it gives, and measuring the outcome's range for the last limit, are only tested.
- A row with the very number or category that you gave as the reference gets a contribution of exactly 0. That a cyclic effect also reads 0 whole periods away, apart from rounding, is only tested.
- Each contribution is exactly what it was without a reference, minus what the effect then added at the reference.
- A second reference for an input gives the very model that it would have given as the first, and references for two inputs give the same model in either order.
- That the baseline takes up the change, so that predictions keep their values, is only tested. So is that an absent effect's reference moves nothing.

Proved of predicting:
- Each row gets one prediction. It's finite, and is exactly the baseline plus its contributions, of which there's one named for each retained term.
- A contribution's amount is its effect's line, spline or category amount at that row's value, or 0 for an unseen category, less the amount at its reference if it has one. A split term's names the row's category, and is that category's line or spline, or 0 if its effect is absent. The arithmetic inside a spline is only tested.
- A row that's at one of the points or levels of `effect.curve()` gets exactly the amount that's plotted there, and a point's `support` too. If the term is split, that holds of the row's category's points. Every category has a level, or points, and a curve has `steps` points for each segment, and one for its end. Where the other points lie is only tested.
- A contribution is `:extrapolated` exactly when its term isn't cyclic and the value is outside the fitted range, which for a split term is its category's. It's `:unseen` exactly when its category wasn't in the fitted rows.
- A number that was in an input's fitted rows is always `:observed`, in the same category if the term is split. A number is `:in_gap` exactly when its effect is curved, it isn't extrapolated, and it's inside a wide gap.
- `unseen` lists each of the row's categories that its categorical term, retained or not, never saw, and no others.
- `predict` fails exactly when a row lacks a value of the right kind for a retained term or a split term's column, has an unseen category for any term, or overflows a float as its amounts are worked out or added up. `predict_allowing_unseen` is the same, but lets unseen categories through. Neither can panic.

Where these rules speak of a wide gap, they mean one that the package found. Finding the gaps, and telling whether a number is inside one, are only tested.

Only tested:
- The fitted numbers. Splines and backfitting are compared with textbook versions, scores with fresh fits and real residuals, contributions with known effects, and warnings with a fit of the effect by its imitator alone. An absent input's effect is taken from a fit that has no other term.
- That inputs which are very alike get their true slopes or are refused, and that copies aren't. Drawn ones are compared with a fit that's given their difference as an input.
- That alike inputs with many segments aren't refused. Drawn ones have to settle in any smoothness, each as the fit to what the others leave, and to explain about as much as with few segments. test/detail.sh times a trend and a season.
- That rows with more decimals don't spoil the curve elsewhere. Drawn mixes are compared with the same rows rounded.
- A cyclic curve has the same value, slope and curvature on both sides of its wrap, and any other follows its tangent beyond its range.
- That every wide gap is marked, and nothing else is. Supports are compared with the rule worked out in whole numbers, on drawn layouts with ties and rounding.
- The search: no curve would score better one step stiffer or looser, no term would score better alone, in a model of two terms neither would score better declared simpler, two curves that nearly cancel are found, and only one of two copies is kept.
- Splits: that one scores better than a model with the term declared shared or left out, that even noise seldom causes one, that categories keep their order and average zero, that their freedom adds up, that an unseen one is listed only once, and that a warning for the whole effect stands in for its categories'. The shortcut for many categories is compared with the search without it. test/stores.sh and test/splits.sh time 50 stores.
- That `fit` accepts sound requests, even on tiny, lopsided or redundant data, refuses the others with a reason, and gives no NaN.
- That `segments`, `max_passes` and `strictness` take effect, and their defaults.
- That the package works from another project. test/another_project.sh runs the examples above, the demo and tests/ in one, and checks that each type without private fields can be printed there.

Nothing proves that `fit` ends, or that fitting and plotting can't panic. They check their own work as they run, such as their indexes, that each score is finite and that a spline's equations can be solved, and panic if it's wrong. `curve` also panics if you give it fewer than 1 for `steps`.
