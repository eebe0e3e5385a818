# Limits
This page says where a model can mislead you, how its shapes are chosen and what makes a fit slow. It takes up where [README.md](../README.md) leaves off. [Splits](splits.md) and [references](references.md) have their own limits, on their own pages.

## Segments
A curve is a penalized cubic spline of up to 24 segments, and its smoothness is chosen from the data. Pass `segments: 48` for finer detail, at a cost that grows with the cube of that number. A curve of 800 segments takes seconds, and one of 2,000 takes minutes. A curve that would have more than 2,000 is refused.

Segments hold equal shares of an input's distinct values. Where some rows are measured more finely than others, a coarse value counts as the values that its rows would have had at the finer precision. So a part of the range gets more segments for having more rows, but not just for having more decimals.

## Rows that a curve suits poorly
A curve suits rows that are spread over its range. Nothing warns of these cases:
- **Narrower gaps.** Only a wide gap is marked, by the rule below. A curve can still swing in a narrower one, where its `support` is `:observed`.
- **Narrow clusters.** Knots stay out of a cluster that's narrow beside the gaps around it, so a bend inside it can be missed, and the effect called absent. Ask for more segments: with a wave in each of two clusters 100 widths apart, 200 segments explained 91%, where 24 explained nothing. If an input spreads over many orders of magnitude, fit its logarithm. Replace codes for a missing value: one x of 1e15 among values from 0 to 99 makes a plain wave absent.
- **Very rare values.** Every curve is smoothed a little, so a spike at a value that one row in ten thousand has is about halved. Declare such an input as categorical.
- **One stray input.** A curve has one smoothness throughout, so if it loosens to reach a stray row, it wiggles everywhere. On a noisy line from 0 to 10, one x in 500 that's mistyped as 100 turns a straight effect into a curve with 10 degrees of freedom. Check each input's extremes.
- **Noise that drifts.** The score takes each row's noise to be independent. Noise that drifts over time is taken for an effect of time, or of any input that changes slowly. Where each row kept 90% of the last one's noise, time had an effect in all of 100 draws.

## Wide gaps
Where there are no rows, a curve can swing to many times the outcome's range. Fitted to a shop's sales of 12 to 60 between 9:00 and 17:00, a daily cycle predicts -141 for 1:00. The data can't settle what happens there, so the amount is left as it is, and its `support` is `:in_gap`. Both ways of predicting accept such a row. A plotted point has the same `support` as a prediction at its `x`, so you can leave it out or draw it dashed.
- Put an input's distinct fitted values in order, and measure the stretch between each two neighbors. For a cycle, take them modulo the period, and include the stretch round the wrap.
- A stretch is a wide gap if it's longer than a tenth of the fitted range (for a cycle, of the period), and also longer than 1.5 times the median stretch. With an even count, the median is the mean of the middle two.
- Rounding doesn't decide it. A stretch that's shorter than a billionth of the range or period is left out of the median, a value that close to a gap's end is at that end, and a stretch that close to either limit isn't longer than it.
- A gap's two ends are observed. Straight and absent effects have no gaps.

## What the data can't settle
Warnings are about pairs of terms, so neither of these gets one:
- **Several terms that imitate another together.** With an age, a year and a year of birth, the outcome age + 2 × year is fitted with year absent, and a slope of 3 for age.
- **Categories that aren't linked.** If two sets of stores sell no product in common, the difference between the sets could belong to the stores or to the products. The order of the terms decides which gets it, and there's a warning only if it's most of an effect.

## Warnings about an absent input
An input can be absent because another term took its effect, as a store does where each store has one price. So an absent input is judged by the effect that it would have as the only term. If a kept term can imitate that effect, you get the usual warning, unless one names those two already. Nothing warns you in these cases:
- Only several terms together can imitate the effect.
- The input has no effect alone, because other inputs cancel it or drown it out.
- The input is kept, and the other term took only a part of its effect, such as its bend, or its effect in one category. A kept input is judged by what it was left with.

## Inputs that are very alike
A start time and an end time get their true slopes, however large and opposite their effects are, and so does an input with a code for a missing value, beside a category that marks those rows. The limit is on what's left of an input once the other terms' lines and categories have copied what they can of it:
- **A hundred-thousandth of its standard deviation or more** is never refused, and gets the true slope. Calls of up to ten minutes over a year leave twice that, and so does a code of 999999 in 2% of the rows, among values from 0 to 10.
- **Less than that** is often fitted too. But if the model would score better by using more of the difference, `fit` fails with `:too_alike`, which names the input and the one that's most like it. Give the difference a column of its own, or replace the code. In noisy data, a slope that isn't refused may be too small by about two standard errors.
- **Under about 1e-14 of its largest value** is taken for rounding, whatever share of its spread that is. The input then counts as a copy, and nothing is refused. One copy is kept, and the other is named in a warning. A copy that was rounded more than that, as by storing it in 32 bits, counts as another input. It's refused only if the outcome follows its rounding, which can happen by chance where it has few values, and then you should leave it out.

Curves that are alike, such as a trend and a yearly season, may each have many segments. Fitted in turn, they could take tens of thousands of passes, so where passes are slow to settle they're fitted together, with any categories that hold them up. That starts after 64 passes, or some hundreds for the largest curves, so a `max_passes` as low as that can still refuse them.

## How shapes are chosen
Each term is tried in each of its shapes, with the other terms refitted around it, until no change lowers this score. A tie goes to the simpler shape.

    n ln(1 - R² + n / 10¹²) + strictness × (2.8 k n / (n - 1 - k) + s ln n)

Here n is the number of rows, k is the terms' total degrees of freedom, and s counts 1 for each straight or categorical term and 2 for each curved one. A split adds 1 to s, and each of its categories' effects counts as a term.

An effect's `scores` are those with the other terms refitted in their own shapes and smoothness. The search runs from an empty model and from a full one. It then tries each term straight and absent while the three terms most like it choose their shapes and smoothness again, so that a term doesn't keep a bend that belongs to another. It skips that where they couldn't make up the loss even if their flexibility were free. Two curves that nearly cancel explain nothing apart, so it also tries each term that may curve together with each of up to three that are much like it, with both equally loose.

It doesn't try every combination, so even with two inputs it may miss a better model, and nothing need warn you:
- It can miss curves that matter only when three or more are together, and a pair that gains little, or that needs one curve far looser than the other.
- A term may keep a bend that several others would draw better. At a correlation of 0.97, declaring a term straight scores better for up to 3 curves in 100.
- The order of the terms or the rows can change what it finds. That moved the score by over 20 in about 2 of 1,000 awkward models, mostly with 30 rows or fewer.
- Every curve is smoothed a little, so two that have to be thousands of times the outcome's size come out too small. A daily cycle at an actual time less that at a planned time is 99.9% explained if they're within a minute, 68% within ten seconds, and absent within one.

If a term may be split, the search first finds the best model without splits, so a split never makes the score worse. It then runs again, from that model and from one with every such term split. It also tries each split term in each shared shape, and as its loosest shared curve, while all the others choose again. With correlated inputs, it missed a split that scored a little better in about 2 of 1,000 drawn models, and it could also keep a split where a shared curve would score a little better. As with any score, a losing split's leaves an absent categorical term absent.

With 10 or more categories, one that no other term can draw much of is given the stiffness that's best with the other terms held still. Its reported scores still come from refits. That can cost the model a few points of score.

## What makes a fit slow
| | Rows | Seconds |
|-|-:|-:|
| 11 terms, in 820 MB (bench/main.stet) | 1,000,000 | 2 |
| 51 correlated terms | 100,000 | 17 |
| A trend and a season, with 365 segments each (bench/detail.stet) | 17,520 | 2 |
| Hour by store, for a year at 50 stores (bench/stores.stet) | 438,000 | 0.3 |
| The same for 500 stores | 4,380,000 | 10 |
| Hour by store for 50 stores, beside 5,000 products (bench/splits.stet) | 100,000 | 2 |
| Five inputs by store | 50,000 | 3 |
| Three correlated inputs by store | 50,000 | 7 |
| Three inputs by store, beside 2,000 products | 50,000 | 13 |
| Five inputs by store, with 200 rows for each | 10,000 | 25 |
| Ten smooth terms beside 20,000 categories | 100,000 | 16 |
| 3,650 days, beside batches that run from one midday to the next | 73,000 | 20 |

Terms and segments cost more than rows. These can still take minutes:
- **Splits.** The time grows with the square of the number of categories, and faster than that with the number of split terms. It's many times longer if those inputs are correlated, if a category has few rows for so many curves, if a split only just wins, or if another term links the categories, as products do.
- **Large categorical terms.** Every trial of every other term refits all their categories. Two that are linked only in a long chain settle slowly, and 12,000 such days and batches are refused at the default `max_passes`. A trend and a season of 200 segments each, beside 1,500 such days and batches, take several minutes.
