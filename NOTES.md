# Notes

## Open questions about the spec
None.

## Rules that must always hold
1. My prediction is the baseline plus exactly one contribution from each retained term, split or not, and nothing else.
2. A cyclic curve has no jump and no kink where it wraps.
3. A term, or a category's effect, is kept only if that scores better than leaving it out, and is curved only if that scores better than a straight line. A term is split only if that scores better than one shared effect too.
4. I'm always told when a prediction meets a category that the model never saw.
5. I get one curve for each input, or one for each category if its term is split, and it shows what predictions really use. A plotted point has the same amount and the same support as a prediction at its x, in its category.
6. I'm warned when one input's curve can imitate another's, and when a kept term can imitate the effect that an absent input has alone.
7. Each term is the fit to what the others leave unexplained, and every score that I'm given comes from a fit that settled. If the data can't be fitted, or a fit doesn't settle within `max_passes`, I'm told why. I never get a NaN.
8. Inputs that are very alike get their true slopes, or a refusal that names two of them. Alike inputs aren't refused just because I gave their curves many segments.
9. I'm always told when a curve's value comes from a wide gap, and never for a row that it was fitted to.
10. An effect reads 0 at its reference, and a reference changes no prediction's value, even in a row with an unseen category. Both hold apart from rounding.
11. Finer measurements in one part of a range don't cost me the curve in a part that's full of rows.

## Other rules
- A constant input is absent, and a constant outcome makes every term absent. One row is enough to fit a baseline.
- A shape isn't tried if the model would then have as many degrees of freedom as rows, so a category for every row is absent.
- At the default `strictness`, an effect under about a hundred-thousandth of the outcome's spread counts as rounding, and is absent. Near 0, rounding alone can keep a term.
- Of two inputs that are exact copies and are declared alike, the absent one has no curved score while the kept one is curved. If they're by a column, it has no split score either, and only an absent one while the kept one is split. A copy that lies millions of times its spread from 0 has no straight score either. Copies that are declared differently, such as a trend and a season, may both be kept.
- For inputs to be refused as too alike, their difference has to earn one degree of freedom by the score, and two steps as well unless every term that draws it is kept. A `strictness` below 1 isn't applied to that.
- An absent input's effect alone is fitted at the model's `strictness`. If it's by a column, it may be split, but that column's categorical term isn't beside it.
- An imitator has to earn its flexibility by the score too, but a `strictness` above 1 isn't applied to it, so that hides no warning.
- When a category's effect is judged alone, a curve that imitates it has to earn its freedom from that category's rows. A line, and any imitator of a whole effect, is scored on all the rows. So if nearly all of a split effect lies in one category of about 30 rows or fewer, an unrelated smooth term by the same column is still warned of.
- An input has at most one term, and can't be the outcome.
- Categories are compared exactly, and their amounts aren't shrunk, however few rows they have.
- When predicting, an absent term's column is read only for unseen categories, so it may be of the other kind.
- A cyclic input may be any finite number, and is taken modulo its period. Its curve is plotted from 0 to the period.
- A range or a slope that's too large for a float is refused. So is a value that lies more than about 1e308 times its fitted range away.
