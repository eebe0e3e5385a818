# Notes

## Open questions about the spec
- **Is a stretch that only just passes a limit a wide gap?** Rounding mustn't decide it, but the rule gives no margin for its two limits. So a stretch has to pass each by a billionth of the range or period. Without that, 0.45 to 0.55 would be a gap in a range from 0 to 1, though 45 to 55 isn't one from 0 to 100.

## Rules that must always hold
1. My prediction is the baseline plus exactly one contribution from each retained term, and nothing else.
2. A cyclic curve has no jump and no kink where it wraps.
3. A term is curved only if that scores better than a straight line, and is kept only if that scores better than leaving it out.
4. I'm always told when a prediction meets a category that the model never saw.
5. I get one curve for each input, and it shows what predictions really use. A plotted point has the same amount and the same support as a prediction at its x.
6. I'm warned when one input's curve can imitate another's.
7. Each term is the fit to what the others leave unexplained. If the data can't be fitted I'm told why, and I never get a NaN.
8. I'm always told when a curve's value comes from a wide gap, and never for a row that it was fitted to.

## Other rules
- A constant input is absent, and a constant outcome makes every term absent. One row is enough to fit a baseline.
- A shape isn't tried if the model would then have as many degrees of freedom as rows, so a category for every row is absent.
- At the default `strictness`, an effect under about a hundred-thousandth of the outcome's spread counts as rounding, and is absent. Near 0, rounding alone can keep a term.
- Of two inputs that are exact copies and are declared alike, one is kept, and the other is absent and named in a warning. It has no curved score while the kept one is curved. Copies that are declared differently, such as a trend and a season, may both be kept.
- Imitation is judged in pairs, and a dropped term counts, since the other may have taken its effect. Nothing warns of a curve that only several others together can imitate.
- An imitator has to earn its flexibility by the score too, but a `strictness` above 1 isn't applied to it, so that hides no warning.
- An input has at most one term, and can't be the outcome.
- Categories are compared exactly, and their amounts aren't shrunk, however few rows they have.
- When predicting, an absent term's column may be missing, or of the other kind. It's read only for unseen categories.
- A cyclic input may be any finite number, and is taken modulo its period. Its curve is plotted from 0 to the period.
- A range, slope or prediction that's too large for a float is refused. So is a value that lies more than about 1e308 times its fitted range away.
