# Notes

## Open questions about the spec
- **Which penalized score?** The spec names none. README.md gives the one in use: a corrected AIC, plus a fixed charge for each step from absent to straight to curved. Without that charge, a curve that barely bends would often beat the line by a hair.
- **What is "a straight line" for a cyclic term?** The only line that joins itself is flat, so a cyclic term is curved or absent, and has to beat the flat line.
- **Is an unseen category an error?** `predict` refuses it by name. `predict_allowing_unseen` counts it as average, and lists it in the prediction. That goes for an absent term too, since a new category may differ where the old ones didn't. The alternative is to ignore those, which would spare a user whose dropped column is full of new ids.
- **Does a dropped term count as a curve that can imitate another?** Yes, since it may have been dropped only because the other took its effect. Terms are compared in pairs, so nothing warns of a curve that only several others together can imitate.
- **Should a cyclic curve be held near its data?** Its knots are evenly spaced, so between a few tight clusters of rows it can swing to many times the outcome's range, and is still marked as observed. Nothing in the spec forbids that, so README.md only warns of it.

## Rules that must always hold
1. My prediction is the baseline plus exactly one contribution from each retained term, and nothing else.
2. A cyclic curve has no jump and no kink where it wraps.
3. A term is curved only if that scores better than a straight line, and is kept only if that scores better than leaving it out.
4. I'm always told when a prediction meets a category that the model never saw.
5. I get one curve for each input, and it shows what predictions really use.
6. I'm warned when one input's curve can imitate another's.
7. Each term is the fit to what the others leave unexplained. If the data can't be fitted I'm told why, and I never get a NaN.

## Other rules
- A constant input is absent, and a constant outcome makes every term absent. One row is enough to fit a baseline.
- A shape isn't tried if the model would then have as many degrees of freedom as rows, so a category for every row is absent.
- At the default `strictness`, an effect under about a hundred-thousandth of the outcome's spread counts as rounding, and is absent. Near 0, rounding alone can keep a term.
- Of two inputs that are exact copies and are declared alike, one is kept, and the other is absent and named in a warning. It has no curved score while the kept one is curved. Copies that are declared differently, such as a trend and a season, may both be kept.
- An imitator has to earn its flexibility by the score too, but a `strictness` above 1 isn't applied to it, so that hides no warning.
- An input has at most one term, and can't be the outcome.
- Categories are compared exactly, and their amounts aren't shrunk, however few rows they have.
- When predicting, an absent term's column may be missing, or of the other kind. It's read only for unseen categories.
- A cyclic input may be any finite number, and is taken modulo its period. Its curve is plotted from 0 to the period.
- A range, slope or prediction that's too large for a float is refused.
