# Notes

## Open questions about the spec
- **Which penalized score?** The spec names none. README.md gives the one in use: a corrected AIC, plus a fixed charge for each step from absent to straight to curved. Without that charge, a curve that barely bends would often beat the line by a hair.
- **What is "a straight line" for a cyclic term?** The only line that joins itself is flat, so a cyclic term is curved or absent, and has to beat the flat line.
- **Is an unseen category an error?** `predict` refuses it by name. `predict_allowing_unseen` counts it as average, and lists it in the prediction. That goes for an absent term too, since a new category may differ where the old ones didn't. The alternative is to ignore those, which would spare a user whose dropped column is full of new ids.
- **Does a dropped term count as a curve that can imitate another?** Yes, since it may have been dropped only because the other took its effect. Terms are compared in pairs, so nothing warns of a curve that only several others together can imitate.
- **Which straight line does a curve have to beat?** Its rival is the model with the three closest terms chosen again around it. With three or more correlated inputs, declaring a term straight can still score better, as it does for 1 to 3 curves in 100 at a correlation of 0.97. The alternative is to try every combination, whose time grows exponentially with the terms.
- **Should a curve follow a bend inside a narrow cluster?** Knots are kept out of one, so that noise can't give it an enormous slope. So with two clusters 100 widths apart, a wave inside them that explains 98% of the outcome is called absent. The alternative is to let knots in, at the risk of wild extrapolation from inputs such as whole numbers with a little jitter.
- **Should a very rare value get its full amount?** The least smoothing grows with the number of rows, which holds the swings back. So a spike of 100 in ten rows is fitted as 99 among a thousand rows, and as 9 among a million. The alternative is less smoothing, and wider swings.

## Rules that must always hold
1. My prediction is the baseline plus exactly one contribution from each retained term, and nothing else.
2. A cyclic curve has no jump and no kink where it wraps.
3. A term is curved only if that scores better than a straight line, and is kept only if that scores better than leaving it out.
4. I'm always told when a prediction meets a category that the model never saw.
5. I get one curve for each input, and it shows what predictions really use. A plotted point has the same amount and the same support as a prediction at its x.
6. I'm warned when one input's curve can imitate another's.
7. Each term is the fit to what the others leave unexplained. If the data can't be fitted I'm told why, and I never get a NaN.
8. I'm always told when a curve's value comes from a wide gap, and never for a row that it was fitted to.

## Other rules
- A constant input is absent, and a constant outcome makes every term absent. One row is enough to fit a baseline.
- A shape isn't tried if the model would then have as many degrees of freedom as rows, so a category for every row is absent.
- At the default `strictness`, an effect under about a hundred-thousandth of the outcome's spread counts as rounding, and is absent. Near 0, rounding alone can keep a term.
- Of two inputs that are exact copies and are declared alike, one is kept, and the other is absent and named in a warning. It has no curved score while the kept one is curved. Copies that are declared differently, such as a trend and a season, may both be kept.
- An imitator has to earn its flexibility by the score too, but a `strictness` above 1 isn't applied to it, so that hides no warning.
- An input has at most one term, and can't be the outcome.
- Categories are compared exactly, and their amounts aren't shrunk, however few rows they have.
- When predicting, an absent term's column may be missing, or of the other kind. It's read only for unseen categories.
- A cyclic input may be any finite number, and is taken modulo its period. Its curve is plotted from 0 to the period.
- A range, slope or prediction that's too large for a float is refused. So is a value that lies more than about 1e308 times its fitted range away.
