# Reviews

## 2027-01-09, at 2217686
I read all the code, and called the package from another project. I tried 6,000 drawn models, with 2 to 2,000 rows, ties, long tails, codes for missing values, copies, sums of inputs and splits. None panicked, failed or gave a NaN. Their predictions bore out `explained` and the baseline, and references at fitted values moved none by over 1e-8 of the outcome's range. I also tried cycles with few values, timestamps, references at the wrap and far away, nested categories, up to 200 terms and 20,000 categories, and the gaps that README.md and NOTES.md name.

### Bugs
**1. A strong input is called absent with no warning, when another term has taken its effect.**
- **Input:** 2,000 rows. In row i, let s = i % 20. `store` is the category s, `price` is 5 + s % 5, and the outcome is 200 - 10 × price + 10 × (s / 5), with s / 5 rounded down. The terms are `Term.categorical("store")` and `Term.smooth("price")`, in either order, with the default options.
- **Right answer:** a warning that store can imitate price. Price alone explains 62% of the outcome, with a slope of -10, and store can reproduce any curve of price exactly. SPEC.md says that the package "warns when one curve can imitate another". NOTES.md has that as rule 6, and says that "a dropped term counts, since the other may have taken its effect".
- **What it did:** price is absent, and `warnings` is empty. Store 0 is predicted to sell 150 at a price of 5 and at a price of 9, both `:observed`. A reader concludes that price doesn't matter. Change only row 0, to a price of 6 and an outcome of 140, and price has a slope of -10, with the warning "store can imitate 100% of the effect of price".
- **With two curves:** `day` runs from 0 to 729, `temp` is 12 - 10 cos(2π day / 365), and the outcome is 3 × temp + 20 sin(4π day / 365), plus normal noise of 3. With `Term.cyclic("day", 365.0)` and `Term.smooth("temp")`, temp is absent with no warning, though alone it explains 68%.

**2. A split term takes minutes beside a categorical term that has many categories.**
- **Input:** 100,000 rows, each with a uniformly drawn store s of 50, hour h of 24 and product p of 5,000. The outcome is s + 30 sin(2π h / 24 + s / 25) + 10 sin(p), plus normal noise of 5. The terms are `Term.cyclic("hour", 24.0).by("store")`, `Term.categorical("store")` and `Term.categorical("product")`.
- **Right answer:** a fit in seconds. The same rows take 0.09 seconds without the product term, and 0.1 seconds without `.by("store")`. README.md says that 50 stores fit in under 2 seconds, and warns only of the number of categories that a term is by.
- **What it did:** it took 385 seconds, and gave the right shapes. With 500 products it took 15 seconds, with 2,000 it took 78, and with 10,000 I stopped it after 9 minutes. Up to three fits ran at once, on four cores.

### For the owner to decide
README.md or NOTES.md names each of these, so I don't count them as bugs. Each could still mislead a user, and none gives a warning.
- **Should a reference beyond the fitted range be marked or refused?** Fit 100 + (x - 18)² / 6 at each whole x from 10 to 40, and measure from 0. At 30, x adds -12.2 and is `:observed`, where the true difference is -30. A reference in a wide gap is refused for just this harm.
- **Should several terms that imitate another together be warned of?** Take every age from 20 to 69 in every year from 1970 to 2019, with birth year = year - age, all three smooth. For the outcome age + 2 × year, year is absent, and age has a slope of 3.
- **Should an effect that the knots can't reach be called absent?** With x = i % 100 and the outcome sin(x / 10), one x of 1e15 in 2,000 rows takes `explained` to 0. With -9999 or 999999999 in its place, it's 0.99. A noiseless wave in two clusters 100 widths apart is absent too.
- **Should a very rare value be smoothed so much?** A spike of 100 in one row of 10,000, with no noise, is predicted as 44.
- **Should a narrower gap be marked?** With 12 clusters a tenth wide and 1 apart, and an outcome that rises from 0 to 10 in each, the curve falls to -3.8 between them, and is `:observed`.
- **Should a category with few rows borrow the shared effect?** Beside two categories with slopes of 2 and 3, one with a single row is flat. It predicts 0 at x = 10, where the others predict 20 and 30.
- **May the order of the terms or rows change the model?** Reversing the terms and shuffling the rows moved the score by over 20 in 12 of the 6,000 drawn models. Eight of those had 30 rows or fewer, and in four of them one order found no effect at all.

## 2027-01-09, at 8660a25
The code hasn't changed since the review above, so its two bugs stand. I read all the code, and called the package from another project. I looked at what that review doesn't list: two inputs that matter only together, columns that mix whole numbers with decimals, several split terms at once, and categorical terms that are barely linked. Options are the defaults unless I say otherwise.

Nothing panicked or gave a NaN. Changing the units of the inputs and the outcome moved no score by over 0.01 in 200 drawn models. With normal, skewed or yes-or-no outcomes, 896 of 900 drawn effects got the right shape. An input beside its mirror image, 100 - x, got its warning.

### Bugs
**1. Two curves that explain everything together are both called absent, with no warning.**
- **Input:** 480 rows. In row i, the hour `planned` is (i % 96) / 4, without rounding, and `actual` is planned + 0.5 × (i % 5 - 2), so up to an hour early or late. With f(h) = 100 sin(2π h / 24), the outcome is f(actual) - f(planned), which runs from -26 to 26. The terms are `Term.cyclic("planned", 24.0)` and `Term.cyclic("actual", 24.0)`, in either order.
- **Right answer:** both curved, with a warning that each can imitate the other. The outcome is exactly a sum of two smooth cycles, with no noise. The package finds them at a `strictness` of 0.1, and by README.md's formula that model scores about -9,590 at a strictness of 1. README.md warns of a missed model only "with three or more correlated inputs".
- **What it did:** both are absent, `explained` and the score are 0, and `warnings` is empty. For a planned 0 and an actual 1 it predicts 0, where the outcome is 25.9. With 0.75 in place of 0.5, it finds both curves.
- **With drawn rows:** take 500 rows, with planned uniform over the day, actual uniform within an hour of it, and normal noise of 1. It explained under 30% in 16 of 20 draws. Within half an hour it did so in all 20, with smooth terms too.

**2. A few rows with decimals spoil a curve far away from them, when the other rows are whole numbers.**
- **Input:** 23,000 rows, where row i has a `temp` of i % 46 - 10, so each whole degree from -10 to 35 comes 500 times. Add 1,000 rows with a temp of 20 + j / 100, for j from 0 to 999, as if a finer thermometer came in one summer. The outcome is 50 exp(-(temp / 3)²), a peak at freezing, with no noise. The term is `Term.smooth("temp")`.
- **Right answer:** about 50 at 0 degrees, 3 at -5 and 0 at -10. Without the added rows, or with their temps rounded, it gives 49.5, 3.2 and 0.0, and explains 99.99%. The added rows lie on the same curve, 20 degrees or more from the peak. README.md says that "a curve suits rows that are spread over its range", and these are, with no gap, narrow cluster or rare value near the peak.
- **What it did:** it gave 24.3 at 0, 18.4 at -5 and -12.8 at -10, all `:observed`, and explained 59%. With 48 segments it explained 61%, and with 100 it explained 81%. For the outcome 10 sin(temp / 2), the added rows take `explained` from over 99.99% to 47%.

**3. A start time and an end time get slopes that are far too small, or none.**
- **Input:** 2,000 calls over a year, in seconds. In row i, `start` is 1,700,000,000 + 15,000 i, and `end` is start + 1 + (7 i) % 600, so a call lasts up to ten minutes. The outcome is 2 × (end - start). The terms are `Term.straight("start")` and `Term.straight("end")`.
- **Right answer:** slopes of -2 and 2, which explain everything. Every number is a whole one that a float holds exactly, and rule 7 of NOTES.md says that each term is the fit to what the others leave unexplained. No page gives a limit on how alike two inputs may be.
- **What it did:** the slopes are -1.34 and 1.34, and it explains 89%. A ten-minute call is predicted as 998, not 1,200. With 60 in place of 600, the slopes are -0.04 and 0.04, and it explains 4%. Both fits warn of imitation, but that doesn't tell a reader that the predictions are wrong too. With 10, both terms are absent, with no warning.

**4. Four or five split terms take minutes for 50 stores.**
- **Input:** 50,000 rows, where row i is in store s = i % 50. There are five independent inputs, each uniform from 0 to 1. The outcome is s, plus 10 sin(6 x + s / 25) for each input x, plus normal noise of 5. The terms are `Term.smooth(x).by("store")` for each, and `Term.categorical("store")`.
- **Right answer:** a fit in seconds. Fitting the five curves to each store's rows, one store at a time, takes 2 seconds in all, and the model without `.by` takes 0.07. README.md says that 50 stores fit in under 2 seconds, and doesn't warn of the number of split terms. Unlike bug 2 of the review above, this has no second categorical term.
- **What it did:** it took 552 seconds, and gave the right shapes. With one input it took 0.1 seconds, with two 5, with three 45, and with four 208. Up to three fits ran at once, on four cores.

### For the owner to decide
Each of these follows from a rule in README.md, so I don't count them as bugs.
- **Should levels that the data can't settle be warned of?** In 2,000 rows, stores 0 to 9 each sell products 0 to 9, and stores 10 to 19 each sell products 10 to 19. The outcome is 10 × (store % 10) + 10 × product, and both terms are categorical. With store declared first, store 10 is 100 above store 0, and product 10 is level with product 0. With product first, it's the other way round. Neither warns, since only 75% of an effect can be imitated.
- **Should a split's levels compare categories at the same x?** Category a is 2x at each whole x from 0 to 10, and b is x + 3 from 5 to 15, ten times over, with x by category. The levels put b 3 above a, though it's 2 to 7 below at every x that they share. A report such as "Saturday is 40 below Monday" could have the wrong sign.
- **Should one noisy category cause a split?** Take 500 rows in four categories, with noise of 2 in one and 0.1 in the others, and an x that has no effect. It was split in 83 of 100 draws, and with even noise in none. README.md lists "noise seldom causes one" as tested, but the score takes all rows to be equally noisy.
- **Should README.md give the time for large categorical terms?** Ten smooth terms beside 20,000 categories took 70 seconds for 100,000 rows. Days of 20 rows, beside batches that run from one midday to the next and one smooth term, took 34 seconds for 3,650 days. For 12,000 days the fit was refused at the default `max_passes`.
