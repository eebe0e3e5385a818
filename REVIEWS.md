# Reviews

## 2027-01-09, at 2217686
I read all the code, and called the package from another project. I tried 6,000 drawn models, with 2 to 2,000 rows, ties, long tails, codes for missing values, copies, sums of inputs and splits. None panicked, failed or gave a NaN. Their predictions bore out `explained` and the baseline, and references at fitted values moved none by over 1e-8 of the outcome's range. I also tried cycles with few values, timestamps, references at the wrap and far away, nested categories, up to 200 terms and 20,000 categories, and the gaps that README.md and NOTES.md name.

### Bugs
**1. A strong input is called absent with no warning, when another term has taken its effect.**
- **Input:** 2,000 rows. In row i, let s = i % 20. `store` is the category s, `price` is 5 + s % 5, and the outcome is 200 - 10 × price + 10 × (s / 5), with s / 5 rounded down. The terms are `Term.categorical("store")` and `Term.smooth("price")`, in either order, with the default options.
- **Right answer:** a warning that store can imitate price. Price alone explains 62% of the outcome, with a slope of -10, and store can reproduce any curve of price exactly. SPEC.md says that the package "warns when one curve can imitate another". NOTES.md has that as rule 6, and says that "a dropped term counts, since the other may have taken its effect".
- **What it did:** price is absent, and `warnings` is empty. Store 0 is predicted to sell 150 at a price of 5 and at a price of 9, both `:observed`. A reader concludes that price doesn't matter. Change only row 0, to a price of 6 and an outcome of 140, and price has a slope of -10, with the warning "store can imitate 100% of the effect of price".
- **With two curves:** `day` runs from 0 to 729, `temp` is 12 - 10 cos(2π day / 365), and the outcome is 3 × temp + 20 sin(4π day / 365), plus normal noise of 3. With `Term.cyclic("day", 365.0)` and `Term.smooth("temp")`, temp is absent with no warning, though alone it explains 68%.

**2. A split term takes minutes beside a categorical term that has many categories.**
- **Input:** 100,000 rows, each with a uniformly drawn store s of 50, hour h of 24 and product p of 5,000. The outcome is s + 30 sin(2π h / 24 + s / 25) + 10 sin(p), plus normal noise of 5. The terms are `Term.cyclic("hour", 24.0).by("store")`, `Term.categorical("store")` and `Term.categorical("product")`.
- **Right answer:** a fit in seconds. The same rows take 0.09 seconds without the product term, and 0.1 seconds without `.by("store")`. README.md says that 50 stores fit in under 2 seconds, and warns only of the number of categories that a term is by.
- **What it did:** it took 385 seconds, and gave the right shapes. With 500 products it took 15 seconds, with 2,000 it took 78, and with 10,000 I stopped it after 9 minutes. Up to three fits ran at once, on four cores.

### For the owner to decide
README.md or NOTES.md names each of these, so I don't count them as bugs. Each could still mislead a user, and none gives a warning.
- **Should a reference beyond the fitted range be marked or refused?** Fit 100 + (x - 18)² / 6 at each whole x from 10 to 40, and measure from 0. At 30, x adds -12.2 and is `:observed`, where the true difference is -30. A reference in a wide gap is refused for just this harm.
- **Should several terms that imitate another together be warned of?** Take every age from 20 to 69 in every year from 1970 to 2019, with birth year = year - age, all three smooth. For the outcome age + 2 × year, year is absent, and age has a slope of 3.
- **Should an effect that the knots can't reach be called absent?** With x = i % 100 and the outcome sin(x / 10), one x of 1e15 in 2,000 rows takes `explained` to 0. With -9999 or 999999999 in its place, it's 0.99. A noiseless wave in two clusters 100 widths apart is absent too.
- **Should a very rare value be smoothed so much?** A spike of 100 in one row of 10,000, with no noise, is predicted as 44.
- **Should a narrower gap be marked?** With 12 clusters a tenth wide and 1 apart, and an outcome that rises from 0 to 10 in each, the curve falls to -3.8 between them, and is `:observed`.
- **Should a category with few rows borrow the shared effect?** Beside two categories with slopes of 2 and 3, one with a single row is flat. It predicts 0 at x = 10, where the others predict 20 and 30.
- **May the order of the terms or rows change the model?** Reversing the terms and shuffling the rows moved the score by over 20 in 12 of the 6,000 drawn models. Eight of those had 30 rows or fewer, and in four of them one order found no effect at all.
