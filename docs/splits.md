# A curve for each category
A smooth, straight or cyclic term may be declared by a column of categories. That column needs a categorical term too, which carries the differences in level.

```stet
import stats/additive { Column, Dataset, Term }

fn main() {
  // Four weeks of made-up hourly demand, which peaks at 8:00 on weekdays and at 13:00 on weekends.
  hour = List.filled_by(672, row => F64(row % 24))
  kind: List<Text> = List.filled_by(672, row => if row / 24 % 7 < 5 { "weekday" } else { "weekend" })
  demand = List.filled_by(672, row => {
    (level, peak) = if kind[row] == "weekday" { (150.0, 8.0) } else { (120.0, 13.0) }
    level + 40.0 * (15.0 * (hour[row] - peak)).to_radians().cos()
  })

  history = Dataset([
    Column.numbers("demand", demand),
    Column.numbers("hour", hour),
    Column.categories("kind", kind),
  ])

  terms = [Term.cyclic("hour", 24.0).by("kind"), Term.categorical("kind")]
  model = additive.fit(history, "demand", terms)
  effect = model.effects[0]
  Console.print("hour is {effect.shape}")
  for part in effect.categories() { Console.print("on a {part.category} it's {part.shape}") }

  morning = Dataset([Column.numbers("hour", [8.0]), Column.categories("kind", ["weekend"])])
  Console.print(model.predict(morning)[0].value.to_fixed(1))
}
```
```text
hour is split
on a weekday it's curved
on a weekend it's curved
130.4
```

The term is split only if that scores better than its best shared effect, absent included. Otherwise it's read and predicts like any other term. Each category's effect has its own shape and smoothness, and averages zero over that category's rows. **A category with few rows borrows nothing from the others,** so its effect may be absent, or noisy, where a shared one would have served it well.

| To read a split | What it gives |
|-|-|
| `effect.is_split()` | Whether its `shape` is `:split`. Its `freedom` is then the sum of its categories'. |
| `effect.scores.split`, `effect.scores.shared()` | The two scores that decided it, whichever won. A single category is never split, and has no split score. |
| `effect.categories()`, `effect.category(name)` | Each category's `shape`, `scores`, `freedom`, `slope()` and `curve()`, in the order that they first appeared. There are none unless it's split. |
| `effect.curve()` | It's `:split`, with the `points` of each `category`. |
| `contribution.category()` | The row's category, if the term is split. |
| `warning.category` | The category, if a warning is about that one alone. |

- **Predicting.** A split term needs both its columns, and gives one contribution, which is 0 where the category's effect is absent. Ranges and [wide gaps](limits.md#wide-gaps) are those of the category's own rows. A category that the model never saw fails `predict`. In `predict_allowing_unseen` it adds 0, is marked `:unseen`, and is listed once, under its column.
- **Warnings.** A split effect is judged as a whole, and then in each category, unless the whole has a warning for that imitator. An imitator that's by a column may use a curve for each category if it earns them, even if it isn't split. Against one category of the same column, it draws in those rows only.
- **Levels.** The categorical term compares each category's own average, and not the categories at the same x. If a is 2x from 0 to 10, and b is x + 3 from 5 to 15, b's level is 3 above a's, though b is below a at every x that they share. To compare them at one x, predict both there.
- **Uneven noise.** The score takes all rows to be equally noisy, so one noisy category can cause a split. With noise of 2 in one of four categories and 0.1 in the others, an input with no effect was split in over 80 of 100 draws.
