# Measuring from a reference
`model.measured_from(input, reference)` gives another model, in which that input's effect reads 0 at a value that you choose. Its plot and its contributions are differences from there, and the baseline takes up the change, so predictions keep their values, apart from rounding. Nothing is refitted, and the first model stays as it was.

```stet
import stats/additive { Column, Dataset, Term }

fn main() {
  // Made-up daily demand, which is lowest at 18 degrees, and lower on Saturdays.
  days: List<Text> = ["Mon", "Tue", "Wed", "Thu", "Fri", "Sat", "Sun"]
  temperature = List.filled_by(287, row => F64(row % 41))
  day = List.filled_by(287, row => days[row % 7])
  demand = List.filled_by(287, row => {
    (temperature[row] - 18.0).powi(2) / 6.0 + if day[row] == "Sat" { 60.0 } else { 100.0 }
  })

  history = Dataset([
    Column.numbers("demand", demand),
    Column.numbers("temperature", temperature),
    Column.categories("day", day),
  ])

  model = additive.fit(history, "demand", [Term.smooth("temperature"), Term.categorical("day")])
  report = model.measured_from("temperature", :number(18.0)).measured_from("day", :category("Mon"))
  Console.print("the baseline is {report.baseline.to_fixed(1)}")

  hot = Dataset([Column.numbers("temperature", [30.0]), Column.categories("day", ["Sat"])])
  for part in report.predict(hot)[0].contributions {
    if report.effect(part.input)?.reference is some(reference) {
      Console.print("{part.input} adds {part.amount.to_fixed(1)}, measured from {reference}")
    }
  }
}
```
```text
the baseline is 100.0
temperature adds 24.0, measured from 18
day adds -40.0, measured from "Mon"
```

- A reference is a `:number` for a smooth, straight or cyclic term, and a `:category` for a categorical one. `effect.reference` holds it as you gave it, or is none. A second one for the same input replaces the first.
- A number needn't be one that was in the rows, and a cyclic one is taken modulo the period. Beyond the fitted range, the reference is on the effect's tangent, so every difference rests on that. A `support` doesn't say so, as it's still about the row's own value.
- An absent effect's reference moves nothing. Shapes, slopes, freedom, scores and warnings never change.
- In `predict_allowing_unseen`, an unseen category still counts as average, and not as the reference. So it adds the average's difference from the reference.

It's refused if the input has no term, or if the reference is of the wrong kind, isn't finite, or is a category that the model never saw. It also has these limits:
- **A split effect can't have one.** Each category's effect would move by its own amount, and one baseline can't take that up. Its column can have one, and so can a term that's by a column but isn't split.
- **It can't be in a [wide gap](limits.md#wide-gaps).** Every amount would then come from where no rows hold the curve. Either end of the gap will do.
- **It can't move the baseline by more than a billion times the outcome's range,** since rounding would start to show in predictions. At that limit, it's under a millionth of the range for each reference. Nor can it move it by more than 1e290, where a sum could overflow.
