// A hundred values from 20 up, which are a hundredth apart and have two rows each.
fn hundredths() -> List<Distinct> {
  List.filled_by(100, i => Distinct { position: 20.0 + F64(i) / 100.0, rows: 2 })
}

fn whole_numbers(rows: Int) -> List<Distinct> {
  List.filled_by(10, i => Distinct { position: F64(i), rows })
}

test "a coarse value counts as the fine ones that it has both rows and room for" {
  expect weights(whole_numbers(rows: 60) + hundredths(), 4)[5] == 30
  expect weights(whole_numbers(rows: 600) + hundredths(), 4)[5] == 100
}

test "a value with few rows counts once, however far it is from the others" {
  expect weights(whole_numbers(rows: 1) + hundredths(), 4) == List.filled(110, 1)
}

test "a fine value counts once, however many rows it has" {
  var values = hundredths()
  values[50].rows = 6
  expect weights(values, 4) == List.filled(100, 1)
}

test "finer values within a coarse one's step take up its room" {
  halves = List.filled_by(9, i => Distinct { position: F64(i) + 0.5, rows: 2 })
  values = (whole_numbers(rows: 600) + halves).sorted_by(value => value.position) + hundredths()
  expect values[10].position == 5.0 and weights(values, 4)[10] == 99
}

test "two values that fall close together don't make all the others look coarse" {
  close: List<Distinct> = [
    Distinct { position: 30.0, rows: 1 },
    Distinct { position: 30.001, rows: 1 },
  ]
  expect weights(hundredths() + close, 4) == List.filled(102, 1)
}
