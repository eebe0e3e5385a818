test "columns are found by name and kind" {
  dataset = Dataset([Column.numbers("hour", [9.0, 17.0]), Column.categories("day", ["Mon", "Tue"])])
  expect dataset.row_count == 2
  expect dataset.numbers("hour") == [9.0, 17.0]
  expect dataset.categories("day") == ["Mon", "Tue"]
  expect dataset.numbers("wind") fails :missing_column("wind")
  expect dataset.categories("wind") fails :missing_column("wind")
  expect dataset.numbers("day") fails :expected_numbers("day")
  expect dataset.categories("hour") fails :expected_categories("hour")
}

test "columns need different names and the same length" {
  hour = Column.numbers("hour", [9.0, 17.0])
  expect Dataset([hour, hour]) fails :duplicate_column("hour")
  expect Dataset([hour, Column.categories("day", ["Mon"])]) fails :uneven_column("day", 1, 2)
}

test "a number that isn't finite is refused, with its row" {
  bad = each(F64.nan(), F64.infinity(), -F64.infinity())
  expect Dataset([Column.numbers("hour", [9.0, bad])]) fails :not_finite("hour", 1)
}

expect Dataset([]).row_count == 0
