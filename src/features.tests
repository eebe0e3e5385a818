test "a large category's projection keeps its digits" {
  groups = Groups(List.filled_by(20_000, row => "{row % 2}"))
  projection = groups.project(List.filled(20_000, 0.1))
  expect projection.size == 2 and projection.all(product => product.is_near(10.0, 1e-14))
}
