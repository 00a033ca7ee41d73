test "strengths are spread evenly, however far apart the priorities are" {
  expect strengths_of([Int.max_value(), 2, 2, 1, Int.min_value()])
    == [3, 2, 2, 1, 0].map(quarters => u32(quarters << 30))
  expect strengths_of([7, 7]) == [0, 0] and strengths_of([]).is_empty()
}
