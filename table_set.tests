test "each chosen table comes out once, in order" (rows: [u8; max_rows]) {
  row_count = each(0..=7)
  var tables = TableSet(row_count, row => rows[row]), popped = List<Int>()
  while tables.pop() is some(table) { popped.push(table) }

  numbers = List.filled_by(row_count * lanes, n => n)
  expect popped == numbers.filter(n => ((rows[n / lanes] >> (n % lanes)) & 1) == 1)
}
