// Lemmas about the bits of the filter's cells.

part of filter

proof fn matches_share_a_cell(row: Row, pattern: Pattern, key: u64) {
  require row.product_mask == product_in(pattern.mask), pattern.accepts(key)

  spec lane = lane_of(pattern.mask)
  claim row.cell(key, lane) == row.cell(pattern.key, lane)

  prove (product_in(key) & row.product_mask) == (product_in(pattern.key) & row.product_mask)
  prove destination_in(pattern.mask) == 0 or destination_in(key) == destination_in(pattern.key)
}

proof fn cell_keeps_promise(
  table: TableNumber,
  cell: u32,
  marks: u32,
  strength: Strength,
  wanted: u32,
) {
  require covers(cell, marks, strength), has_all(marks, wanted), (wanted & strength_bits) == 0
  claim promise_of(table, cell, wanted) >= enough_for(strength)
}

proof fn fuller_cell_promises_more(table: TableNumber, fuller: u32, cell: u32, wanted: u32) {
  require covers(fuller, cell, cell), (wanted & strength_bits) == 0
  claim promise_of(table, fuller, wanted) >= promise_of(table, cell, wanted)
}
