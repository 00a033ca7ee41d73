// Says which tables are worth probing for a line, and how strong an entry each may have for it.
//
// The eight tables that examine the same bits of the product make a row, and are tested together,
// one in each lane of a vector. Each entry leaves marks in one cell of its row, as in a Bloom
// filter. A cell that lacks one of a line's marks rules the table out, and one that has them all
// only means that it may have a match.
//
// A cell's position depends only on the product, the destination and the lane. So a row takes two
// plain loads, which have less than half the latency of a gather.

import ./marker { Marker, has_all, lane_of, open_destination, strength_bits }
import ./packing { Day, Mask, Pattern, Period, destination_in, prefix_masks, product_in }
import ./table_set { Lane, TableNumber, TableSet, lanes, max_rows, max_tables }

// Stands for a priority. The filter keeps only the top bits, so strengths should be spread evenly.
pub type Strength = u32

const cells_per_key = 12

pub type Filter { rows: List<Row>, marker: Marker } where rows.size <= max_rows

type Row { product_mask: u32, shift: Shift, cells: List<u32> }
  where cells.size == (1 << (64 - shift)) + lanes

type Shift = Int where 16 <= it <= 63

// Makes room for these distinct patterns, whose entries then have to be added.
pub fn Filter.new(patterns: [Pattern], periods: [Period]) -> Filter {
  require patterns.size <= u32.max_value()

  var rows = List<Row>()
  for product_mask in prefix_masks {
    count = patterns.count(pattern => product_in(pattern.mask) == product_mask)
    if count > 0 { rows.push(Row(product_mask, u32(count))) }
  }

  Filter { rows, marker: Marker(patterns, periods) }
}

fn Row.new(product_mask: u32, key_count: u32) -> Row {
  require key_count > 0

  shift = 64 - (Int(key_count) * cells_per_key).bit_width()
  Row { product_mask, shift, cells: List.filled((1 << (64 - shift)) + lanes, u32(0)) }
}

// This is none if the filter has no room for the mask.
pub fn Filter.table_of(self, mask: Mask) -> TableNumber? {
  row = try @rows.find_where(row => row.product_mask == product_in(mask))
  row * lanes + lane_of(mask)
}

pub fn Filter.add(edit self, pattern: Pattern, period: Period, strength: Strength) {
  proved require @table_of(pattern.mask) is not none

  table = @table_of(pattern.mask) else never
  marks = @marker.for_entry(pattern, period)
  @rows[table / lanes].add(pattern.key, table % lanes, marks, strength)
}

fn Row.add(edit self, key: u64, lane: Lane, marks: u32, strength: Strength) {
  at = @start_for(key, has_destination: lane < open_destination) + lane
  cell = @cells[at] | marks
  @cells[at] = max(cell, (cell & ~strength_bits) | (strength & strength_bits))
}

inline fn Row.start_for(self, key: u64, has_destination: Bool) -> Int {
  product = u64(product_in(key) & @product_mask) *% 0x9e37_79b9_7f4a_7c15
  destination = u64(destination_in(key)) *% 0xd6e8_feb8_6659_fd93
  Int((if has_destination { product +% destination } else { product }) >> @shift)
}

inline fn Row.cells_for(self, key: u64) -> [u32; lanes] {
  given = @start_for(key, has_destination: true)
  open = @start_for(key, has_destination: false)
  given_cells = @cells[given..given + lanes]
  open_cells = @cells[open..open + lanes]
  var cells = [u32(0); lanes]
  for k in 0..lanes {
    cells[k] = if k < open_destination { given_cells[k] } else { open_cells[k] }
  }

  cells
}

// A table's promise for a line is its cell's strength, then this bit, and then its number. One
// that's ruled out has none.
const possible: u32 = 128

inline fn Filter.promises(self, row: Int, key: u64, marks: [u32; lanes]) -> [u32; lanes] {
  cells = @rows[row].cells_for(key)
  var promises = [u32(0); lanes]
  for k in 0..lanes {
    promise = (cells[k] & strength_bits) | possible | u32(row * lanes + k)
    promises[k] = if has_all(cells[k], marks[k]) { promise } else { 0 }
  }

  promises
}

// The least promise that can match a strength. A table that can only tie is still searched, since a
// tie may be a conflict.
pub fn enough_for(strength: Strength) -> u32 { (strength & strength_bits) | possible }

pub inline fn table_that_made(promise: u32) -> TableNumber { promise % possible }

inline fn highest(promises: [u32; lanes]) -> u32 {
  var top: u32 = 0
  for k in 0..lanes { top = max(top, promises[k]) }

  top
}

// The two highest promises for a line.
pub inline fn Filter.best_two(self, key: u64, day: Day) -> (u32, u32) {
  marks = @marker.for_line(key, day)
  var best = [u32(0); lanes], second = [u32(0); lanes]
  for row in 0..@rows.size {
    promises = @promises(row, key, marks)
    for k in 0..lanes {
      second[k] = max(second[k], min(best[k], promises[k]))
      best[k] = max(best[k], promises[k])
    }
  }

  top = highest(best)
  for k in 0..lanes {
    second[k] = if best[k] == top { second[k] } else { best[k] }
  }

  (top, highest(second))
}

inline fn lanes_where(is_set: fn(Int) -> Bool) -> u8 {
  var bits: u32 = 0
  for k in 0..lanes {
    bits |= if is_set(k) { u32(1) << k } else { 0 }
  }

  u8(bits)
}

// The tables that may have a match.
pub inline fn Filter.possible_tables(self, key: u64, day: Day) -> TableSet {
  marks = @marker.for_line(key, day)
  TableSet(@rows.size, row => {
    cells = @rows[row].cells_for(key)
    lanes_where(k => has_all(cells[k], marks[k]))
  })
}

// The tables that promise at least `low`, but less than `high`.
pub inline fn Filter.tables_between(self, key: u64, day: Day, low: u32, high: u32) -> TableSet {
  marks = @marker.for_line(key, day)
  TableSet(@rows.size, row => {
    promises = @promises(row, key, marks)
    lanes_where(k => (low <= promises[k]) & (promises[k] < high))
  })
}
