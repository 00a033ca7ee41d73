// Says which tables are worth probing for a line, and how strong an entry each may have for it.
//
// The eight tables that examine the same bits of the product make a row, and are tested together,
// one in each lane of a vector. Each entry leaves marks in one cell of its row, as in a Bloom
// filter. A cell that lacks one of a line's marks rules the table out, and one that has them all
// only means that it may have a match.
//
// A cell's position depends only on the product, the destination and the lane. So a row takes two
// plain loads, which have less than half the latency of a gather.

part proofs/filter

import ./marker { Marker, has_all, lane_of, open_destination, strength_bits }
import ./packing { Day, Mask, Pattern, Period, destination_in, prefix_masks, product_in }
import ./table_set { Lane, TableNumber, TableSet, lanes, max_rows, max_tables }

// Stands for a priority. The filter keeps only the top bits, so strengths should be spread evenly.
pub type Strength = u32

const cells_per_key = 12

pub type Filter { rows: List<Row>, marker: Marker } where rows.size <= max_rows

type Row { product_mask: u32, shift: Shift, cells: List<u32> }
  where cells.size == (1 << (64 - shift)) + lanes

type Shift = Int where 16 <= it <= 63

// Makes room for these distinct patterns, whose entries then have to be added.
pub fn Filter.new(patterns: [Pattern], periods: [Period]) -> Filter {
  require patterns.size <= u32.max_value()
  claim every pattern in patterns { result.table_of(pattern.mask) is not none }
  claim if patterns.is_empty() { result.is_empty() }

  // Of two tables with equal strengths, the later is probed first. Lookups are some 5% faster if
  // that's the one with the shorter prefix.
  var rows = List<Row>()
  for level, product_mask in reverse prefix_masks {
    invariant rows.size <= max_rows - level and (patterns.size > 0 or rows.is_empty())
    invariant every pattern in patterns {
      if prefix_masks[level..].has(product_in(pattern.mask)) {
        rows.any(row => row.product_mask == product_in(pattern.mask))
      }
    }

    count = patterns.count(pattern => product_in(pattern.mask) == product_mask)
    if count > 0 { rows.push(Row(product_mask, u32(count))) }
  }

  Filter { rows, marker: Marker(patterns, periods) }
}

pub spec fn Filter.is_empty(self) -> Bool { @rows.is_empty() }

fn Row.new(product_mask: u32, key_count: u32) -> Row {
  require key_count > 0

  shift = 64 - (Int(key_count) * cells_per_key).bit_width()
  Row { product_mask, shift, cells: List.filled((1 << (64 - shift)) + lanes, u32(0)) }
}

// This is none if the filter has no room for the mask.
pub fn Filter.table_of(self, mask: Mask) -> TableNumber? {
  row = try @rows.find_where(row => row.product_mask == product_in(mask))
  row * lanes + lane_of(mask)
}

pub proof fn masks_share_no_table(filter: Filter, a: Mask, b: Mask) {
  claim if filter.table_of(a) is some(table) and filter.table_of(b) == table { a == b }
}

pub fn Filter.add(edit self, pattern: Pattern, period: Period, strength: Strength) {
  proved require @table_of(pattern.mask) is not none

  // Each line that the entry matches is promised its strength, and no earlier promise is lowered.
  claim every key: u64 {
    every day: Day {
      if pattern.accepts(key)
          and period.has(day)
          and (old self).table_of(pattern.mask) is some(table) {
        @promise(table, key, day) >= enough_for(strength)
      }
    }
  }

  claim every key: u64 {
    every day: Day {
      every table: TableNumber {
        @promise(table, key, day) >= (old self).promise(table, key, day)
      }
    }
  }

  claim every mask: Mask { @table_of(mask) == (old self).table_of(mask) }

  table = @table_of(pattern.mask) else never
  (row, lane) = (table / lanes, table % lanes)
  marks = @marker.for_entry(pattern, period)
  spec before = self
  @rows[row].add(pattern.key, lane, marks, strength)

  prove every key: u64 {
    every day: Day {
      if pattern.accepts(key) and period.has(day) {
        @promise(table, key, day) >= enough_for(strength)
      }
    }
  } by {
    matches_share_a_cell(@rows[row], pattern, key)
    cell_keeps_promise(
      table,
      @rows[row].cell(key, lane),
      marks,
      strength,
      @marker.wanted(key, day, lane),
    )
  }

  prove every key: u64 {
    every day: Day {
      every other: TableNumber { @promise(other, key, day) >= before.promise(other, key, day) }
    }
  } by {
    if other / lanes == row {
      k = other % lanes
      fuller_cell_promises_more(
        other,
        @rows[row].cell(key, k),
        before.rows[row].cell(key, k),
        @marker.wanted(key, day, k),
      )
    }
  }
}

fn Row.add(edit self, key: u64, lane: Lane, marks: u32, strength: Strength) {
  claim @product_mask == old @product_mask
  claim covers(@cell(key, lane), marks, strength)
  claim every other: u64 {
    every k: Lane {
      covers(@cell(other, k), (old self).cell(other, k), (old self).cell(other, k))
    }
  }

  at = @position(key, lane)
  @cells[at] = merged(@cells[at], marks, strength)
}

// The cell has all of these marks, and at least this strength.
spec fn covers(cell: u32, marks: u32, strength: Strength) -> Bool {
  opaque

  claim if marks == cell and strength == cell { result }

  has_all(cell, marks & ~strength_bits) and (cell & strength_bits) >= (strength & strength_bits)
}

fn merged(cell: u32, marks: u32, strength: Strength) -> u32 {
  claim covers(result, marks, strength) and covers(result, cell, cell)

  marked = cell | marks
  max(marked, (marked & ~strength_bits) | (strength & strength_bits))
}

fn Row.position(self, key: u64, lane: Lane) -> Int {
  claim 0 <= result < @cells.size

  @start_for(key, has_destination: lane < open_destination) + lane
}

spec fn Row.cell(self, key: u64, lane: Lane) -> u32 {
  opaque

  @cells[@position(key, lane)]
}

inline fn Row.start_for(self, key: u64, has_destination: Bool) -> Int {
  product = u64(product_in(key) & @product_mask) *% 0x9e37_79b9_7f4a_7c15
  destination = u64(destination_in(key)) *% 0xd6e8_feb8_6659_fd93
  Int((if has_destination { product +% destination } else { product }) >> @shift)
}

inline fn Row.cells_for(self, key: u64) -> [u32; lanes] {
  claim every k in 0..lanes { result[k] == @cell(key, k) }

  given = @start_for(key, has_destination: true)
  open = @start_for(key, has_destination: false)
  given_cells = @cells[given..given + lanes]
  open_cells = @cells[open..open + lanes]
  var cells = [u32(0); lanes]
  for k in 0..lanes {
    cells[k] = if k < open_destination { given_cells[k] } else { open_cells[k] }
  }

  cells
}

// A table's promise for a line is its cell's strength, then this bit, and then its number. One
// that's ruled out has none.
const possible: u32 = 128

inline fn promise_of(table: TableNumber, cell: u32, marks: u32) -> u32 {
  claim (result != 0) == has_all(cell, marks)
  claim result == 0 or result % possible == table

  promise = (cell & strength_bits) | possible | u32(table)
  if has_all(cell, marks) { promise } else { 0 }
}

// The code works out a whole row of these at once.
pub spec fn Filter.promise(self, table: TableNumber, key: u64, day: Day) -> u32 {
  opaque

  claim result == 0 or result % possible == table

  row = @rows.get(table / lanes) else return 0
  promise_of(table, row.cell(key, table % lanes), @marker.wanted(key, day, table % lanes))
}

inline fn Filter.promises(self, row: Int, key: u64, marks: [u32; lanes]) -> [u32; lanes] {
  require 0 <= row < @rows.size
  claim every k in 0..lanes {
    result[k] == promise_of(row * lanes + k, @rows[row].cell(key, k), marks[k])
  }

  cells = @rows[row].cells_for(key)
  var promises = [u32(0); lanes]
  for k in 0..lanes {
    promises[k] = promise_of(row * lanes + k, cells[k], marks[k])
  }

  promises
}

// The least promise that can match a strength. A table that can only tie is still searched, since a
// tie may be a conflict.
pub fn enough_for(strength: Strength) -> u32 {
  claim result > 0

  (strength & strength_bits) | possible
}

pub inline fn table_that_made(promise: u32) -> TableNumber {
  require promise % possible < max_tables

  promise % possible
}

inline fn highest(promises: [u32; lanes]) -> u32 {
  claim every k in 0..lanes { promises[k] <= result }
  claim any k in 0..lanes { promises[k] == result }

  var top: u32 = 0
  for k in 0..lanes { top = max(top, promises[k]) }

  top
}

inline fn keep_best_two(
  edit best: [u32; lanes],
  edit second: [u32; lanes],
  promises: [u32; lanes],
) {
  claim every k in 0..lanes { best[k] == max((old best)[k], promises[k]) }
  claim every k in 0..lanes {
    second[k] == max((old second)[k], min((old best)[k], promises[k]))
  }

  for k in 0..lanes {
    second[k] = max(second[k], min(best[k], promises[k]))
    best[k] = max(best[k], promises[k])
  }
}

// The two highest promises for a line.
pub inline fn Filter.best_two(self, key: u64, day: Day) -> (u32, u32) {
  claim result.0 % possible < max_tables and result.1 % possible < max_tables
  claim result.1 <= result.0
  claim if @is_empty() { result.0 == 0 }
  claim every table: TableNumber {
    @promise(table, key, day) == result.0 or @promise(table, key, day) <= result.1
  }

  marks = @marker.for_line(key, day)
  var best = [u32(0); lanes], second = [u32(0); lanes]
  for row in 0..@rows.size {
    invariant every k in 0..lanes {
      second[k] <= best[k]
        and best[k] % possible < max_tables
        and second[k] % possible < max_tables
        and (best[k] == 0 or best[k] % lanes == k)
    }

    invariant every table: TableNumber {
      promise = @promise(table, key, day)
      table / lanes >= row or promise == best[table % lanes] or promise <= second[table % lanes]
    }

    promises = @promises(row, key, marks)

    keep_best_two(edit best, edit second, promises)
  }

  top = highest(best)
  for k in 0..lanes {
    second[k] = if best[k] == top { second[k] } else { best[k] }
  }

  (top, highest(second))
}

inline fn lanes_where(is_set: fn(Int) -> Bool) -> u8 {
  claim every k in 0..lanes { has_bit(result, k) == is_set(k) }

  var bits: u32 = 0
  for k in 0..lanes {
    bits |= if is_set(k) { u32(1) << k } else { 0 }
  }

  u8(bits)
}

// The tables that may have a match.
pub inline fn Filter.possible_tables(self, key: u64, day: Day) -> TableSet {
  claim every table: TableNumber { result.has(table) == (@promise(table, key, day) != 0) }

  marks = @marker.for_line(key, day)
  TableSet(@rows.size, row => {
    // No such row is asked for, here or below, but `stet add` would report the index as a guard.
    if row >= @rows.size { return 0 }
    cells = @rows[row].cells_for(key)
    lanes_where(k => has_all(cells[k], marks[k]))
  })
}

// The tables that promise at least `low`, but less than `high`.
pub inline fn Filter.tables_between(self, key: u64, day: Day, low: u32, high: u32) -> TableSet {
  claim every table: TableNumber {
    if 0 < low <= @promise(table, key, day) < high { result.has(table) }
  }

  marks = @marker.for_line(key, day)
  TableSet(@rows.size, row => {
    if row >= @rows.size { return 0 }
    promises = @promises(row, key, marks)
    lanes_where(k => (low <= promises[k]) & (promises[k] < high))
  })
}
