// The tables that are still to be probed for a line, with a bit for each.

import masks
import ./product { code_size }

// The eight tables that examine the same bits of the product make a row, and each has a lane in it.
pub const lanes = 8
pub const max_rows = code_size + 1
pub const max_tables = max_rows * lanes

pub type Lane = Int where 0 <= it < lanes

// A table's row times `lanes`, plus its lane.
pub type TableNumber = Int where 0 <= it < max_tables

// Only a book with prefixes of every size has one more row than the first word holds.
pub type TableSet { first_rows: u64 = 0, last_row: u8 = 0 }

pub spec fn TableSet.has(self, table: Int) -> Bool {
  opaque

  has_bit(@first_rows, table) or has_bit(@last_row, table - 64)
}

// Gets smaller with each `pop`.
pub fn TableSet.weight(self) -> i128 { i128(@first_rows) + i128(@last_row) }

// `choose` returns a bit for each lane of a row. They're collected before any table is probed,
// since each loop over bits costs a mispredicted branch.
pub inline fn TableSet.new(row_count: Size, choose: fn(Size) -> u8) -> TableSet {
  proved require row_count <= max_rows
  claim every table in 0..max_tables {
    result.has(table)
      == (table / lanes < row_count and has_bit(choose(table / lanes), table % lanes))
  }

  var first_rows: u64 = 0
  for row in 0..min(row_count, max_rows - 1) {
    invariant every table in 0..64 {
      has_bit(first_rows, table)
        == (table / lanes < row and has_bit(choose(table / lanes), table % lanes))
    }

    first_rows = with_row(first_rows, row, choose(row))
  }

  TableSet { first_rows, last_row: if row_count == max_rows { choose(max_rows - 1) } else { 0 } }
}

inline fn with_row(word: u64, row: Int, bits: u8) -> u64 {
  require 0 <= row < max_rows - 1
  claim every k in 0..64 {
    has_bit(result, k) == (has_bit(word, k) or (k / lanes == row and has_bit(bits, k % lanes)))
  }

  word | (u64(bits) << (row * lanes))
}

// Removes the table with the lowest number.
pub inline fn TableSet.pop(edit self) -> TableNumber? {
  claim result is none or @weight() < (old self).weight()
  claim if result is some(table) {
    (old self).has(table)
  } else {
    every table in 0..max_tables { not (old self).has(table) }
  }

  claim every table in 0..max_tables { @has(table) == ((old self).has(table) and result != table) }

  if @first_rows != 0 {
    table = masks.first_set_bit(@first_rows)
    @first_rows = masks.clear_first_set_bit(@first_rows)
    return table
  }

  if @last_row == 0 { return none }
  lane = @last_row.trailing_zeros()
  @last_row &= @last_row - 1
  64 + lane
}
