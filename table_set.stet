// The tables that are still to be probed for a line, with a bit for each.

import masks
import ./packing { prefix_masks }

// The eight tables that examine the same bits of the product make a row, and each has a lane in it.
pub const lanes = 8
pub const max_rows = prefix_masks.size
pub const max_tables = max_rows * lanes

pub type Lane = Int where 0 <= it < lanes

// A table's row times `lanes`, plus its lane.
pub type TableNumber = Int where 0 <= it < max_tables

pub type TableSet { bits: TableBits = 0 }

type TableBits = u64 where it < 1 << max_tables

pub spec fn TableSet.has(self, table: Int) -> Bool {
  opaque

  has_bit(@bits, table)
}

// Gets smaller with each `pop`.
pub fn TableSet.weight(self) -> u64 { @bits }

// `choose` returns a bit for each lane of a row. They're collected before any table is probed,
// since each loop over bits costs a mispredicted branch.
pub inline fn TableSet.new(row_count: Size, choose: fn(Size) -> u8) -> TableSet {
  require row_count <= max_rows
  claim every table in 0..max_tables {
    result.has(table)
      == (table / lanes < row_count and has_bit(choose(table / lanes), table % lanes))
  }

  var bits: u64 = 0
  for row in 0..row_count {
    invariant every table in 0..64 {
      has_bit(bits, table)
        == (table / lanes < row and has_bit(choose(table / lanes), table % lanes))
    }

    bits = with_row(bits, row, choose(row))
  }

  TableSet { bits }
}

inline fn with_row(word: u64, row: Int, bits: u8) -> u64 {
  require 0 <= row < max_rows
  claim every k in 0..64 {
    has_bit(result, k) == (has_bit(word, k) or (k / lanes == row and has_bit(bits, k % lanes)))
  }

  word | (u64(bits) << (row * lanes))
}

// Removes the table with the lowest number.
pub inline fn TableSet.pop(edit self) -> TableNumber? {
  claim result is none or @weight() < (old self).weight()
  claim if result is some(table) {
    (old self).has(table)
  } else {
    every table in 0..max_tables { not (old self).has(table) }
  }

  claim every table in 0..max_tables { @has(table) == ((old self).has(table) and result != table) }

  if @bits == 0 { return none }
  table = masks.first_set_bit(@bits)
  @bits = masks.clear_first_set_bit(@bits)
  table
}
