// Gives each mask a run of slots, and says where in it a key would be.

import ./filter { Filter, masks_share_no_table }
import ./packing { Mask, Pattern }
import ./perfect_hash { Item, PerfectHash, Range, slots_for }
import ./slots { Spot, vacant }
import ./table_set { TableNumber, max_tables }

// Slots are numbered in 32 bits, and a key may take two.
pub const max_keys = (1 << 31) - 1

pub type Tables { tables: [Table; max_tables], hash: PerfectHash, pub readonly slot_count: u32 }
  where tables.all(table => table.range.end() <= slot_count)
  claim are_apart(@tables, @slot_count)

// A key is masked by filling the bits that its table ignores with ones. A probe of an empty table
// reads the first slot, so no other table has that one.
type Table { ignored: Ignored = u64.max_value(), range: Range = Range { first: 0, size: 0 } }
type Ignored = u64 where it != 0

spec fn are_apart(tables: [Table; max_tables], slot_count: u32) -> Bool {
  every j in 0..max_tables {
    b = tables[j].range
    b.end() <= slot_count
      and (b.size == 0) == (b.first == 0)
      and every i in 0..j { b.size == 0 or tables[i].range.end() <= b.first }
  }
}

pub spec fn Tables.is_for(self, table: TableNumber, mask: Mask) -> Bool {
  opaque

  @tables[table].ignored == ~mask and @tables[table].range.size > 0
}

// Makes room for these distinct patterns, in the tables that the filter gives them.
pub fn Tables.new(patterns: [Pattern], filter: Filter, tries: Int) -> Tables {
  require patterns.size <= max_keys
  proved require every pattern in patterns { filter.table_of(pattern.mask) is not none }
  claim every pattern in patterns {
    filter.table_of(pattern.mask) is some(table) and result.is_for(table, pattern.mask)
  }

  numbers = patterns.map(pattern => filter.table_of(pattern.mask) else never)
  prove every i in 0..patterns.size {
    every j in 0..patterns.size {
      if numbers[i] == numbers[j] { patterns[i].mask == patterns[j].mask }
    }
  } by {
    masks_share_no_table(filter, patterns[i].mask, patterns[j].mask)
  }

  var counts = [Size(0); max_tables], masks = [Mask(0); max_tables]
  for at, number in numbers {
    invariant counts.sum() == at
    invariant every i in 0..at {
      counts[numbers[i]] > 0 and masks[numbers[i]] == patterns[i].mask
    }

    counts[number] += 1
    masks[number] = patterns[at].mask
  }

  (tables, slot_count) = lay_out(masks, counts)
  items = List.filled_by(patterns.size, at => {
    Item { key: patterns[at].filled_key(), range: tables[numbers[at]].range }
  })

  Tables { tables, hash: PerfectHash(items, slot_count, tries), slot_count }
}

// Returns the tables, and the number of slots that they take.
fn lay_out(masks: [Mask; max_tables], counts: [Size; max_tables]) -> ([Table; max_tables], u32) {
  proved require counts.sum() <= max_keys
  claim result.0.all(table => table.range.end() <= result.1)
  claim are_apart(result.0, result.1)
  claim every k in 0..max_tables {
    if counts[k] > 0 {
      result.0[k].ignored == ~masks[k] and result.0[k].range.size > 0
    }
  }

  var tables = [Table {}; max_tables], slot_count: u32 = 1
  for number, count in counts {
    invariant 1 <= slot_count <= 1 + 2 * counts[..number].sum()
    invariant tables.all(table => table.range.end() <= slot_count)
    invariant are_apart(tables, slot_count)
    invariant every k in number..max_tables { tables[k].range.size == 0 }
    invariant every k in 0..number {
      if counts[k] > 0 { tables[k].ignored == ~masks[k] and tables[k].range.size > 0 }
    }

    if count == 0 { continue }
    prove counts[..number].sum() + count <= counts.sum()
    range = Range { first: slot_count, size: u32(slots_for(count)) }
    tables[number] = Table { ignored: ~masks[number], range }
    slot_count += range.size
  }

  (tables, slot_count)
}

pub inline fn Tables.locate(self, number: TableNumber, key: u64) -> Spot {
  claim result == @spot(number, key) and result.key != vacant
  claim result.at < @slot_count

  @tables[number].locate(key, @hash)
}

pub spec fn Tables.spot(self, number: TableNumber, key: u64) -> Spot {
  opaque

  @tables[number].locate(key, @hash)
}

inline fn Table.locate(self, key: u64, hash: PerfectHash) -> Spot {
  filled = key | @ignored
  Spot { at: hash.slot_of(filled, @range), key: filled }
}

// A probe lands on a pattern's spot exactly when it's in that pattern's table, with a matching key.
pub proof fn probes_find_their_matches(
  tables: Tables,
  home: TableNumber,
  pattern: Pattern,
  probed: TableNumber,
  key: u64,
) {
  require tables.is_for(home, pattern.mask)
  claim (tables.spot(probed, key) == tables.spot(home, pattern.key))
    == (probed == home and pattern.accepts(key))
}
