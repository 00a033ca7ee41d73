// Says which tables are worth probing for a line, and how strong an entry each may have for it.
//
// The eight tables that examine the same bits of the product make a row, and are tested together,
// one in each lane of a vector. Each entry leaves marks in one cell of its row, as in a Bloom
// filter. A cell that lacks one of a line's marks rules the table out, and one that has them all
// only means that it may have a match.
//
//     bits    31..24                     23..15   14..7      6..2     1..0
//             top of the best strength   eras     customer   origin   destination
//
// A cell's position depends only on the product, the destination and the lane. So a row takes two
// plain loads, which have less than half the latency of a gather.

import masks
import ./packing { Day, Pattern, Period, customer_in, destination_in, origin_in, product_in }
import ./table_set { TableNumber, TableSet, lanes, max_rows, max_tables }

// Stands for a priority. The filter keeps only the top bits, so strengths should be spread evenly.
pub type Strength = u32

// The bits of a lane's number say which fields its table leaves open.
const open_origin = 1
const open_customer = 2
const open_destination = 4

// An origin or a customer type has one mark for "open", and then these, which its values share. A
// destination is part of the position, so it only needs a mark for "open" and one for "given".
const origin_classes = 4
const customer_classes = 7
const era_count = 9

const destination_mark: u32 = 2
const origin_shift = 2
const customer_shift = origin_shift + 1 + origin_classes
const era_shift = customer_shift + 1 + customer_classes
const strength_bits = ~((u32(1) << (era_shift + era_count)) - 1)

// The marks of a line that each lane drops, and those that it puts in their place.
const dropped_marks = for_open_fields(classes => (u32(2) << classes) - 1)
const open_marks = for_open_fields(_ => 1)

const cells_per_key = 12

// Rounded up to whole vectors. The spare places hold a day that never comes.
const era_places = 16

pub type Filter { rows: List<Row>, origin_marks: [u32; 32], era_starts: [u32; era_places] }
  where rows.size <= max_rows

type Row { product_mask: u32, shift: Shift, cells: List<u32> }
  where cells.size == (1 << (64 - shift)) + lanes

type Shift = Int where 16 <= it <= 63

// Makes room for these distinct patterns, whose entries then have to be added.
pub fn Filter.new(patterns: [Pattern], periods: [Period]) -> Filter {
  var key_counts = Map<u32, Int>()
  for pattern in patterns { key_counts.increment(product_in(pattern.mask)) }

  rows = key_counts.map((product_mask, count) => {
    shift = 64 - (count * cells_per_key).bit_width()
    Row { product_mask, shift, cells: List.filled((1 << (64 - shift)) + lanes, u32(0)) }
  })

  Filter { rows, origin_marks: deal_origin_marks(patterns), era_starts: cut_into_eras(periods) }
}

// A book usually names only a few origins, which then get a mark each.
fn deal_origin_marks(patterns: [Pattern]) -> [u32; 32] {
  var named = List<Int>()
  for pattern in patterns {
    if origin_in(pattern.mask) != 0 { named.push_unique(origin_in(pattern.key)) }
  }

  var marks = [u32(1) << (origin_shift + origin_classes); 32]
  for at, origin in named {
    marks[origin] = u32(2 << origin_shift) << (at % origin_classes)
  }

  marks
}

// Spreads the eras over the days on which some entry starts or ends.
fn cut_into_eras(periods: [Period]) -> [u32; era_places] {
  var seen = Set<u32>()
  for period in periods {
    if period.first != 0 { seen.add(period.first) }
    if period.end() != u32.max_value() { seen.add(period.end()) }
  }

  days = seen.keys().sorted()
  var starts = [u32.max_value(); era_places]
  if days.is_empty() { return starts }
  for at in 0..era_count - 1 { starts[at] = days[at * (days.size - 1) / (era_count - 2)] }

  starts
}

fn for_open_fields(marks_of: fn(Int) -> u32) -> [u32; lanes] {
  var marks = [u32(0); lanes]
  for lane in 0..lanes {
    if (lane & open_destination) != 0 { marks[lane] |= marks_of(1) }
    if (lane & open_origin) != 0 { marks[lane] |= marks_of(origin_classes) << origin_shift }
    if (lane & open_customer) != 0 { marks[lane] |= marks_of(customer_classes) << customer_shift }
  }

  marks
}

pub fn Filter.table_of(self, mask: u64) -> TableNumber {
  row = @rows.find_where(row => row.product_mask == product_in(mask))
    else panic("the filter was made for this mask")
  row * lanes
    + open_origin * Int(origin_in(mask) == 0)
    + open_customer * Int(customer_in(mask) == 0)
    + open_destination * Int(destination_in(mask) == 0)
}

pub fn Filter.add(edit self, pattern: Pattern, period: Period, strength: Strength) {
  table = @table_of(pattern.mask)
  lane = table % lanes

  // These are the marks of the first era, the last, and all between.
  eras = 2 * @era_mark(period.end() - 1) - @era_mark(period.first)
  row = table / lanes
  marks = @marks(pattern.key, eras)[lane]
  at = @rows[row].start_for(pattern.key, has_destination: lane < open_destination) + lane
  cell = @rows[row].cells[at] | marks
  @rows[row].cells[at] = max(cell, (cell & ~strength_bits) | (strength & strength_bits))
}

inline fn Filter.era_mark(self, day: Day) -> u32 {
  begun = masks.bitmask_x16(k => @era_starts[k] <= day)
  (u32(begun) + 1) << era_shift
}

inline fn Filter.marks(self, key: u64, eras: u32) -> [u32; lanes] {
  customer_mark = u32(2 << customer_shift) << (customer_in(key) % customer_classes)
  all = eras | customer_mark | @origin_marks[origin_in(key)] | destination_mark
  var marks = [u32(0); lanes]
  for k in 0..lanes { marks[k] = (all & ~dropped_marks[k]) | open_marks[k] }

  marks
}

inline fn Row.start_for(self, key: u64, has_destination: Bool) -> Int {
  product = u64(product_in(key) & @product_mask) *% 0x9e37_79b9_7f4a_7c15
  destination = u64(destination_in(key)) *% 0xd6e8_feb8_6659_fd93
  Int((if has_destination { product +% destination } else { product }) >> @shift)
}

inline fn Row.cells_for(self, key: u64) -> [u32; lanes] {
  given = @start_for(key, has_destination: true)
  open = @start_for(key, has_destination: false)
  given_cells = @cells[given..given + lanes]
  open_cells = @cells[open..open + lanes]
  var cells = [u32(0); lanes]
  for k in 0..lanes {
    cells[k] = if k < open_destination { given_cells[k] } else { open_cells[k] }
  }

  cells
}

// A table's promise for a line is its cell's strength, then this bit, and then its number. One
// that's ruled out has none.
const possible: u32 = 128

inline fn Filter.promises(self, row: Int, key: u64, marks: [u32; lanes]) -> [u32; lanes] {
  cells = @rows[row].cells_for(key)
  var promises = [u32(0); lanes]
  for k in 0..lanes {
    promise = (cells[k] & strength_bits) | possible | u32(row * lanes + k)
    promises[k] = if (marks[k] & cells[k]) == marks[k] { promise } else { 0 }
  }

  promises
}

// The least promise that can match a strength. A table that can only tie is still searched, since a
// tie may be a conflict.
pub fn enough_for(strength: Strength) -> u32 { (strength & strength_bits) | possible }

pub inline fn table_that_made(promise: u32) -> TableNumber { promise % possible }

inline fn highest(promises: [u32; lanes]) -> u32 {
  var top: u32 = 0
  for k in 0..lanes { top = max(top, promises[k]) }

  top
}

// The two highest promises for a line.
pub inline fn Filter.best_two(self, key: u64, day: Day) -> (u32, u32) {
  marks = @marks(key, @era_mark(day))
  var best = [u32(0); lanes], second = [u32(0); lanes]
  for row in 0..@rows.size {
    promises = @promises(row, key, marks)
    for k in 0..lanes {
      second[k] = max(second[k], min(best[k], promises[k]))
      best[k] = max(best[k], promises[k])
    }
  }

  top = highest(best)
  for k in 0..lanes {
    second[k] = if best[k] == top { second[k] } else { best[k] }
  }

  (top, highest(second))
}

inline fn lanes_where(is_set: fn(Int) -> Bool) -> u8 {
  var bits: u32 = 0
  for k in 0..lanes {
    bits |= if is_set(k) { u32(1) << k } else { 0 }
  }

  u8(bits)
}

// The tables that may have a match.
pub inline fn Filter.possible_tables(self, key: u64, day: Day) -> TableSet {
  marks = @marks(key, @era_mark(day))
  TableSet(@rows.size, row => {
    cells = @rows[row].cells_for(key)
    lanes_where(k => (marks[k] & cells[k]) == marks[k])
  })
}

// The tables that promise at least `low`, but less than `high`.
pub inline fn Filter.tables_between(self, key: u64, day: Day, low: u32, high: u32) -> TableSet {
  marks = @marks(key, @era_mark(day))
  TableSet(@rows.size, row => {
    promises = @promises(row, key, marks)
    lanes_where(k => (low <= promises[k]) & (promises[k] < high))
  })
}
