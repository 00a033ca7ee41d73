// The marks that an entry leaves in a cell of the filter, and those that a line looks for there.
//
//     bits    31..24                     23..15   14..7      6..2     1..0
//             top of the best strength   eras     customer   origin   destination

import masks
import ./packing { Day, Mask, Pattern, Period, customer_in, destination_in, origin_in }
import ./table_set { Lane, lanes }

// The bits of a lane's number say which fields its table leaves open.
const open_origin = 1
const open_customer = 2
pub const open_destination = 4

// An origin or a customer type has one mark for "open", and then these, which its values share. A
// destination is part of the position, so it only needs a mark for "open" and one for "given".
const origin_classes = 4
const customer_classes = 7
const era_count = 9

const destination_mark: u32 = 2
const origin_shift = 2
const customer_shift = origin_shift + 1 + origin_classes
const era_shift = customer_shift + 1 + customer_classes
const era_bits = ((u32(1) << era_count) - 1) << era_shift
pub const strength_bits = ~((u32(1) << (era_shift + era_count)) - 1)

// The marks of a line that each lane drops, and those that it puts in their place.
const dropped_marks = for_open_fields(classes => (u32(2) << classes) - 1)
const open_marks = for_open_fields(_ => 1)

// Rounded up to whole vectors. The spare places hold a day that never comes.
const era_places = 16

pub type Marker { origin_marks: [OriginMark; 32], era_starts: [u32; era_places] }
  claim are_eras(@era_starts)

type OriginMark = u32 where (it & ~dropped_marks[open_origin]) == 0

spec fn are_eras(starts: [u32; era_places]) -> Bool {
  (every k in 1..era_places { starts[k - 1] <= starts[k] })
    and starts[era_count - 1] == u32.max_value()
}

pub fn Marker.new(patterns: [Pattern], periods: [Period]) -> Marker {
  Marker { origin_marks: deal_origin_marks(patterns), era_starts: cut_into_eras(periods) }
}

// A book usually names only a few origins, which then get a mark each.
fn deal_origin_marks(patterns: [Pattern]) -> [OriginMark; 32] {
  var named = List<Int>()
  for pattern in patterns {
    if origin_in(pattern.mask) != 0 { named.push_unique(origin_in(pattern.key)) }
  }

  var marks = [OriginMark(1 << (origin_shift + origin_classes)); 32]
  for at, origin in named {
    marks[origin] = u32(2 << origin_shift) << (at % origin_classes)
  }

  marks
}

// Spreads the eras over the days on which some entry starts or ends.
fn cut_into_eras(periods: [Period]) -> [u32; era_places] {
  claim are_eras(result)

  var seen = Set<u32>()
  for period in periods {
    if period.first != 0 { seen.add(period.first) }
    if period.end() != u32.max_value() { seen.add(period.end()) }
  }

  days = seen.keys().sorted()
  var starts = [u32.max_value(); era_places]
  if days.is_empty() { return starts }
  for at in 0..era_count - 1 { starts[at] = days[at * (days.size - 1) / (era_count - 2)] }

  starts
}

inline fn for_open_fields(marks_of: fn(Int) -> u32) -> [u32; lanes] {
  var marks = [u32(0); lanes]
  for lane in 0..lanes {
    if (lane & open_destination) != 0 { marks[lane] |= marks_of(1) }
    if (lane & open_origin) != 0 { marks[lane] |= marks_of(origin_classes) << origin_shift }
    if (lane & open_customer) != 0 { marks[lane] |= marks_of(customer_classes) << customer_shift }
  }

  marks
}

pub fn lane_of(mask: Mask) -> Lane {
  open_origin * Int(origin_in(mask) == 0)
    + open_customer * Int(customer_in(mask) == 0)
    + open_destination * Int(destination_in(mask) == 0)
}

pub inline fn has_all(cell: u32, marks: u32) -> Bool { (marks & cell) == marks }

// The marks that a line looks for in a lane.
pub spec fn Marker.wanted(self, key: u64, day: Day, lane: Lane) -> u32 {
  opaque

  claim (result & strength_bits) == 0

  @marks(key, @era_mark(day), lane)
}

pub inline fn Marker.for_line(self, key: u64, day: Day) -> [u32; lanes] {
  claim every k in 0..lanes { result[k] == @wanted(key, day, k) }

  era = @era_mark(day)
  var marks = [u32(0); lanes]
  for k in 0..lanes { marks[k] = @marks(key, era, k) }

  marks
}

pub fn Marker.for_entry(self, pattern: Pattern, period: Period) -> u32 {
  // An entry leaves all the marks that any line which it matches will look for.
  claim every key: u64 {
    every day: Day {
      if pattern.accepts(key) and period.has(day) {
        has_all(result, @wanted(key, day, lane_of(pattern.mask)))
      }
    }
  } by {
    open_fields_leave_no_mark(self, pattern, key, @eras_of(period))
    more_eras_leave_more_marks(self, key, lane_of(pattern.mask), @eras_of(period), @era_mark(day))
  }

  claim (result & strength_bits) == 0

  @marks(pattern.key, @eras_of(period), lane_of(pattern.mask))
}

// The marks of a period's first era, its last, and all between.
fn Marker.eras_of(self, period: Period) -> u32 {
  claim has_all(era_bits, result)
  claim every day: Day {
    if period.has(day) { has_all(result, @era_mark(day)) }
  }

  2 * @era_mark(period.end() - 1) - @era_mark(period.first)
}

inline fn Marker.era_mark(self, day: Day) -> u32 {
  claim is_era_mark(result)

  begun = masks.bitmask_x16(k => @era_starts[k] <= day)
  (u32(begun) + 1) << era_shift
}

spec fn is_era_mark(mark: u32) -> Bool {
  any era in 0..9 { mark == 1 << (era_shift + era) }
}

inline fn Marker.marks(self, key: u64, eras: u32, lane: Lane) -> u32 {
  claim if has_all(era_bits, eras) { (result & strength_bits) == 0 }

  customer_mark = u32(2 << customer_shift) << (customer_in(key) % customer_classes)
  all = eras | customer_mark | @origin_marks[origin_in(key)] | destination_mark
  (all & ~dropped_marks[lane]) | open_marks[lane]
}

proof fn open_fields_leave_no_mark(marker: Marker, pattern: Pattern, key: u64, eras: u32) {
  require pattern.accepts(key)

  spec lane = lane_of(pattern.mask)
  claim marker.marks(key, eras, lane) == marker.marks(pattern.key, eras, lane)

  prove origin_in(pattern.mask) == 0 or origin_in(key) == origin_in(pattern.key)
  prove customer_in(pattern.mask) == 0 or customer_in(key) == customer_in(pattern.key)
  cases lane
}

proof fn more_eras_leave_more_marks(marker: Marker, key: u64, lane: Lane, more: u32, fewer: u32) {
  require has_all(more, fewer)
  claim has_all(marker.marks(key, more, lane), marker.marks(key, fewer, lane))
}
