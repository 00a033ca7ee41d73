// Packs lines and rules into numbers, so that a match takes one mask and one comparison.
//
//     bits    63..58   57..53   52..48        47..32     31..0
//             unused   origin   destination   customer   product

import time { Date }
import ./meaning { has_fields, is_in_force, starts_with }
import ./product { Prefix, PrefixSize, Product }
import ./rule { Condition, CustomerType, Line, Rule, State }

const origin_shift = 53
const destination_shift = 48
const customer_shift = 32

// The bits of the product that a rule examines: none if it's open, or else those of a prefix of
// two, four, five, six, seven or eight digits.
pub const prefix_masks: [u32; 7] = [
  0, 0xff00_0000, 0xffff_0000, 0xffff_f000, 0xffff_ff00, 0xffff_fff0, 0xffff_ffff,
]

// The bits that a rule examines: a prefix of the product, and all or none of each other field.
pub type Mask = u64 where is_mask(it)

fn is_mask(bits: u64) -> Bool {
  (bits >> (origin_shift + 5)) == 0
    and origin_in(bits) is 0 | 0x1f
    and destination_in(bits) is 0 | 0x1f
    and customer_in(bits) is 0 | 0xffff
    and prefix_masks.has(product_in(bits))
}

// A rule's mask, and what it wants those bits to be.
pub data Pattern { mask: Mask, key: u64 }

// The same for one field, before it's shifted into place.
data FieldPattern { mask: u64, key: u64 }

spec fn FieldPattern.accepts(self, value: u64) -> Bool {
  opaque

  (value & @mask) == @key
}

// A packed date. The highest u32 is kept for a day that never comes.
pub type Day = u32 where it < u32.max_value()

// A range of packed dates, which includes both ends.
pub data Period { first: Day, last: u32 } where first <= last

pub fn key_of(line: Line) -> u64 {
  pack(u64(Int(line.origin)), u64(Int(line.destination)), line.customer, line.product.digits)
}

pub fn pattern_of(rule: Rule) -> Pattern {
  // The masked key is the rule's exactly when each field that the rule gives is the line's.
  claim every line: Line {
    ((key_of(line) & result.mask) == result.key) == has_fields(line, rule)
  }

  claim (result.key & result.mask) == result.key

  // The comparison that a probe makes says the same.
  claim every line: Line { result.accepts(key_of(line)) == has_fields(line, rule) }

  origin = state_pattern(rule.origin)
  destination = state_pattern(rule.destination)
  customer = customer_pattern(rule.customer)
  product = prefix_pattern(rule.product)
  pattern = Pattern {
    mask: pack(origin.mask, destination.mask, customer.mask, product.mask),
    key: pack(origin.key, destination.key, customer.key, product.key),
  }

  // The fields don't overlap, so comparing them all at once is comparing each.
  prove every line: Line {
    ((key_of(line) & pattern.mask) == pattern.key)
      == (origin.accepts(u64(Int(line.origin)))
        and destination.accepts(u64(Int(line.destination)))
        and customer.accepts(line.customer)
        and product.accepts(line.product.digits))
  }

  pattern
}

// The key as a table stores it, with ones in the bits that it ignores.
pub fn Pattern.filled_key(self) -> u64 { @key | ~@mask }

pub fn Pattern.accepts(self, key: u64) -> Bool {
  claim result == ((key & @mask) == (@key & @mask))

  (key | ~@mask) == @filled_key()
}

const open = FieldPattern { mask: 0, key: 0 }

fn state_pattern(wanted: Condition<State>) -> FieldPattern {
  FieldPattern { mask: 0x1f, key: u64(Int(wanted.value() else return open)) }
}

fn customer_pattern(wanted: Condition<CustomerType>) -> FieldPattern {
  FieldPattern { mask: 0xffff, key: wanted.value() else return open }
}

fn prefix_pattern(wanted: Condition<Prefix>) -> FieldPattern {
  claim result.mask <= u32.max_value() and result.key <= u32.max_value()
  claim every code: Product {
    result.accepts(code.digits)
      == if wanted is :given(given) { starts_with(code, given) } else { true }
  }

  prefix = wanted.value() else return open
  mask = u64(prefix_masks[level_of(prefix.size)])
  FieldPattern { mask, key: u64(prefix.digits) & mask }
}

// A prefix's place in `prefix_masks`. The first two levels each add two digits, and the rest add
// one.
fn level_of(size: PrefixSize) -> Int {
  if size <= 4 { size / 2 } else { size - 2 }
}

inline fn pack(origin: u64, destination: u64, customer: u64, product: u64) -> u64 {
  (origin << origin_shift)
    | (destination << destination_shift)
    | (customer << customer_shift)
    | product
}

// Each of these takes one field out of a key or a mask.
pub fn origin_in(bits: u64) -> Int { Int((bits >> origin_shift) & 0x1f) }
pub fn destination_in(bits: u64) -> Int { Int((bits >> destination_shift) & 0x1f) }
pub fn customer_in(bits: u64) -> u16 { u16.wrap(bits >> customer_shift) }
pub fn product_in(bits: u64) -> u32 { u32.wrap(bits) }

// A later date gets a larger number. This is cheaper than counting days.
pub fn day_of(date: Date) -> Day { pack_day(date.year, date.month, date.day) }

// The numbers skip at the end of a month.
fn day_after(date: Date) -> u32 {
  if date.day < time.days_in_month(date.year, date.month) { return day_of(date) + 1 }
  if date.month < 12 {
    pack_day(date.year, date.month + 1, 1)
  } else {
    pack_day(date.year + 1, 1, 1)
  }
}

inline fn pack_day(year: Int, month: Int, day: Int) -> u32 { u32(year * 512 + month * 32 + day) }

pub fn ends_before_it_starts(rule: Rule) -> Bool {
  rule.first_day is :given(first) and rule.last_day is :given(last) and last < first
}

// A period takes in any unused numbers after its last day, so that the next version leaves no gap.
pub fn period_of(rule: Rule) -> Period {
  require not ends_before_it_starts(rule)
  claim every date: Date { result.has(day_of(date)) == is_in_force(rule, date) }

  Period {
    first: rule.first_day.value().map(date => day_of(date)) else 0,
    last: rule.last_day.value().map(date => day_after(date) - 1) else u32.max_value(),
  }
}

pub fn Period.has(self, day: Day) -> Bool { @first <= day < @end() }

// The first number after the period. If it has no last day, that's one that no date reaches.
pub fn Period.end(self) -> u32 {
  if @last == u32.max_value() { @last } else { @last + 1 }
}
