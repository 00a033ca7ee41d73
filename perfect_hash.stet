// Gives each key a slot of its own in its table, so that a probe reads one slot and never loops.
//
// This is the "hash and displace" method. Keys are hashed into small buckets, and each bucket gets
// a multiplier, found by trial, that sends all of its keys to free slots.

import random { Rng }

// A table's run of slots.
pub data Range { first: u32, size: u32 }

// An empty range still has its first slot read.
pub fn Range.end(self) -> Int { Int(@first) + max(@size, 1) }

pub data Item { key: u64, range: Range }

pub type PerfectHash { spread: u64, shift: Shift, multipliers: List<u64> }
  where multipliers.size == 1 << (64 - shift)

type Shift = Int where 32 <= it <= 63

const keys_per_bucket = 4

// A bucket that takes longer than this is too full, and the keys are dealt out again.
pub const patience = 100_000
const max_attempts = 32

// With no spare slots, the last keys would take a long time to place.
pub fn slots_for(key_count: Size) -> Int { key_count + key_count.ceil_div(10) }

// Nearly always, a range's keys get a slot each if they're distinct, and it has `slots_for` them.
// But no number of trials is sure to be enough, so the caller has to allow for keys that collide.
pub fn PerfectHash.new(
  items: [Item],
  slot_count: u32,
  tries: Int = patience,
  attempts: Int = max_attempts,
) -> PerfectHash {
  require items.size <= u32.max_value()
  proved require fit(items, slot_count)

  var rng = random.new(0)
  for _ in 1..attempts {
    var hash = blank(items.size, edit rng)
    if hash.settle(items, slot_count, tries, edit rng, gives_up: true) { return hash }
  }

  var hash = blank(items.size, edit rng)
  _ = hash.settle(items, slot_count, tries, edit rng, gives_up: false)
  hash
}

pub spec fn fit(items: [Item], slot_count: Size) -> Bool {
  every item in items { item.range.end() <= slot_count }
}

fn blank(key_count: Size, edit rng: Rng) -> PerfectHash {
  require key_count <= u32.max_value()

  shift = 64 - max((key_count / keys_per_bucket).bit_width(), 1)
  PerfectHash { spread: rng.next() | 1, shift, multipliers: List.filled(1 << (64 - shift), u64(0)) }
}

// Finds the buckets' multipliers. At a bucket that it can't place, it either gives up and returns
// false, or leaves those keys to collide.
fn PerfectHash.settle(
  edit self,
  items: [Item],
  slot_count: u32,
  tries: Int,
  edit rng: Rng,
  gives_up: Bool,
) -> Bool {
  proved require fit(items, slot_count)
  claim never panics

  var by_bucket = copy items
  by_bucket.sort_by_int(item => @bucket_of(item.key))
  var buckets = by_bucket.chunks_by(item => @bucket_of(item.key))
  prove every bucket in buckets { bucket.size > 0 }

  // The fullest buckets go first, while most slots are still free.
  buckets.sort_by_int(bucket => -bucket.size)
  prove every bucket in buckets { bucket.size > 0 }
  var taken = List.filled(slot_count, false)
  for bucket in buckets {
    if find_multiplier(bucket, edit taken, tries, edit rng) is some(multiplier) {
      @multipliers[@bucket_of(bucket[0].key)] = multiplier
    } else if gives_up {
      return false
    }
  }

  true
}

fn find_multiplier(bucket: [Item], edit taken: [Bool], tries: Int, edit rng: Rng) -> u64? {
  proved require fit(bucket, taken.size)

  for _ in 0..tries {
    multiplier = rng.next() | 1
    if take_slots(bucket, multiplier, edit taken) { return multiplier }
  }

  none
}

// Takes a slot for every key of the bucket, or else for none.
fn take_slots(bucket: [Item], multiplier: u64, edit taken: [Bool]) -> Bool {
  proved require fit(bucket, taken.size)

  for count, item in bucket {
    at = place(item.key, multiplier, item.range)
    if taken[at] {
      for placed in bucket[..count] { taken[place(placed.key, multiplier, placed.range)] = false }
      return false
    }

    taken[at] = true
  }

  true
}

fn place(key: u64, multiplier: u64, range: Range) -> Size {
  claim range.first <= result < range.end()

  range.first + u32((key *% multiplier).mul_high(range.size))
}

fn PerfectHash.bucket_of(self, key: u64) -> Int { Int((key *% @spread) >> @shift) }

// A key that isn't in the table gets some other slot of the range, or `first` if it's empty.
pub inline fn PerfectHash.slot_of(self, key: u64, range: Range) -> Size {
  claim range.first <= result < range.end()

  place(key, @multipliers[@bucket_of(key)], range)
}
