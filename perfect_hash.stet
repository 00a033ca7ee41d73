// Gives each key a slot of its own in its table, so that a probe reads one slot and never loops.
//
// This is the "hash and displace" method. Keys are hashed into small buckets, and each bucket gets
// a multiplier, found by trial, that sends all of its keys to free slots.

import random { Rng }

// A table's run of slots.
pub data Range { first: u32, size: u32 }

pub data Item { key: u64, range: Range }

pub type PerfectHash { spread: u64, shift: Shift, multipliers: List<u64> }
  where multipliers.size == 1 << (64 - shift)

type Shift = Int where 32 <= it <= 63

const keys_per_bucket = 4

// A bucket that takes longer than this is too full, and the keys are dealt out again.
const patience = 100_000

// With no spare slots, the last keys would take a long time to place.
pub fn slots_for(key_count: Size) -> Int { key_count + key_count.ceil_div(10) }

// A range's keys have to be distinct, and it has to have `slots_for` them.
pub fn PerfectHash.new(items: [Item], slot_count: Size, tries: Int = patience) -> PerfectHash {
  var rng = random.new(0)
  loop {
    if attempt(items, slot_count, tries, edit rng) is some(hash) { return hash }
  }
}

fn attempt(items: [Item], slot_count: Size, tries: Int, edit rng: Rng) -> PerfectHash? {
  shift = 64 - max((items.size / keys_per_bucket).bit_width(), 1)
  multipliers = List.filled(1 << (64 - shift), u64(0))
  var hash = PerfectHash { spread: rng.next() | 1, shift, multipliers }

  var by_bucket = copy items
  by_bucket.sort_by_int(item => hash.bucket_of(item.key))
  var buckets = by_bucket.chunks_by(item => hash.bucket_of(item.key))

  // The fullest buckets go first, while most slots are still free.
  buckets.sort_by_int(bucket => -bucket.size)
  var taken = List.filled(slot_count, false)
  for bucket in buckets {
    multiplier = try find_multiplier(bucket, edit taken, tries, edit rng)
    hash.multipliers[hash.bucket_of(bucket[0].key)] = multiplier
  }

  hash
}

fn find_multiplier(bucket: [Item], edit taken: [Bool], tries: Int, edit rng: Rng) -> u64? {
  for _ in 0..tries {
    multiplier = rng.next() | 1
    if take_slots(bucket, multiplier, edit taken) { return multiplier }
  }

  none
}

// Takes a slot for every key of the bucket, or else for none.
fn take_slots(bucket: [Item], multiplier: u64, edit taken: [Bool]) -> Bool {
  for count, item in bucket {
    at = place(item.key, multiplier, item.range)
    if taken[at] {
      for placed in bucket[..count] { taken[place(placed.key, multiplier, placed.range)] = false }
      return false
    }

    taken[at] = true
  }

  true
}

fn place(key: u64, multiplier: u64, range: Range) -> Int {
  range.first + u32((key *% multiplier).mul_high(range.size))
}

fn PerfectHash.bucket_of(self, key: u64) -> Int { Int((key *% @spread) >> @shift) }

// A key that isn't in the table gets some other slot of the range, or `first` if it's empty.
pub inline fn PerfectHash.slot_of(self, key: u64, range: Range) -> Int {
  place(key, @multipliers[@bucket_of(key)], range)
}
