// Puts the same keys in two tables.
fn check_keys(keys: [u64], tries: Int = patience, attempts: Int = max_attempts) {
  size = u32(slots_for(keys.size))
  items = [0, size].flat_map(first => keys.map(key => Item { key, range: Range { first, size } }))
  hash = PerfectHash(items, 2 * size, tries, attempts)
  slots = items.map(item => hash.slot_of(item.key, item.range))
  expect Set.of(slots).size == items.size
  for at, item in items {
    expect item.range.first <= slots[at] < item.range.first + size
  }
}

test "each key gets a slot of its own, in its own table" (keys: List<u64>) {
  check_keys(Set.of(keys).keys())
}

test "so do keys that differ in only a few neighboring bits" {
  shift = each(0, 24, 32, 48)
  check_keys(List.filled_by(each(1, 2, 3, 1024), n => u64(n) << shift))
}

// With one try for each bucket, about four attempts in five fail, so the usual limit is too few.
test "an attempt that runs out of tries is followed by another" (first: u32) {
  check_keys(List.filled_by(4, n => u64(first) + u64(n)), tries: 1, attempts: 1000)
}

test "so is a long run of them" {
  // With one try, these keys defeat the first 32 attempts.
  keys = List.filled_by(4, n => 3_414_466_249 + u64(n))
  check_keys(keys, tries: 1, attempts: 1000)
  check_keys(keys)
}

test "keys that no multiplier can separate don't stop the rest from being placed" {
  range = Range { first: 1, size: 200 }
  items = List.filled_by(100, n => Item { key: u64(max(n, 1)), range })
  hash = PerfectHash(items, 201, tries: 200)
  expect Set.of(items.map(item => hash.slot_of(item.key, range))).size >= 90
}
