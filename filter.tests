import random

test "no table that has the key is ruled out, and no other is made up" (seed: u64, count: u8) {
  var rng = random.new(seed)
  table_masks = List.filled_by(count, _ => rng.next())
  key = rng.next()
  filter = Filter(table_masks, table_masks.map(mask => Pattern { mask, key: key & mask }))
  for number, run in table_masks.chunks(block_size).list() {
    expect filter.sift(number, key) == (u64(1) << run.size) - 1
  }
}

test "a full filter names only the tables that there are" {
  var filter = Filter([1, 2, 4], [])
  filter.words.fill(u32.max_value())
  expect filter.sift(0, 7) == 0b111
}

test "few absent keys get through" {
  mask = u64(0xffff_ffff)
  filter = Filter([mask], List.filled_by(1000, n => Pattern { mask, key: u64(n) << 8 }))
  passed = List.filled_by(10_000, n => filter.sift(0, u64(1000 + n) << 8)).sum()
  expect passed < 300
}
