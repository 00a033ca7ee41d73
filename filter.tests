import random { Rng }

const any_day = Period { first: 0, last: u32.max_value() }

// One of the 56 masks that a rule can have.
fn mask_numbered(number: TableNumber) -> u64 {
  digit_count = [0, 2, 4, 5, 6, 7, 8][number / 8]
  var mask = u64(0xffff_ffff) ^ (u64(0xffff_ffff) >> (4 * digit_count))
  for bit, field in [u64(0x1f) << 53, u64(0x1f) << 48, u64(0xffff) << 32] {
    if ((number >> bit) & 1) != 0 { mask |= field }
  }

  mask
}

fn numbers_in(take tables: TableSet) -> List<Int> {
  var numbers = List<Int>()
  while tables.pop() is some(table) { numbers.push(table) }

  numbers
}

fn Filter.named(self, key: u64, day: Day) -> List<Int> { numbers_in(@possible_tables(key, day)) }

// The tables that can reach a strength, starting with the two most promising.
fn Filter.ranked(self, key: u64, day: Day, needed: Strength) -> List<Int> {
  (top, second) = @best_two(key, day)
  best = [top, second].filter(promise => promise >= enough_for(needed))
  rest = @tables_between(key, day, enough_for(needed), second)
  best.map(promise => Int(table_that_made(promise))) + numbers_in(rest)
}

fn period_around(edit rng: Rng, day: Int) -> Period {
  Period { first: u32(day - rng.below(20)), last: u32(day + rng.below(20)) }
}

test "no table with a match is ruled out, named twice, or skipped while it could tie" (
  seed: u64,
  count: u8,
) {
  var rng = random.new(seed)
  key = rng.next()
  patterns = List.filled_by(count, _ => {
    mask = mask_numbered(rng.below(max_tables))
    Pattern { mask, key: key & mask }
  })

  periods = patterns.map(_ => period_around(edit rng, 100))
  strengths = patterns.map(_ => u32.wrap(rng.next()))
  var filter = Filter(patterns, periods)
  for at, pattern in patterns { filter.add(pattern, periods[at], strengths[at]) }

  needed = rng.choice(strengths) else 0
  named = filter.named(key, 100)
  ranked = filter.ranked(key, 100, needed)
  expect Set.of(named).size == named.size and filter.ranked(key, 100, 0).sorted() == named.sorted()
  for at, pattern in patterns {
    expect named.has(try filter.table_of(pattern.mask))
    if strengths[at] >= needed { expect ranked.has(try filter.table_of(pattern.mask)) }
  }
}

test "a full filter names only the rows that there are" {
  rows = each(0..=7)
  var filter = Filter(List.filled_by(rows, n => Pattern { mask: mask_numbered(8 * n), key: 0 }), [])
  for at in 0..rows { filter.rows[at].cells.fill(u32.max_value()) }

  expect filter.named(7, 0).sorted() == List.filled_by(8 * rows, n => n)
  expect filter.ranked(7, 0, 0).size == 8 * rows
}

test "tables come strongest first, and weaker ones are skipped" {
  patterns = [8, 16, 24].map(number => Pattern { mask: mask_numbered(number), key: 0 })
  var filter = Filter(patterns, [])
  for at, strength in [u32(5), 9, 1] { filter.add(patterns[at], any_day, strength << 28) }

  expect filter.ranked(0, 0, 0)
    == [1, 0, 2].filter_map(at => filter.table_of(patterns[at].mask)).map(table => Int(table))
  expect filter.ranked(0, 0, 5 << 28).size == 2
}

test "a table is ruled out before its entry starts and after it ends" {
  pattern = Pattern { mask: 0, key: 0 }
  period = Period { first: 10, last: 20 }
  var filter = Filter([pattern], [period])
  filter.add(pattern, period, 0)
  for day in 0..30 {
    expect filter.named(0, u32(day)).has(try filter.table_of(0)) == (10 <= day <= 20)
  }
}

test "few absent keys get through" {
  mask = u64(0xffff_ffff)
  patterns = List.filled_by(1000, n => Pattern { mask, key: u64(n) << 8 })
  var filter = Filter(patterns, [])
  for pattern in patterns { filter.add(pattern, any_day, 0) }

  passed = List.filled_by(10_000, n => filter.named(u64(1000 + n) << 8, 0).size).sum()
  expect passed < 300
}
