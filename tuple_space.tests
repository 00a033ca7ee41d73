const any_day = Period { first: 0, last: u32.max_value() }

const origin: packing.Mask = 0x1f << 53
const destination: packing.Mask = 0x1f << 48
const product: packing.Mask = 0xffff_ffff

fn route(from: u64, to: u64) -> u64 { (from << 53) | (to << 48) }

fn entry(mask: packing.Mask, key: u64, priority: Int) -> Entry {
  Entry { pattern: Pattern { mask, key }, period: any_day, priority }
}

test "a hit in the most promising table doesn't hide a better one in the next" {
  space = TupleSpace([
    entry(origin, route(1, 0), 9),
    entry(destination, route(0, 1), 5),
    entry(origin, route(2, 0), 1),
  ])
  expect space.leaders(route(2, 1), 0) == Leaders { first: 1, last: 1 }
  expect space.leaders(route(2, 2), 0) == Leaders { first: 2, last: 2 }
  expect space.leaders(route(3, 2), 0) is none
}

test "a table that can only tie is searched" {
  priority = each(Int.min_value(), 0, Int.max_value())
  space =
    TupleSpace([entry(origin, route(1, 0), priority), entry(destination, route(0, 1), priority)])
  expect space.leaders(route(1, 1), 0) == Leaders { first: 0, last: 1 }
}

test "a table that can't win isn't read" {
  (from_one, to_one) = (entry(origin, route(1, 0), 9), entry(destination, route(0, 1), 5))
  space = TupleSpace([from_one, Entry { ..to_one, priority: 9 }, to_one])
  expect space.leaders(route(1, 1), 0) == Leaders { first: 0, last: 1 }

  // This filter doesn't know of the tie, which reading the second table would still find.
  filter = TupleSpace([from_one, to_one]).filter
  expect TupleSpace { ..space, filter }.leaders(route(1, 1), 0) == Leaders { first: 0, last: 0 }
}

test "every key of a crowded table is found, and no other" {
  space = TupleSpace(List.filled_by(100, n => entry(product, u64(n), 0)))
  expect space.tables.slot_count == 1 + 110 and space.strays.is_empty()
  for rank in 0..100 { expect space.leaders(u64(rank), 0)?.first == u32(rank) }
  for key in 100..256 { expect space.leaders(u64(key), 0) is none }
}

test "a key that gets through the filter by chance finds nothing" {
  space = TupleSpace([entry(product, 0, 0)])
  var lucky = List<u64>()
  for key in 1..=2000 {
    var tables = space.filter.possible_tables(u64(key), 0)
    if tables.pop() is not none { lucky.push(u64(key)) }
  }

  expect not lucky.is_empty()
  expect lucky.all(key => space.leaders(key, 0) is none and space.matches(key, 0).is_empty())
}

test "a tie is found in the last row of tables" {
  space = TupleSpace(List.filled_by(7, n => entry(u64(packing.prefix_masks[n]), 0, 5)))
  expect space.leaders(0, 0) == Leaders { first: 0, last: 6 }
  expect space.matches(0, 0).size == 7
}

test "a key with more versions than a timeline holds has each of them" {
  space = TupleSpace(List.filled_by(200, n => {
    day = u32(n * 37 % 200)
    Entry { ..entry(product, 1, 0), period: Period { first: day, last: day } }
  }))

  for n in 0..200 { expect space.matches(1, u32(n * 37 % 200)) == [u32(n)] }

  expect space.leaders(1, 200) is none
}

test "a spill that can only tie is read" {
  space = TupleSpace([9, 9, 9, 5].map(priority => entry(product, 1, priority)))
  expect space.leaders(1, 0) == Leaders { first: 0, last: 2 }
}

test "the answers are the same when no perfect hash is found" {
  entries = List.filled_by(90, n => {
    mask = [origin, destination, product][n % 3]
    period = Period { first: u32(n % 4), last: u32(n % 4 + 1) }
    Entry { ..entry(mask, key_of_all(n % 5) & mask, -n / 8), period }
  })

  (hashed, unhashed) = (TupleSpace(entries), TupleSpace(entries, tries: 0))
  expect hashed.strays.is_empty() and unhashed.strays.size == 72
  for n in 0..6 * 6 * 6 {
    key = (key_of_all(n % 6) & ~product) | u64(n / 6 % 6)
    day = u32(n / 36)
    expect unhashed.leaders(key, day) == hashed.leaders(key, day)
    expect unhashed.matches(key, day) == hashed.matches(key, day)
  }
}

// A key with the same number for its origin, its destination and its product.
fn key_of_all(number: Int) -> u64 { route(u64(number), u64(number)) | u64(number) }

test "evenly spaced keys leave no strays, which would slow every search" {
  step = each(1, 3, 0x100, 0x1_0001)
  expect TupleSpace(List.filled_by(5000, n => entry(product, u64(n * step), 0))).strays.is_empty()
}
