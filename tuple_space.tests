const any_day = Period { first: 0, last: u32.max_value() }

const origin: packing.Mask = 0x1f << 53
const destination: packing.Mask = 0x1f << 48
const product: packing.Mask = 0xffff_ffff

fn route(from: u64, to: u64) -> u64 { (from << 53) | (to << 48) }

fn entry(mask: packing.Mask, key: u64, priority: Int) -> Entry {
  Entry { pattern: Pattern { mask, key }, period: any_day, priority }
}

test "there's one table for each mask" {
  space = TupleSpace([
    entry(origin, route(1, 0), 9),
    entry(destination, route(0, 1), 5),
    entry(origin, route(2, 0), 1),
    entry(0, 0, 0),
  ])
  used = space.tables.filter(table => table.range.size > 0)
  expect used.map(table => ~table.ignored) == [u64(destination), origin, 0]
}

test "a hit in the most promising table doesn't hide a better one in the next" {
  space = TupleSpace([
    entry(origin, route(1, 0), 9),
    entry(destination, route(0, 1), 5),
    entry(origin, route(2, 0), 1),
  ])
  expect space.leaders(route(2, 1), 0) == Leaders { first: 1, last: 1 }
  expect space.leaders(route(2, 2), 0) == Leaders { first: 2, last: 2 }
  expect space.leaders(route(3, 2), 0) is none
}

test "a table that can only tie is searched" {
  priority = each(Int.min_value(), 0, Int.max_value())
  space =
    TupleSpace([entry(origin, route(1, 0), priority), entry(destination, route(0, 1), priority)])
  expect space.leaders(route(1, 1), 0) == Leaders { first: 0, last: 1 }
}

test "a table that can't win isn't read" {
  var space = TupleSpace([entry(origin, route(1, 0), 9), entry(destination, route(0, 1), 5)])

  // Reading the second table would now panic.
  space.tables[try space.filter.table_of(destination)].range.first = u32(space.slots.size())
  expect space.leaders(route(1, 1), 0) == Leaders { first: 0, last: 0 }
}

test "every key of a crowded table is found, and no other" {
  space = TupleSpace(List.filled_by(100, n => entry(product, u64(n), 0)))
  expect space.tables[try space.filter.table_of(product)].range.size == 110
  for rank in 0..100 { expect space.leaders(u64(rank), 0)?.first == u32(rank) }
  for key in 100..256 { expect space.leaders(u64(key), 0) is none }
}

test "a key that gets through the filter by chance finds nothing" {
  space = TupleSpace([entry(product, 0, 0)])
  var lucky = List<u64>()
  for key in 1..=2000 {
    var tables = space.filter.possible_tables(u64(key), 0)
    if tables.pop() is not none { lucky.push(u64(key)) }
  }

  expect not lucky.is_empty()
  expect lucky.all(key => space.leaders(key, 0) is none and space.matches(key, 0).is_empty())
}

test "a tie is found in the last row of tables" {
  space = TupleSpace(List.filled_by(9, n => entry(u64(packing.prefix_masks[n]), 0, 5)))
  expect space.leaders(0, 0) == Leaders { first: 0, last: 8 }
  expect space.matches(0, 0).size == 9
}

test "a key with more versions than a timeline holds has each of them" {
  space = TupleSpace(List.filled_by(200, n => {
    day = u32(n * 37 % 200)
    Entry { ..entry(product, 1, 0), period: Period { first: day, last: day } }
  }))

  for n in 0..200 { expect space.matches(1, u32(n * 37 % 200)) == [u32(n)] }

  expect space.leaders(1, 200) is none
}

test "a spill that can only tie is read" {
  space = TupleSpace([9, 9, 9, 5].map(priority => entry(product, 1, priority)))
  expect space.leaders(1, 0) == Leaders { first: 0, last: 2 }
}
