const any_day = Period { first: 0, last: u32.max_value() }

fn entry(mask: u64, key: u64, priority: Int) -> Entry {
  Entry { pattern: Pattern { mask, key }, period: any_day, priority }
}

test "there's one table for each mask" {
  space =
    TupleSpace([entry(0xf0, 0x10, 9), entry(0x0f, 1, 5), entry(0xf0, 0x20, 1), entry(0, 0, 0)])
  used = space.tables.filter(table => table.range.size > 0)
  expect used.map(table => ~table.ignored) == [0xf0, 0x0f, 0]
}

test "a hit in the most promising table doesn't hide a better one in the next" {
  space = TupleSpace([entry(0xf0, 0x10, 9), entry(0x0f, 1, 5), entry(0xf0, 0x20, 1)])
  expect space.leaders(0x21, 0) == Leaders { first: 1, last: 1 }
  expect space.leaders(0x22, 0) == Leaders { first: 2, last: 2 }
  expect space.leaders(0x32, 0) is none
}

test "a table that can only tie is searched" {
  priority = each(Int.min_value(), 0, Int.max_value())
  space = TupleSpace([entry(0xf0, 0x10, priority), entry(0x0f, 1, priority)])
  expect space.leaders(0x11, 0) == Leaders { first: 0, last: 1 }
}

test "a table that can't win isn't read" {
  var space = TupleSpace([entry(0xf0, 0x10, 9), entry(0x0f, 1, 5)])

  // Reading the second table would now panic.
  space.tables[space.filter.table_of(0x0f)].range.first = u32(space.slots.size)
  expect space.leaders(0x11, 0) == Leaders { first: 0, last: 0 }
}

test "every key of a crowded table is found, and no other" {
  space = TupleSpace(List.filled_by(100, n => entry(0xff, u64(n), 0)))
  expect space.tables[space.filter.table_of(0xff)].range.size == 110
  for rank in 0..100 { expect space.leaders(u64(rank), 0)?.first == u32(rank) }
  for key in 100..256 { expect space.leaders(u64(key), 0) is none }
}

test "a key that gets through the filter by chance finds nothing" {
  space = TupleSpace([entry(0xffff, 0, 0)])
  var lucky = List<u64>()
  for key in 1..=2000 {
    var tables = space.filter.possible_tables(u64(key), 0)
    if tables.pop() is not none { lucky.push(u64(key)) }
  }

  expect not lucky.is_empty()
  expect lucky.all(key => space.leaders(key, 0) is none and space.matches(key, 0).is_empty())
}

test "a tie is found in the last row of tables" {
  space = TupleSpace(List.filled_by(9, n => entry(u64(1) << n, 0, 5)))
  expect space.leaders(0, 0) == Leaders { first: 0, last: 8 }
  expect space.matches(0, 0).size == 9
}

test "a key with more versions than a timeline holds has each of them" {
  space = TupleSpace(List.filled_by(200, n => {
    day = u32(n * 37 % 200)
    Entry { ..entry(0xff, 1, 0), period: Period { first: day, last: day } }
  }))

  for n in 0..200 { expect space.matches(1, u32(n * 37 % 200)) == [u32(n)] }

  expect space.leaders(1, 200) is none
}

test "a spill that can only tie is read" {
  space = TupleSpace([9, 9, 9, 5].map(priority => entry(0xff, 1, priority)))
  expect space.leaders(1, 0) == Leaders { first: 0, last: 2 }
}
