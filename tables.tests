test "there's one table for each mask" {
  (origin, destination) = (Mask(0x1f << 53), Mask(0x1f << 48))
  patterns = [
    Pattern { mask: origin, key: 1 << 53 },
    Pattern { mask: destination, key: 1 << 48 },
    Pattern { mask: origin, key: 2 << 53 },
    Pattern { mask: 0, key: 0 },
  ]
  tables = Tables(patterns, Filter(patterns, []), perfect_hash.patience)
  used = tables.tables.filter(table => table.range.size > 0)
  expect used.map(table => ~table.ignored) == [u64(destination), origin, 0]
}
