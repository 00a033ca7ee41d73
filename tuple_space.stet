// Tuple space search. Entries that examine the same bits share one flat hash table, so a search
// takes one probe for each mask, however many entries there are.

import masks
import ./filter { Filter, block_size }
import ./packing { Pattern, Period }
import ./perfect_hash { Item, PerfectHash, Range }
import ./shortlist { Rank, no_rank }

pub data Entry { pattern: Pattern, period: Period, priority: Int }

// Of the matching entries that have the highest priority, the first and the last.
pub data Leaders { first: Rank, last: Rank }

// The tables are in order of their best priorities, and share the slots and candidates.
pub type TupleSpace {
  tables: List<Table>,
  hash: PerfectHash,
  slots: List<Slot>,
  candidates: List<Candidate>,
  filter: Filter,
}

type Table { mask: u64, best_priority: Int, range: Range }

// A key and the range of its candidates, which are in order of rank.
type Slot { key: u64, start: u32, end: u32 }

type Candidate { period: Period, priority: Int, rank: Rank }

// No key has all of its bits set, so this one is never found.
const vacant = Slot { key: u64.max_value(), start: 0, end: 0 }

// The ranks of a table's entries, by key.
type Buckets = Map<u64, List<Rank>>

// The entries have to come highest priority first.
pub fn TupleSpace.new(entries: [Entry]) -> TupleSpace {
  require every i in 1..entries.size { entries[i - 1].priority >= entries[i].priority }

  // A Map keeps the order of insertion, so the masks come out most promising first.
  var groups = Map<u64, Buckets>()
  for rank, entry in entries {
    edit buckets = groups.get_or_insert(entry.pattern.mask, Buckets())
    buckets.get_or_insert(entry.pattern.key, []).push(u32(rank))
  }

  var tables = List<Table>(), items = List<Item>(), slot_count: u32 = 0
  for mask, buckets in groups {
    range = Range { first: slot_count, size: u32(perfect_hash.slots_for(buckets.size)) }
    slot_count += range.size
    var best_priority = Int.min_value()
    for key, ranks in buckets {
      items.push(Item { key: key | ~mask, range })
      best_priority = max(best_priority, entries[ranks[0]].priority)
    }

    tables.push(Table { mask, best_priority, range })
  }

  var space = TupleSpace {
    tables,
    hash: PerfectHash(items, slot_count),
    slots: List.filled(slot_count, vacant),
    candidates: [],
    filter: Filter(groups.keys(), entries.map(entry => entry.pattern)),
  }

  for number, buckets in groups.values() {
    for key, ranks in buckets { space.add_key(tables[number], key, ranks, entries) }
  }

  space
}

fn TupleSpace.add_key(edit self, table: Table, key: u64, ranks: [Rank], entries: [Entry]) {
  start = u32(@candidates.size)
  for rank in ranks {
    entry = entries[rank]
    @candidates.push(Candidate { period: entry.period, priority: entry.priority, rank })
  }

  at = @hash.slot_of(key | ~table.mask, table.range)
  @slots[at] = Slot { key, start, end: u32(@candidates.size) }
}

// Visits the key's candidates in each table, most promising first. `visit` returns the lowest
// priority that still matters, and the tables that can't reach it are skipped.
inline fn TupleSpace.search(self, key: u64, visit: fn([Candidate]) -> Int) {
  var needed = Int.min_value()
  for block in 0..@tables.size.ceil_div(block_size) {
    if @tables[block * block_size].best_priority < needed { return }
    var hits = @filter.sift(block, key)
    while hits != 0 {
      table = @tables[block * block_size + masks.first_set_bit(hits)]
      hits = masks.clear_first_set_bit(hits)

      // A table that can only tie is still searched, since a tie may be a conflict.
      if table.best_priority < needed { return }
      slot = @slots[@hash.slot_of(key | ~table.mask, table.range)]
      if slot.key == (key & table.mask) { needed = visit(@candidates[slot.start..slot.end]) }
    }
  }
}

pub fn TupleSpace.leaders(self, key: u64, day: u32) -> Leaders? {
  var priority = Int.min_value(), first = u32.max_value(), last: Rank = 0
  @search(key, candidates => {
    for candidate in candidates {
      if candidate.priority < priority { break }
      if not candidate.period.has(day) { continue }
      last = if candidate.priority > priority { candidate.rank } else { max(last, candidate.rank) }
      first = min(first, candidate.rank)
      priority = candidate.priority
    }

    priority
  })

  if first <= last { Leaders { first, last } } else { none }
}

// Returns how many entries match, and writes the first n of them in order of rank, and then zeros.
pub simd fn TupleSpace.first_matches<n>(self, key: u64, day: u32, edit ranks: [Rank; n]) -> Size {
  var lowest = [no_rank; n], count = 0
  @search(key, candidates => {
    for candidate in candidates {
      if not candidate.period.has(day) { continue }
      shortlist.insert(edit lowest, candidate.rank)
      count += 1
    }

    Int.min_value()
  })

  for k in 0..n {
    ranks[k] = if lowest[k] == no_rank { 0 } else { lowest[k] }
  }

  count
}

// Returns every matching entry, in order of rank. No table can be skipped for its priority.
pub fn TupleSpace.matches(self, key: u64, day: u32) -> List<Rank> {
  var ranks = List<Rank>()
  @search(key, candidates => {
    for candidate in candidates {
      if candidate.period.has(day) { ranks.push(candidate.rank) }
    }

    Int.min_value()
  })

  ranks.sort()
  ranks
}
