// Tuple space search. Entries that examine the same bits share one flat hash table, so a search
// takes one probe for each mask, however many entries there are.

import ./filter { Filter, Strength, enough_for, table_that_made }
import ./lead { Lead, strengths_of }
import ./packing { Day, Pattern, Period }
import ./perfect_hash { Item, PerfectHash, Range }
import ./shortlist { Collector, Longlist, Rank, Shortlist, no_rank }
import ./slots { Slots, Spot }
import ./table_set { TableNumber, max_tables }

pub data Entry { pattern: Pattern, period: Period, priority: Int }

// Of the matching entries that have the highest priority, the first and the last.
pub data Leaders { first: Rank, last: Rank }

// The tables share the slots and spills. Those that no entry uses are empty.
pub type TupleSpace { tables: [Table; max_tables], hash: PerfectHash, slots: Slots, filter: Filter }

// A key is masked by filling the bits that its table ignores with ones.
type Table { ignored: u64 = u64.max_value(), range: Range = Range { first: 0, size: 0 } }

// The ranks of a table's entries, by key.
type Buckets = Map<u64, List<Rank>>

// The entries have to come highest priority first.
pub fn TupleSpace.new(entries: [Entry]) -> TupleSpace {
  require every i in 1..entries.size { entries[i - 1].priority >= entries[i].priority }

  var groups = Map<u64, Buckets>()
  for rank, entry in entries {
    edit buckets = groups.get_or_insert(entry.pattern.mask, Buckets())
    buckets.get_or_insert(entry.pattern.key, []).push(u32(rank))
  }

  var patterns = List<Pattern>()
  for mask, buckets in groups {
    for key, _ in buckets { patterns.push(Pattern { mask, key }) }
  }

  strengths = strengths_of(entries.map(entry => entry.priority))
  var filter = Filter(patterns, entries.map(entry => entry.period))
  for rank, entry in entries { filter.add(entry.pattern, entry.period, strengths[rank]) }

  // A probe of an empty table reads the first slot, so that one stays vacant.
  var tables = [Table {}; max_tables], items = List<Item>(), slot_count: u32 = 1
  for mask, buckets in groups {
    range = Range { first: slot_count, size: u32(perfect_hash.slots_for(buckets.size)) }
    slot_count += range.size
    tables[filter.table_of(mask) else never] = Table { ignored: ~mask, range }
    for key, _ in buckets { items.push(Item { key: key | ~mask, range }) }
  }

  hash = PerfectHash(items, slot_count)
  var slots = Slots(slot_count, strengths)
  for entry in entries {
    table = tables[filter.table_of(entry.pattern.mask) else never]
    key = entry.pattern.filled_key()
    _ = slots.add(Spot { at: hash.slot_of(key, table.range), key }, entry.period)
  }

  slots.shrink_to_fit()
  TupleSpace { tables, hash, slots, filter }
}

inline fn TupleSpace.locate(self, number: TableNumber, key: u64) -> Spot {
  table = @tables[number]
  filled = key | table.ignored
  Spot { at: @hash.slot_of(filled, table.range), key: filled }
}

inline fn TupleSpace.challenge(
  self,
  table: TableNumber,
  key: u64,
  day: Day,
  edit lead: Lead,
  is_best: Bool = false,
) {
  @slots.challenge(@locate(table, key), day, edit lead, seldom_misses: is_best)
}

// Starts with the two most promising tables, and skips those that can't reach the best match.
pub simd fn TupleSpace.leaders(self, key: u64, day: Day) -> Leaders? {
  (top, second) = @filter.best_two(key, day)
  if top == 0 { return none }

  var lead = Lead()
  @challenge(table_that_made(top), key, day, edit lead, is_best: true)
  if second >= enough_for(lead.strength()) {
    @challenge(table_that_made(second), key, day, edit lead)

    // Ranking the rest would make each probe wait for the last, and cost more than it saves.
    var rest = @filter.tables_between(key, day, enough_for(lead.strength()), second)
    while rest.pop() is some(table) { @challenge(table, key, day, edit lead) }
  }

  if lead.is_empty() { none } else { Leaders { first: lead.first, last: lead.last() } }
}

// Collects every matching entry. No table can be skipped for its priority.
inline fn TupleSpace.collect<C: Collector>(self, key: u64, day: Day, edit found: C) {
  var tables = @filter.possible_tables(key, day)
  while tables.pop() is some(table) { @slots.collect(@locate(table, key), day, edit found) }
}

// Returns how many entries match, and writes the first n of them in order of rank, and then zeros.
pub simd fn TupleSpace.first_matches<n>(self, key: u64, day: Day, edit ranks: [Rank; n]) -> Size {
  var found = Shortlist<n>()
  @collect(key, day, edit found)
  for k in 0..n {
    ranks[k] = if found.lowest[k] == no_rank { 0 } else { found.lowest[k] }
  }

  found.count
}

// Returns every matching entry, in order of rank.
pub simd fn TupleSpace.matches(self, key: u64, day: Day) -> List<Rank> {
  var found = Longlist()
  @collect(key, day, edit found)
  found.in_order()
}
