// Tuple space search. Entries that examine the same bits share one flat hash table, so a search
// takes one probe for each mask, however many entries there are.

import ./filter { Filter, Strength, enough_for, table_that_made }
import ./lead { Lead, strengths_of }
import ./packing { Day, Pattern, Period }
import ./perfect_hash
import ./shortlist { Collector, Longlist, Rank, Shortlist, no_rank }
import ./slots { Slots, Spot }
import ./table_set { TableNumber }
import ./tables { Tables, max_keys }

pub data Entry { pattern: Pattern, period: Period, priority: Int }

// Of the matching entries that have the highest priority, the first and the last.
pub data Leaders { first: Rank, last: Rank }

pub const max_entries = max_keys

pub type TupleSpace { filter: Filter, tables: Tables, slots: Slots, strays: List<Stray> }

// An entry whose slot was taken by another key, since no perfect hash was found. Every search reads
// them all, but there should be none unless the keys were chosen to defeat the hash.
type Stray { rank: Rank, entry: Entry }

pub fn Entry.matches(self, key: u64, day: Day) -> Bool {
  @pattern.accepts(key) and @period.has(day)
}

// The entries have to come highest priority first.
pub fn TupleSpace.new(entries: [Entry], tries: Int = perfect_hash.patience) -> TupleSpace {
  require entries.size <= max_entries
  require every i in 1..entries.size { entries[i - 1].priority >= entries[i].priority }

  patterns = Set.of(entries.map(entry => entry.pattern)).keys()
  strengths = strengths_of(entries.map(entry => entry.priority))
  var filter = Filter(patterns, entries.map(entry => entry.period))
  for rank, entry in entries { filter.add(entry.pattern, entry.period, strengths[rank]) }

  tables = Tables(patterns, filter, tries)
  var slots = Slots(tables.slot_count, strengths), strays = List<Stray>()
  for rank, entry in entries {
    spot = tables.locate(filter.table_of(entry.pattern.mask) else never, entry.pattern.key)
    if not slots.add(spot, entry.period) { strays.push(Stray { rank: u32(rank), entry }) }
  }

  slots.shrink_to_fit()
  TupleSpace { filter, tables, slots, strays }
}

inline fn TupleSpace.challenge(
  self,
  table: TableNumber,
  key: u64,
  day: Day,
  edit lead: Lead,
  is_best: Bool = false,
) {
  @slots.challenge(@tables.locate(table, key), day, edit lead, seldom_misses: is_best)
}

// Starts with the two most promising tables, and skips those that can't reach the best match.
pub simd fn TupleSpace.leaders(self, key: u64, day: Day) -> Leaders? {
  (top, second) = @filter.best_two(key, day)
  if top == 0 { return none }

  var lead = Lead()
  @challenge(table_that_made(top), key, day, edit lead, is_best: true)
  if second >= enough_for(lead.strength()) {
    @challenge(table_that_made(second), key, day, edit lead)

    // Ranking the rest would make each probe wait for the last, and cost more than it saves.
    var rest = @filter.tables_between(key, day, enough_for(lead.strength()), second)
    while rest.pop() is some(table) { @challenge(table, key, day, edit lead) }
  }

  for stray in @strays {
    if stray.entry.matches(key, day) { lead.add(@slots.strengths, stray.rank, seldom_misses: true) }
  }

  if lead.is_empty() { none } else { Leaders { first: lead.first, last: lead.last() } }
}

// Collects every matching entry. No table can be skipped for its priority.
inline fn TupleSpace.collect<C: Collector>(self, key: u64, day: Day, edit found: C) {
  var tables = @filter.possible_tables(key, day)
  while tables.pop() is some(table) { @slots.collect(@tables.locate(table, key), day, edit found) }

  for stray in @strays {
    if stray.entry.matches(key, day) { found.add(stray.rank) }
  }
}

// Returns how many entries match, and writes the first n of them in order of rank, and then zeros.
pub simd fn TupleSpace.first_matches<n>(self, key: u64, day: Day, edit ranks: [Rank; n]) -> Size {
  var found = Shortlist<n>()
  @collect(key, day, edit found)
  for k in 0..n {
    ranks[k] = if found.lowest[k] == no_rank { 0 } else { found.lowest[k] }
  }

  found.count
}

// Returns every matching entry, in order of rank.
pub simd fn TupleSpace.matches(self, key: u64, day: Day) -> List<Rank> {
  var found = Longlist()
  @collect(key, day, edit found)
  found.in_order()
}
