// Tuple space search. Entries that examine the same bits share one flat hash table, so a search
// takes one probe for each mask, however many entries there are.

part proofs/tuple_space

import ./filter { Filter, Strength, enough_for, table_that_made }
import ./lead { Lead, are_ranked, strengths_of }
import ./packing { Day, Mask, Pattern, Period }
import ./perfect_hash
import ./shortlist { Collector, Longlist, Rank, Shortlist, is_ascending, no_rank }
import ./slots { Slots, Spot }
import ./table_set { TableNumber }
import ./tables { Tables, max_keys, probes_find_their_matches }

pub data Entry { pattern: Pattern, period: Period, priority: Int }

// Of the matching entries that have the highest priority, the first and the last.
pub data Leaders { first: Rank, last: Rank }

pub const max_entries = max_keys

pub type TupleSpace {
  filter: Filter,
  tables: Tables,
  slots: Slots,
  strays: List<Stray>,
  pub readonly entries: ProofOnly<List<Entry>>,
  homes: ProofOnly<List<TableNumber>>,
} where slots.size() == tables.slot_count
  claim @homes.size == @entries.size and @slots.strengths.size == @entries.size
  claim @slots.count == @entries.size
  claim @entries.size > 0 or @filter.is_empty()
  claim stand_for(@slots.strengths, @entries)
  claim are_promised(@entries, @homes, @slots.strengths, @filter)
  claim are_strays(@strays, @entries)
  claim are_stored(@entries, @homes, @tables, @slots, @strays)

// An entry whose slot was taken by another key, since no perfect hash was found. Every search reads
// them all, but there should be none unless the keys were chosen to defeat the hash.
type Stray { rank: Rank, entry: Entry }

fn Entry.accepts(self, key: u64, day: Day) -> Bool {
  claim result == @matches(key, day)

  @pattern.accepts(key) and @period.has(day)
}

pub spec fn Entry.matches(self, key: u64, day: Day) -> Bool {
  opaque

  @pattern.accepts(key) and @period.has(day)
}

pub fn TupleSpace.size(self) -> u32 { @slots.count }

pub spec fn TupleSpace.is_match(self, rank: Rank, key: u64, day: Day) -> Bool {
  rank < @entries.size and @entries[rank].matches(key, day)
}

// The ranks of all the matches, in order.
pub spec fn TupleSpace.scan(self, key: u64, day: Day) -> [Rank] {
  opaque

  claim is_ascending(result)
  claim every rank: Rank { result.has(rank) == @is_match(rank, key, day) }

  var ranks = List<Rank>()
  for at, entry in @entries {
    invariant is_ascending(ranks) and every rank in ranks { rank < at }
    invariant every rank: Rank { ranks.has(rank) == (rank < at and @is_match(rank, key, day)) }

    if entry.matches(key, day) { ranks = ranks + [u32(at)] }
  }

  ranks
}

pub spec fn TupleSpace.are_leaders(self, leaders: Leaders, key: u64, day: Day) -> Bool {
  (first, last) = (leaders.first, leaders.last)
  @is_match(first, key, day)
    and @is_match(last, key, day)
    and @entries[first].priority == @entries[last].priority
    and every rank: Rank {
      if @is_match(rank, key, day) {
        first <= rank and (rank <= last or @entries[rank].priority < @entries[last].priority)
      }
    }
}

// The entries have to come highest priority first.
pub fn TupleSpace.new(entries: [Entry], tries: Int = perfect_hash.patience) -> TupleSpace {
  require entries.size <= max_entries
  proved require entries.sorted((a, b) => a.priority > b.priority)
  claim result.entries == entries

  patterns = distinct_patterns(entries)
  strengths = strengths_of(entries.map(entry => entry.priority))
  var filter = Filter(patterns, entries.map(entry => entry.period))
  homes = entries.map(entry => filter.table_of(entry.pattern.mask) else never)
  tables = Tables(patterns, filter, tries)
  mark(edit filter, entries, homes, strengths)
  (slots, strays) = store(entries, homes, strengths, tables)
  TupleSpace {
    filter,
    tables,
    slots,
    strays,
    entries: proof_only(entries),
    homes: proof_only(homes),
  }
}

fn distinct_patterns(entries: [Entry]) -> List<Pattern> {
  require entries.size <= max_entries
  claim result.size <= entries.size and every entry in entries { result.has(entry.pattern) }

  var patterns = Set<Pattern>()
  for entry in entries { patterns.add(entry.pattern) }

  patterns.keys()
}

fn mark(edit filter: Filter, entries: [Entry], homes: [TableNumber], strengths: [Strength]) {
  require homes.size == entries.size, strengths.size == entries.size
  proved require every rank, entry in entries { filter.table_of(entry.pattern.mask) == homes[rank] }
  claim are_promised(entries, homes, strengths, filter)
  claim entries.size > 0 or identical(filter, old filter)

  for rank, entry in entries {
    invariant every mask: Mask { filter.table_of(mask) == (old filter).table_of(mask) }
    invariant every i in 0..rank { is_promised(entries[i], homes[i], strengths[i], filter) }

    filter.add(entry.pattern, entry.period, strengths[rank])
  }
}

fn store(
  entries: [Entry],
  homes: [TableNumber],
  take strengths: List<Strength>,
  tables: Tables,
) -> (Slots, List<Stray>) {
  require homes.size == entries.size, strengths.size == entries.size
  proved require are_ranked(strengths)
  proved require every rank, entry in entries { tables.is_for(homes[rank], entry.pattern.mask) }
  claim result.0.strengths == strengths
  claim result.0.count == entries.size and result.0.size() == tables.slot_count
  claim are_strays(result.1, entries) and are_stored(entries, homes, tables, result.0, result.1)

  spec given = strengths
  var slots = Slots(tables.slot_count, strengths), strays = List<Stray>()
  for rank, entry in entries {
    invariant slots.strengths == given and slots.count == rank and slots.size() == tables.slot_count
    invariant are_strays(strays, entries) and every stray in strays { stray.rank < rank }

    // This holds whatever the hash does, since an entry that can't have its slot becomes a stray.
    invariant are_at_their_spots(entries, homes, tables, slots, strays)

    spot = tables.locate(homes[rank], entry.pattern.key)
    if not slots.add(spot, entry.period) { strays.push(Stray { rank: u32(rank), entry }) }
  }

  proof probes_reach_the_spots(entries, homes, tables, slots, strays)
  slots.shrink_to_fit()
  (slots, strays)
}

// Starts with the two most promising tables, and skips those that can't reach the best match.
pub simd fn TupleSpace.leaders(self, key: u64, day: Day) -> Leaders? {
  claim if result is some(leaders) {
    @are_leaders(leaders, key, day)
  } else {
    every rank: Rank { not @is_match(rank, key, day) }
  }

  (top, second) = @filter.best_two(key, day)
  if top == 0 { return none }

  var lead = Lead()
  @challenge(table_that_made(top), key, day, edit lead, is_best: true)
  if second >= enough_for(lead.strength()) {
    @challenge(table_that_made(second), key, day, edit lead)

    // Ranking the rest would make each probe wait for the last, and cost more than it saves.
    proof weak_tables_can_be_skipped(self, key, day, lead)
    var rest = @filter.tables_between(key, day, enough_for(lead.strength()), second)
    while rest.pop() is some(table) {
      decreases rest.weight()
      invariant every other: TableNumber { rest.has(other) or @is_done(other, key, day, lead) }

      @challenge(table, key, day, edit lead)
    }
  }

  // Each table that wasn't probed promises too little to win or tie.
  proof weak_tables_can_be_skipped(self, key, day, lead)
  @challenge_strays(key, day, edit lead)
  if lead.is_empty() { none } else { Leaders { first: lead.first, last: lead.last() } }
}

inline fn TupleSpace.challenge(
  self,
  table: TableNumber,
  key: u64,
  day: Day,
  edit lead: Lead,
  is_best: Bool = false,
) {
  proved require @entries.size > 0, @backs(lead, key, day)
  claim @backs(lead, key, day) and @is_done(table, key, day, lead)
  claim every other: TableNumber {
    if @is_done(other, key, day, old lead) { @is_done(other, key, day, lead) }
  }

  @slots.challenge(@tables.locate(table, key), day, edit lead, seldom_misses: is_best)
}

inline fn TupleSpace.challenge_strays(self, key: u64, day: Day, edit lead: Lead) {
  proved require @backs(lead, key, day),
    every table: TableNumber { @is_done(table, key, day, lead) }
  claim @backs(lead, key, day)
  claim every rank: Rank {
    if @is_match(rank, key, day) { lead.covers(@slots.strengths, rank) }
  }

  for at, stray in @strays {
    invariant every rank: Rank {
      if @is_match(rank, key, day) {
        lead.covers(@slots.strengths, rank) or any i in at..@strays.size { @strays[i].rank == rank }
      }
    }

    if stray.entry.accepts(key, day) { lead.add(@slots.strengths, stray.rank, seldom_misses: true) }
  }
}

// Collects every matching entry. No table can be skipped for its priority.
inline fn TupleSpace.collect<C: Collector>(self, key: u64, day: Day, edit found: C) {
  proved require every rank: Rank { not found.has(rank) }
  claim every rank: Rank { found.has(rank) == @is_match(rank, key, day) }

  var tables = @filter.possible_tables(key, day)
  while tables.pop() is some(table) {
    decreases tables.weight()
    invariant every rank: Rank {
      found.has(rank) == (@is_in_a_slot(rank, key, day) and not tables.has(@homes[rank]))
    }

    @slots.collect(@tables.locate(table, key), day, edit found)
  }

  for at, stray in @strays {
    invariant every rank: Rank {
      is_left = any i in at..@strays.size { @strays[i].rank == rank }
      found.has(rank) == (@is_match(rank, key, day) and not is_left)
    }

    if stray.entry.accepts(key, day) { found.add(stray.rank) }
  }
}

// Returns how many entries match, and writes the first n of them in order of rank, and then zeros.
pub simd fn TupleSpace.first_matches<n>(self, key: u64, day: Day, edit ranks: [Rank; n]) -> Size {
  claim result == @scan(key, day).size
  claim every k in 0..n { ranks[k] == (@scan(key, day).get(k) else 0) }
  claim @size() == 0 or every k in 0..n { ranks[k] < @size() }

  var found = Shortlist<n>()
  @collect(key, day, edit found)
  proof only_the_scan_has_the_matches(self, key, day, found.all)
  size = @size()
  for k in 0..n {
    ranks[k] = if found.lowest[k] < size { found.lowest[k] } else { 0 }
  }

  found.count
}

// Returns every matching entry, in order of rank.
pub simd fn TupleSpace.matches(self, key: u64, day: Day) -> List<Rank> {
  claim result == @scan(key, day)

  var found = Longlist()
  @collect(key, day, edit found)
  ranks = found.in_order()
  proof only_the_scan_has_the_matches(self, key, day, ranks)
  ranks
}
