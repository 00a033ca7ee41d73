// Tuple space search. Entries that examine the same bits share one flat hash table, so a search
// takes one probe for each mask, however many entries there are.

import masks
import ./filter { Filter, block_size }
import ./packing { Pattern, Period }
import ./perfect_hash { Item, PerfectHash, Range }
import ./shortlist { Rank, no_rank }
import ./timeline { Timeline }

pub data Entry { pattern: Pattern, period: Period, priority: Int }

// Of the matching entries that have the highest priority, the first and the last.
pub data Leaders { first: Rank, last: Rank }

// The tables are in order of their best priorities, and share the slots and spills.
pub type TupleSpace {
  tables: List<Table>,
  hash: PerfectHash,
  slots: List<Slot>,
  spills: List<Spill>,
  strengths: List<Strength>,
  filter: Filter,
}

// Stands for a priority. Strengths are in the same order, and are spread evenly over their range.
type Strength = u32

type Table { mask: u64, best: Strength, range: Range }

// A key and its best entries. Any that don't fit in one timeline are in a run of spills.
type Slot { key: u64, timeline: Timeline = Timeline(), first_spill: u32 = no_spill }

// A key's spills are in order of their best entries.
type Spill { timeline: Timeline, best: Strength, run_end: u32 = 0 }

const no_spill = u32.max_value()

// No key has all of its bits set, so this one is never found.
const vacant = Slot { key: u64.max_value() }

// An entry is only offered to this many spills, or a key with thousands would be slow to index.
const spills_tried = 8

// The ranks of a table's entries, by key.
type Buckets = Map<u64, List<Rank>>

// The entries have to come highest priority first.
pub fn TupleSpace.new(entries: [Entry]) -> TupleSpace {
  require every i in 1..entries.size { entries[i - 1].priority >= entries[i].priority }

  // A Map keeps the order of insertion, so the masks come out most promising first.
  var groups = Map<u64, Buckets>()
  for rank, entry in entries {
    edit buckets = groups.get_or_insert(entry.pattern.mask, Buckets())
    buckets.get_or_insert(entry.pattern.key, []).push(u32(rank))
  }

  strengths = strengths_of(entries)
  var tables = List<Table>(), items = List<Item>(), slot_count: u32 = 0
  for mask, buckets in groups {
    range = Range { first: slot_count, size: u32(perfect_hash.slots_for(buckets.size)) }
    slot_count += range.size
    var best: Strength = 0
    for key, ranks in buckets {
      items.push(Item { key: key | ~mask, range })
      best = max(best, strengths[ranks[0]])
    }

    tables.push(Table { mask, best, range })
  }

  var space = TupleSpace {
    tables,
    hash: PerfectHash(items, slot_count),
    slots: List.filled(slot_count, vacant),
    spills: [],
    strengths,
    filter: Filter(groups.keys(), entries.map(entry => entry.pattern)),
  }

  for number, buckets in groups.values() {
    for key, ranks in buckets { space.add_key(tables[number], key, ranks, entries) }
  }

  space
}

fn strengths_of(entries: [Entry]) -> List<Strength> {
  ties = entries.chunks_by(entry => entry.priority)
  var strengths = List<Strength>()
  strengths.reserve_exact(entries.size)
  for at, tie in ties {
    strengths.grow_by(tie.size, u32((ties.size - 1 - at) * ((1 << 32) / ties.size)))
  }

  strengths
}

fn TupleSpace.add_key(edit self, table: Table, key: u64, ranks: [Rank], entries: [Entry]) {
  var slot = Slot { key }
  first_spill = @spills.size
  for rank in ranks {
    period = entries[rank].period
    if not slot.timeline.add(period, rank) { @spill(first_spill, period, rank) }
  }

  run_end = u32(@spills.size)
  if first_spill < run_end { slot.first_spill = u32(first_spill) }
  for edit spill in @spills[first_spill..] { spill.run_end = run_end }

  @slots[@hash.slot_of(key | ~table.mask, table.range)] = slot
}

fn TupleSpace.spill(edit self, first_spill: Size, period: Period, rank: Rank) {
  for edit spill in @spills[max(first_spill, @spills.size - spills_tried)..] {
    if spill.timeline.add(period, rank) { return }
  }

  var timeline = Timeline()
  if not timeline.add(period, rank) { panic("an empty timeline has room") }
  @spills.push(Spill { timeline, best: @strengths[rank] })
}

// Visits the table's entries that match and are in force, and may visit `no_rank` too, which saves
// a branch. `visit` returns the lowest strength that still matters.
inline fn TupleSpace.probe(self, table: Table, key: u64, day: u32, visit: fn(Rank) -> Strength) {
  slot = @slots[@hash.slot_of(key | ~table.mask, table.range)]
  is_found = slot.key == (key & table.mask)
  in_force = slot.timeline.rank_on(day)
  var needed = visit(if is_found { in_force } else { no_rank })
  if slot.first_spill == no_spill or not is_found { return }

  for spill in @spills[slot.first_spill..@spills[slot.first_spill].run_end] {
    if spill.best < needed { return }
    needed = visit(spill.timeline.rank_on(day))
  }
}

// Probes each table, most promising first, and skips those that can't reach what `visit` returns.
inline fn TupleSpace.search(self, key: u64, day: u32, visit: fn(Rank) -> Strength) {
  var needed: Strength = 0
  for block in 0..@tables.size.ceil_div(block_size) {
    if @tables[block * block_size].best < needed { return }
    var hits = @filter.sift(block, key)
    while hits != 0 {
      table = @tables[block * block_size + masks.first_set_bit(hits)]
      hits = masks.clear_first_set_bit(hits)

      // A table that can only tie is still searched, since a tie may be a conflict.
      if table.best < needed { return }
      @probe(table, key, day, rank => {
        needed = visit(rank)
        needed
      })
    }
  }
}

pub simd fn TupleSpace.leaders(self, key: u64, day: u32) -> Leaders? {
  var best: Strength = 0, first = no_rank, last: Rank = 0
  @search(key, day, rank => {
    if rank != no_rank and @strengths[rank] >= best {
      last = if @strengths[rank] > best { rank } else { max(last, rank) }
      first = min(first, rank)
      best = @strengths[rank]
    }

    best
  })

  if first == no_rank { none } else { Leaders { first, last } }
}

// Returns how many entries match, and writes the first n of them in order of rank, and then zeros.
pub simd fn TupleSpace.first_matches<n>(self, key: u64, day: u32, edit ranks: [Rank; n]) -> Size {
  var lowest = [no_rank; n], count = 0
  @search(key, day, rank => {
    shortlist.insert(edit lowest, rank)
    count += Int(rank != no_rank)
    0
  })

  for k in 0..n {
    ranks[k] = if lowest[k] == no_rank { 0 } else { lowest[k] }
  }

  count
}

// Returns every matching entry, in order of rank. No table can be skipped for its priority.
pub simd fn TupleSpace.matches(self, key: u64, day: u32) -> List<Rank> {
  var ranks = List<Rank>()
  @search(key, day, rank => {
    if rank != no_rank { ranks.push(rank) }
    0
  })

  ranks.sort()
  ranks
}
