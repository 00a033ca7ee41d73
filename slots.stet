// Holds each key's entries, in the slot that its table gives it.

import ./filter { Strength }
import ./lead { Lead, are_ranked }
import ./packing { Day, Period }
import ./shortlist { Collector, Rank, no_rank }
import ./spills { Spills }
import ./timeline { Timeline }

// A key, and the slot to look for it in.
pub data Spot { at: Size, key: u64 }

// Entries are added in order of rank, and `count` is the next one's.
pub type Slots {
  slots: List<Slot>,
  spills: List<Spills>,
  pub readonly strengths: List<Strength>,
  pub readonly count: Rank,
}
  claim are_ranked(@strengths) and @spills.size <= @count <= @strengths.size
  claim every spills in @spills { spills.fit(@strengths, @count) }
  claim every slot in @slots { slot.is_valid(@spills, @count) }
  claim every j in 0..@slots.size {
    every i in 0..j {
      @slots[i].spills == no_spills or @slots[i].spills != @slots[j].spills
    }
  }

// A key, its best entries, and the number of the spills that have the rest.
type Slot { key: u64 = vacant, timeline: Timeline = Timeline(), spills: u32 = no_spills }

const no_spills = u32.max_value()

// Every table ignores a key's top bits, so this one is never looked for.
pub const vacant: u64 = 0

spec fn Slot.has_spilled(self, spills: [Spills], rank: Rank, day: Day) -> Bool {
  @spills < spills.size and spills[@spills].has(rank, day)
}

spec fn Slot.is_valid(self, spills: [Spills], count: Size) -> Bool {
  (@spills == no_spills or (@spills < spills.size and @key != vacant)) and every day: Day {
    rank = @timeline.rank_on(day)
    rank == no_rank or (rank < count and @key != vacant and not @has_spilled(spills, rank, day))
  }
}

pub fn Slots.size(self) -> Size { @slots.size }

pub spec fn Slots.has(self, spot: Spot, rank: Rank, day: Day) -> Bool {
  opaque

  slot = @slots.get(spot.at) else return false
  slot.key == spot.key
    and rank != no_rank
    and (slot.timeline.rank_on(day) == rank or slot.has_spilled(@spills, rank, day))
}

pub fn Slots.new(size: u32, take strengths: List<Strength>) -> Slots {
  proved require are_ranked(strengths)
  claim result.size() == size and result.strengths == strengths and result.count == 0
  claim every spot: Spot {
    every rank: Rank {
      every day: Day { not result.has(spot, rank, day) }
    }
  }

  Slots { slots: List.filled(size, Slot {}), spills: [], strengths, count: 0 }
}

// Adds the entry with the next rank. It returns false, and leaves the entry out, if another key has
// the slot.
pub fn Slots.add(edit self, spot: Spot, period: Period) -> Bool {
  require spot.at < @size(), spot.key != vacant, @count < @strengths.size
  claim @size() == (old self).size() and @strengths == old @strengths and @count == old @count + 1
  claim every other: Spot {
    every rank: Rank {
      every day: Day {
        is_new = result and other == spot and rank == old @count and period.has(day)
        @has(other, rank, day) == ((old self).has(other, rank, day) or is_new)
      }
    }
  }

  rank = @count
  @count += 1
  edit slot = @slots[spot.at]
  if slot.key != vacant and slot.key != spot.key { return false }
  slot.key = spot.key
  if slot.timeline.add(period, rank) { return true }

  if slot.spills == no_spills {
    slot.spills = u32(@spills.size)
    @spills.push(Spills())
  }

  @spills[slot.spills].add(period, rank, @strengths)
  true
}

pub fn Slots.shrink_to_fit(edit self) {
  claim identical(self, old self)

  for at in 0..@spills.size { @spills[at].shrink_to_fit() }

  @spills.shrink_to_fit()
}

pub inline fn Slots.challenge(self, spot: Spot, day: Day, edit lead: Lead, seldom_misses: Bool) {
  require spot.at < @size()
  proved require @strengths.size > 0
  proved require lead.is_valid(@strengths), @count == @strengths.size
  claim lead.is_valid(@strengths)
  claim every rank: Rank {
    if (old lead).covers(@strengths, rank) or @has(spot, rank, day) {
      lead.covers(@strengths, rank)
    }
  }

  claim every rank: Rank {
    if lead.names(rank) { (old lead).names(rank) or @has(spot, rank, day) }
  }

  lead.add(@strengths, @rank_at(spot, day), seldom_misses)
  if @spills_at(spot) is some(spills) {
    spills.challenge(day, @strengths, edit lead, seldom_misses)
  }
}

pub inline fn Slots.collect<C: Collector>(self, spot: Spot, day: Day, edit found: C) {
  require spot.at < @size()
  proved require every rank: Rank { not (@has(spot, rank, day) and found.has(rank)) }
  claim every rank: Rank {
    found.has(rank) == ((old found).has(rank) or @has(spot, rank, day))
  }

  found.add(@rank_at(spot, day))
  if @spills_at(spot) is some(spills) { spills.collect(day, edit found) }
}

// The timeline is read even if the slot has another key, which saves a branch.
inline fn Slots.rank_at(self, spot: Spot, day: Day) -> Rank {
  require spot.at < @size()

  slot = @slots[spot.at]
  in_force = slot.timeline.rank_on(day)
  if slot.key == spot.key { in_force } else { no_rank }
}

inline fn Slots.spills_at(self, spot: Spot) -> read Spills? {
  require spot.at < @size()

  slot = @slots[spot.at]
  spills = try @spills.get(slot.spills)
  if slot.key == spot.key { spills } else { none }
}
