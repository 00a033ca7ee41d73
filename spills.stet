// The entries of one key that don't fit in its slot's timeline.

import ./filter { Strength }
import ./lead { Lead, are_ranked, weaker_ranks_are_covered }
import ./packing { Day, Period }
import ./shortlist { Collector, Rank, no_rank }
import ./timeline { Timeline }

pub type Spills { list: List<Spill> }
  // They're in order of their best entries, and no entry is in two of them.
  claim every j in 0..@list.size {
    every i in 0..j { @list[i].best >= @list[j].best }
  }
  claim every j in 0..@list.size {
    every i in 0..j {
      every day: Day {
        @list[j].on(day) == no_rank or @list[i].on(day) != @list[j].on(day)
      }
    }
  }

type Spill { timeline: Timeline, best: Strength }

// An entry is only offered to this many spills, or a key with thousands would be slow to index.
const spills_tried = 8

spec fn Spill.on(self, day: Day) -> Rank { @timeline.rank_on(day) }

pub spec fn Spills.has(self, rank: Rank, day: Day) -> Bool {
  rank != no_rank and any i in 0..@list.size { @list[i].on(day) == rank }
}

// Only the first `count` ranks are here. No spill understates one of its own, or one still to come.
pub spec fn Spills.fit(self, strengths: [Strength], count: Size) -> Bool {
  count <= strengths.size and every spill in @list {
    (every day: Day {
      rank = spill.on(day)
      rank == no_rank or (rank < count and strengths[rank] <= spill.best)
    }) and every later in count..strengths.size { strengths[later] <= spill.best }
  }
}

pub fn Spills.new() -> Spills { Spills { list: [] } }

pub fn Spills.add(edit self, period: Period, rank: Rank, strengths: [Strength]) {
  require rank < strengths.size
  proved require are_ranked(strengths), @fit(strengths, rank)
  claim @fit(strengths, rank + 1)
  claim every other: Rank {
    every day: Day {
      @has(other, day) == ((old self).has(other, day) or (other == rank and period.has(day)))
    }
  }

  _ = place(edit @list, period, rank, strengths[rank])
}

// Returns the number of the spill that took the entry.
fn place(edit list: List<Spill>, period: Period, rank: Rank, strength: Strength) -> Size {
  claim result <= old list.size and list.size == max(old list.size, result + 1)
  claim every i in 0..list.size {
    list[i].best == if i < old list.size { (old list)[i].best } else { strength }
  }

  claim every i in 0..list.size {
    every day: Day {
      was = if i < old list.size { (old list)[i].on(day) } else { no_rank }
      if i == result and period.has(day) {
        was == no_rank and list[i].on(day) == rank
      } else {
        list[i].on(day) == was
      }
    }
  }

  for at in max(list.size - spills_tried, 0)..list.size {
    if list[at].timeline.add(period, rank) { return at }
  }

  list.push(Spill { timeline: Timeline.of(period, rank), best: strength })
  list.size - 1
}

pub fn Spills.shrink_to_fit(edit self) {
  claim identical(self, old self)

  @list.shrink_to_fit()
}

// Stops at the first spill that can't win or tie.
pub inline fn Spills.challenge(
  self,
  day: Day,
  strengths: [Strength],
  edit lead: Lead,
  seldom_misses: Bool,
) {
  proved require strengths.size > 0
  proved require are_ranked(strengths), @fit(strengths, strengths.size), lead.is_valid(strengths)
  claim lead.is_valid(strengths)
  claim every rank: Rank {
    if (old lead).covers(strengths, rank) or @has(rank, day) { lead.covers(strengths, rank) }
  }

  claim every rank: Rank {
    if lead.names(rank) { (old lead).names(rank) or @has(rank, day) }
  }

  for spill in @list {
    // What's in this spill and the later ones is no stronger than its best.
    proof weaker_ranks_are_covered(lead, strengths)
    if spill.best < lead.strength() { return }

    lead.add(strengths, spill.timeline.rank_on(day), seldom_misses)
  }
}

pub inline fn Spills.collect<C: Collector>(self, day: Day, edit found: C) {
  proved require every rank: Rank { not (@has(rank, day) and found.has(rank)) }
  claim every rank: Rank {
    found.has(rank) == ((old found).has(rank) or @has(rank, day))
  }

  for at, spill in @list {
    invariant every rank: Rank {
      is_seen = rank != no_rank and any i in 0..at { @list[i].on(day) == rank }
      found.has(rank) == ((old found).has(rank) or is_seen)
    }

    found.add(spill.timeline.rank_on(day))
  }
}
