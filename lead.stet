// Keeps track of the best matches so far.

import ./filter { Strength }
import ./shortlist { Rank, no_rank }

// Of the strongest matches so far, `first` is the lowest rank. `best` has their strength in its
// high half, and their highest rank in the low half.
pub type Lead { best: u64, pub readonly first: Rank }

pub fn Lead.new() -> Lead {
  claim result.is_empty() and result.best == 0

  Lead { best: 0, first: no_rank }
}

pub fn Lead.is_empty(self) -> Bool { @first == no_rank }
pub fn Lead.last(self) -> Rank { u32.wrap(@best) }
pub fn Lead.strength(self) -> Strength { u32(@best >> 32) }

// Each rank has a strength, and a higher rank is never stronger.
pub spec fn are_ranked(strengths: [Strength]) -> Bool {
  strengths.size <= no_rank and every j in 0..strengths.size {
    every i in 0..j { strengths[i] >= strengths[j] }
  }
}

pub spec fn Lead.is_valid(self, strengths: [Strength]) -> Bool {
  if @is_empty() { return @best == 0 }
  @first <= @last() < strengths.size
    and strengths[@first] == @strength()
    and strengths[@last()] == @strength()
}

pub spec fn Lead.names(self, rank: Rank) -> Bool {
  not @is_empty() and (rank == @first or rank == @last())
}

// Adding this rank would change nothing: it's among the leaders, or weaker than they are.
pub spec fn Lead.covers(self, strengths: [Strength], rank: Rank) -> Bool {
  @first <= rank < strengths.size and (rank <= @last() or strengths[rank] < @strength())
}

// Adding `no_rank` does nothing. A branch suits a caller that seldom misses, and others take none.
pub inline fn Lead.add(edit self, strengths: [Strength], rank: Rank, seldom_misses: Bool) {
  proved require strengths.size > 0, rank == no_rank or rank < strengths.size
  proved require are_ranked(strengths), @is_valid(strengths)
  claim @is_valid(strengths)
  claim rank == no_rank or @covers(strengths, rank)
  claim every other: Rank {
    if (old self).covers(strengths, other) { @covers(strengths, other) }
  }

  claim every other: Rank {
    if @names(other) {
      (old self).names(other) or (other == rank and rank != no_rank)
    }
  }

  if seldom_misses and rank == no_rank { return }
  strength = strengths[if rank == no_rank { 0 } else { rank }]
  standing = (u64(strength) << 32) | rank
  @best = max(@best, if rank == no_rank { 0 } else { standing })
  @first = min(@first, rank)
}

// This is why a table or a spill can be skipped.
pub proof fn weaker_ranks_are_covered(lead: Lead, strengths: [Strength]) {
  require are_ranked(strengths), lead.is_valid(strengths)
  claim every rank: Rank {
    if rank < strengths.size and strengths[rank] < lead.strength() { lead.covers(strengths, rank) }
  }
}

// Spreads the distinct priorities evenly over the range of strengths, in the same order.
pub fn strengths_of(priorities: [Int]) -> List<Strength> {
  require priorities.size <= no_rank
  proved require priorities.sorted((a, b) => a > b)
  claim result.size == priorities.size and are_ranked(result)
  claim every j in 0..result.size {
    every i in 0..j { (result[i] == result[j]) == (priorities[i] == priorities[j]) }
  }

  levels = levels_of(priorities)
  lowest = levels.last() else return []
  step = (1 << 32) / (Int(lowest) + 1)
  levels.map(level => u32((lowest - level) * step))
}

// For each priority, the number of distinct ones above it.
fn levels_of(priorities: [Int]) -> List<u32> {
  require priorities.size <= no_rank
  proved require priorities.sorted((a, b) => a > b)
  claim result.size == priorities.size and follows(result, priorities)

  var levels = List<u32>(), level: u32 = 0
  for at, priority in priorities {
    if at > 0 and priority != priorities[at - 1] { level += 1 }
    levels.push(level)
  }

  levels
}

spec fn follows(levels: [u32], priorities: [Int]) -> Bool {
  levels.size <= priorities.size and every j in 0..levels.size {
    every i in 0..j {
      levels[i] <= levels[j] and (levels[i] == levels[j]) == (priorities[i] == priorities[j])
    }
  }
}
