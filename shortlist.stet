// Two ways to put a line's matches in order: one for a few of them, and one for any number.

// An entry is known by its rank, which is its position in the list that the space was built from.
pub type Rank = u32

pub const no_rank = u32.max_value()

// Adding `no_rank` does nothing, which saves the caller a branch.
pub trait Collector {
  spec has(self, rank: Rank) -> Bool
  add(edit self, rank: Rank)
    proved require rank == no_rank or not @has(rank)
    claim every other: Rank {
      @has(other) == ((old self).has(other) or (other == rank and rank != no_rank))
    }
}

pub spec fn is_ascending(ranks: [Rank]) -> Bool {
  every j in 0..ranks.size {
    every i in 0..j { ranks[i] < ranks[j] }
  }
}

// Counts all the ranks that it's given, and keeps the lowest n, with no branch and no allocation.
pub type Shortlist<n> {
  pub readonly lowest: [Rank; n],
  pub readonly count: u32,
  pub readonly all: ProofOnly<List<Rank>>,
}
  claim is_ascending(@all) and not @all.has(no_rank) and @count == @all.size
  claim every k in 0..n { @lowest[k] == (@all.get(k) else no_rank) }

pub inline fn Shortlist.new() -> Shortlist<n> {
  claim result.all.is_empty()

  Shortlist { lowest: [no_rank; n], count: 0, all: proof_only([]) }
}

pub Shortlist<n> is Collector {
  spec fn has(self, rank: Rank) -> Bool { @all.has(rank) }

  inline fn add(edit self, rank: Rank) {
    insert(edit @lowest, rank)

    // The count is proved exact, so this never wraps. It only saves the hot loop a test.
    @count +%= u32(rank != no_rank)
    @all = proof_only(if rank == no_rank { @all } else { inserted(@all, rank) })
    proof ranks_are_few(@all)
  }
}

// Inserts `rank`, and drops the highest. Empty places hold `no_rank`, so adding that does nothing.
inline fn insert<n>(edit ranks: [Rank; n], rank: Rank) {
  claim every k in 0..n {
    ranks[k] == min((old ranks)[k], max(if k == 0 { 0 } else { (old ranks)[k - 1] }, rank))
  }

  var before = [Rank(0); n]
  for k in 0..n {
    before[k] = if k == 0 { 0 } else { ranks[k - 1] }
  }

  for k in 0..n { ranks[k] = min(ranks[k], max(before[k], rank)) }
}

spec fn inserted(ranks: [Rank], rank: Rank) -> [Rank] {
  opaque

  require is_ascending(ranks), not ranks.has(rank)
  claim result.size == ranks.size + 1 and is_ascending(result)
  claim every other: Rank { result.has(other) == (ranks.has(other) or other == rank) }
  claim every k in 0..result.size {
    result[k] == min(ranks.get(k) else no_rank, max(ranks.get(k - 1) else 0, rank))
  }

  at = ranks.find_where(other => other > rank) else ranks.size
  ranks[..at] + [rank] + ranks[at..]
}

proof fn ranks_are_few(ranks: [Rank]) {
  require is_ascending(ranks), not ranks.has(no_rank)
  claim ranks.size <= no_rank

  pigeonhole_in_range(ranks, rank => Int(rank), 0, no_rank)
}

pub type Longlist { ranks: List<Rank> }
  claim @ranks.all_distinct(rank => rank)

pub fn Longlist.new() -> Longlist {
  claim every rank: Rank { not result.has(rank) }

  Longlist { ranks: [] }
}

pub Longlist is Collector {
  spec fn has(self, rank: Rank) -> Bool { @ranks.has(rank) }

  inline fn add(edit self, rank: Rank) {
    if rank != no_rank { @ranks.push(rank) }
  }
}

pub inline fn Longlist.in_order(take self) -> List<Rank> {
  claim is_ascending(result)
  claim every rank: Rank { result.has(rank) == @has(rank) }

  var ranks = take @ranks
  ranks.sort()
  ranks
}
