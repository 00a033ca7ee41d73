// Keeps the lowest few of the ranks that it's given, in order, with no branch and no allocation.

// An entry is known by its rank, which is its position in the list that the space was built from.
pub type Rank = u32

pub const no_rank = u32.max_value()

// Inserts `rank`, and drops the highest. Empty places hold `no_rank`, so adding that does nothing.
pub inline fn insert<n>(edit ranks: [Rank; n], rank: Rank) {
  var before = [Rank(0); n]
  for k in 0..n {
    before[k] = if k == 0 { 0 } else { ranks[k - 1] }
  }

  for k in 0..n { ranks[k] = min(ranks[k], max(before[k], rank)) }
}
