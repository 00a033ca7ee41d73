// A few entries whose periods don't overlap, such as the dated versions of one rule. The one that's
// in force on a day is found with no branch.

import ./packing { Period }
import ./shortlist { Rank, no_rank }

// With this many, a timeline and its key fit in a cache line.
const max_changes = 6

const no_change = u32.max_value()

// `ranks[n]` is in force once n of the days in `changes` have come. Those are in order.
pub type Timeline {
  changes: [u32; max_changes] = [no_change; max_changes],
  ranks: [Rank; max_changes + 1] = [no_rank; max_changes + 1],
}

pub fn Timeline.new() -> Timeline { Timeline {} }

inline fn Timeline.changes_by(self, day: u32) -> Int {
  var passed: u32 = 0
  for k in 0..max_changes {
    passed |= if @changes[k] <= day { u32(1) << k } else { 0 }
  }

  passed.count_ones()
}

// Returns `no_rank` if nothing is in force.
pub inline fn Timeline.rank_on(self, day: u32) -> Rank { @ranks[@changes_by(day)] }

// Returns false, and changes nothing, if the period overlaps another or there's no room for it.
pub fn Timeline.add(edit self, period: Period, rank: Rank) -> Bool {
  require period.first <= period.last, period.first < no_change

  at = @changes_by(period.first)
  gap_start = if at == 0 { 0 } else { @changes[at - 1] }
  gap_end = @changes.get(at) else no_change
  if @ranks[at] != no_rank or period.end() > gap_end { return false }

  starts_late = gap_start < period.first
  ends_early = period.end() < gap_end
  if Int(starts_late) + Int(ends_early) > @changes.count(day => day == no_change) { return false }

  if ends_early { @split(at, period.end()) }
  if starts_late { @split(at, period.first) }
  @ranks[at + Int(starts_late)] = rank
  true
}

// Cuts a stretch of days in two, of which the second starts on `day`.
fn Timeline.split(edit self, at: Int, day: u32) {
  require 0 <= at < max_changes

  for k in reverse at..max_changes {
    @changes[k] = if k == at { day } else { @changes[k - 1] }
    @ranks[k + 1] = @ranks[k]
  }
}
