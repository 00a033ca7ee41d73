// A few entries whose periods don't overlap, such as the dated versions of one rule. The one that's
// in force on a day is found with no branch.

import ./packing { Day, Period }
import ./shortlist { Rank, no_rank }

// With this many, a timeline and its key fit in a cache line.
const max_changes = 6

const no_change = u32.max_value()
const lanes = 8

// First come the days on which the rank changes, in order. Then come the ranks, of which number n
// is in force once n of those days have come. They share an array so that a whole vector can be
// loaded.
pub type Timeline { words: [u32; first_rank + max_changes + 1] }
  claim every k in 1..max_changes { @words[k - 1] <= @words[k] }

const first_rank = max_changes

pub fn Timeline.new() -> Timeline {
  claim result.is_empty()
  claim every day: Day { result.rank_on(day) == no_rank }

  var timeline = Timeline { words: [no_rank; first_rank + max_changes + 1] }
  timeline.words[..max_changes].fill(no_change)
  timeline
}

pub fn Timeline.of(period: Period, rank: Rank) -> Timeline {
  claim every day: Day {
    result.rank_on(day) == if period.has(day) { rank } else { no_rank }
  }

  var timeline = Timeline()
  _ = timeline.add(period, rank)
  timeline
}

pub spec fn Timeline.is_empty(self) -> Bool {
  (every k in 0..max_changes { @words[k] == no_change })
    and every k in 0..max_changes + 1 { @words[first_rank + k] == no_rank }
}

fn Timeline.changes(self) -> [u32] { @words[..max_changes] }

inline fn Timeline.changes_by(self, day: Day) -> Int {
  claim 0 <= result <= max_changes
  claim every k in 0..max_changes { (@words[k] <= day) == (k < result) }

  var passed: u32 = 0
  for k in 0..lanes {
    passed |= if @words[k] <= day { u32(1) << k } else { 0 }
  }

  (passed & ((1 << max_changes) - 1)).count_ones()
}

// Returns `no_rank` if nothing is in force.
pub inline fn Timeline.rank_on(self, day: Day) -> Rank { @words[first_rank + @changes_by(day)] }

// Returns false, and changes nothing, if the period overlaps another or there's no room for it.
pub fn Timeline.add(edit self, period: Period, rank: Rank) -> Bool {
  claim result or identical(self, old self)
  claim if (old self).is_empty() { result }
  claim every day: Day {
    if result and period.has(day) {
      (old self).rank_on(day) == no_rank and @rank_on(day) == rank
    } else {
      @rank_on(day) == (old self).rank_on(day)
    }
  }

  at = @changes_by(period.first)
  gap_start = if at == 0 { 0 } else { @changes()[at - 1] }
  gap_end = @changes().get(at) else no_change
  if @words[first_rank + at] != no_rank or period.end() > gap_end { return false }

  starts_late = gap_start < period.first
  ends_early = period.end() < gap_end
  if Int(starts_late) + Int(ends_early) > @changes().count(day => day == no_change) { return false }

  if ends_early { @split(at, period.end()) }
  if starts_late { @split(at, period.first) }
  @words[first_rank + at + Int(starts_late)] = rank
  true
}

// Cuts a stretch of days in two, of which the second starts on `day`.
fn Timeline.split(edit self, at: Int, day: u32) {
  require 0 <= at < max_changes
  proved require @words[max_changes - 1] == no_change
  proved require (at == 0 or @words[at - 1] <= day) and day <= @words[at]
  claim every k in 0..max_changes {
    @words[k] == if k < at { (old @words)[k] } else if k == at { day } else { (old @words)[k - 1] }
  }

  claim every k in 0..max_changes + 1 {
    @words[first_rank + k] == (old @words)[first_rank + if k <= at { k } else { k - 1 }]
  }

  claim every other: Day { @rank_on(other) == (old self).rank_on(other) }

  for k in reverse at..max_changes {
    @words[k] = if k == at { day } else { @words[k - 1] }
    @words[first_rank + k + 1] = @words[first_rank + k]
  }
}
