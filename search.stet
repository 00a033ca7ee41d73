// Finds the first point of a region that a union leaves bare.
//
// The search goes through the points in order, and skips to the end of each cover that it meets.
// Covers that follow each other along an axis make a run. Once a run spans the region on its axis,
// it's a cover in its own right, and may be as wide on the other axes as its members were. So if
// products' rules cover one customer type on one route, the search skips every type and route,
// until the first of those rules ends. Long runs are added to the union, which spares later
// searches the work.

part proofs/search

import ./region {
  AxisNumber, Point, Region, axis_count, is_covered, lies_in, on_every_axis, precedes,
}
import ./union { Union }

// Every point of the region before `point` is in one of the runs, of which each axis has one.
data Search { region: Region, point: Point, runs: [Run; axis_count] }

// `stretch` is just the run's latest covers. It stays useful after the others' days have ended.
data Run { whole: Region, stretch: Region, stretch_size: StretchSize = 1 }

type StretchSize = Int where 1 <= it <= longest_stretch

const longest_stretch = 16

// A shorter run is quicker to find again than to keep.
const shortest_kept = 4

// It's the region's first point that's in none of the covers, or none if they cover it all.
pub spec fn is_first_uncovered(found: Point?, region: Region, covers: [Region]) -> Bool {
  (if found is some(first) { region.has(first) and not is_covered(first, covers) } else { true })
    and every point: Point {
      if region.has(point) and not is_covered(point, covers) {
        found is some(first) and not precedes(point, first)
      }
    }
}

pub fn first_uncovered(region: Region, edit union: Union) -> Point? {
  claim union.added == old union.added
  claim is_first_uncovered(result, region, union.added)

  if region.is_empty() { return none }

  var cover = union.furthest_from(region.start, region.end) else return region.start
  if on_every_axis(axis => cover.spans(region, axis)) { return none }

  var search = Search { region, point: region.start, runs: [Run(cover); axis_count] }
  loop {
    // The runs have every earlier point, so the first point that has no cover is the answer.
    invariant search.is_valid(union.added)
    decreases (
      region.end[0] - search.point[0],
      region.end[1] - search.point[1],
      region.end[2] - search.point[2],
      region.end[3] - search.point[3],
      region.end[4] - search.point[4],
    )

    passed = search.point
    if not search.skip(cover, edit union) {
      search.finish(edit union)
      return none
    }

    // `stet add` reads no claims, and would otherwise warn every caller that this loop may not end.
    if not (precedes(passed, search.point) and region.has(search.point)) { never }

    cover = union.furthest_from(search.point, region.end) else {
      search.finish(edit union)
      return search.point
    }
  }
}

// Moves past a cover that has the point. Returns false if no point is left.
fn Search.skip(edit self, first_cover: Region, edit union: Union) -> Bool {
  proved require @is_valid(union.added), lies_in(first_cover, union.added), first_cover.has(@point)
  claim union.added == old union.added and @region == old @region and @has_true_runs(union.added)
  claim if result {
    @is_valid(union.added) and precedes(old @point, @point)
  } else {
    lies_in(@region, union.added)
  }

  // A run that's complete is the next cover for the axis before.
  var cover = first_cover
  for axis in reverse 0..axis_count {
    invariant lies_in(cover, union.added) and @is_spanned_from(axis, cover)
    invariant on_every_axis(
      each => @point[each] == if each < axis { (old @point)[each] } else { @region.start[each] }
    )

    @runs[axis].take_in(cover, axis, @region, edit union)
    cover = @runs[axis].whole
    if cover.end[axis] < @region.end[axis] {
      @point[axis] = cover.end[axis]
      return true
    }

    @point[axis] = @region.start[axis]
  }

  false
}

fn Search.finish(self, edit union: Union) {
  proved require @has_true_runs(union.added)
  claim union.added == old union.added

  for axis in 0..axis_count { @runs[axis].finish(axis, @region, edit union) }
}

fn Run.new(cover: Region) -> Run { Run { whole: cover, stretch: cover } }

// A cover that reaches back to the region's start needs none of the others, so it begins a new run.
fn Run.take_in(edit self, cover: Region, axis: AxisNumber, region: Region, edit union: Union) {
  spec is_new = cover.start[axis] <= region.start[axis]

  proved require @is_true(axis, union.added), lies_in(cover, union.added)
  proved require is_new or cover.start[axis] <= @whole.end[axis]
  claim union.added == old union.added and @is_true(axis, union.added)
  claim @whole == if is_new { cover } else { (old @whole).followed_by(cover, axis) }

  if cover.start[axis] <= region.start[axis] {
    @finish(axis, region, edit union)
    self = Run(cover)
    return
  }

  @whole = @whole.followed_by(cover, axis)
  if @stretch_size < longest_stretch {
    @stretch = @stretch.followed_by(cover, axis)
    @stretch_size += 1
  } else {
    keep(@stretch, axis, region, edit union)
    (@stretch, @stretch_size) = (cover, 1)
  }
}

fn Run.finish(self, axis: AxisNumber, region: Region, edit union: Union) {
  proved require @is_true(axis, union.added)
  claim union.added == old union.added

  if @stretch_size >= shortest_kept or @stretch.start[axis] != @whole.start[axis] {
    keep(@whole, axis, region, edit union)
  }
}

// A run of days is left out unless it reaches past the region on some other axis. It would seldom
// be used again, and there could be one for each of millions of pairs of rules.
fn keep(run: Region, axis: AxisNumber, region: Region, edit union: Union) {
  proved require lies_in(run, union.added)
  claim union.added == old union.added

  if axis > 0 or not region.spans_but_for_days(run) { union.remember(run) }
}
