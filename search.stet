// Finds the first point of a region that a union leaves bare.
//
// The search goes through the points in order, and skips to the end of each cover that it meets.
// Covers that follow each other along an axis make a run. Once a run spans the region on its axis,
// it's a cover in its own right, and may be as wide on the other axes as its members were. So if
// products' rules cover one customer type on one route, the search skips every type and route,
// until the first of those rules ends. Long runs are added to the union, which spares later
// searches the work.

part proofs/search

import ./region {
  AxisNumber, Point, Region, axis_count, customer_axis, day_axis, destination_axis, is_covered,
  lies_in, on_every_axis, origin_axis, precedes, product_axis,
}
import ./union { Union }

// Every point of the region before `point` is in one of the runs, of which each axis has one.
data Search { region: Region, point: Point, runs: [Run; axis_count] }

// `count` is how many covers were joined, and stops once there are enough to keep.
data Run { joined: Region, count: CoverCount = 1 }

type CoverCount = Int where 1 <= it <= enough_to_keep

// A shorter run is quicker to find again than to keep.
const enough_to_keep = 4

// It's the region's first point that's in none of the covers, or none if they cover it all.
pub spec fn is_first_uncovered(found: Point?, region: Region, covers: [Region]) -> Bool {
  (if found is some(first) { region.has(first) and not is_covered(first, covers) } else { true })
    and every point: Point {
      if region.has(point) and not is_covered(point, covers) {
        found is some(first) and not precedes(point, first)
      }
    }
}

pub fn first_uncovered(region: Region, edit union: Union) -> Point? {
  claim union.added == old union.added
  claim is_first_uncovered(result, region, union.added)

  if region.is_empty() { return none }

  var cover = union.furthest_from(region.start, region.end) else return region.start
  if on_every_axis(axis => cover.spans(region, axis)) { return none }

  var search = Search { region, point: region.start, runs: [Run { joined: cover }; axis_count] }
  loop {
    // The runs have every earlier point, so the first point that has no cover is the answer.
    invariant search.is_valid(union.added)
    decreases (
      region.end[day_axis] - search.point[day_axis],
      region.end[origin_axis] - search.point[origin_axis],
      region.end[destination_axis] - search.point[destination_axis],
      region.end[customer_axis] - search.point[customer_axis],
      region.end[product_axis] - search.point[product_axis],
    )

    passed = search.point
    if not search.skip(cover, edit union) {
      search.keep_runs(edit union)
      return none
    }

    // `stet add` reads no claims, and would otherwise warn every caller that this loop may not end.
    if not (precedes(passed, search.point) and region.has(search.point)) { never }

    cover = union.furthest_from(search.point, region.end) else {
      search.keep_runs(edit union)
      return search.point
    }
  }
}

// Moves past a cover that has the point. Returns false if no point is left.
fn Search.skip(edit self, first_cover: Region, edit union: Union) -> Bool {
  proved require @is_valid(union.added), lies_in(first_cover, union.added), first_cover.has(@point)
  claim union.added == old union.added and @region == old @region and @has_covered_runs(union.added)
  claim if result {
    @is_valid(union.added) and precedes(old @point, @point)
  } else {
    lies_in(@region, union.added)
  }

  // A run that's complete is the next cover for the axis before.
  var cover = first_cover
  for axis in reverse 0..axis_count {
    invariant lies_in(cover, union.added) and @is_spanned_from(axis, cover)
    invariant on_every_axis(
      each => @point[each] == if each < axis { (old @point)[each] } else { @region.start[each] }
    )

    @runs[axis].take_in(cover, axis, @region, edit union)
    cover = @runs[axis].joined
    if cover.end[axis] < @region.end[axis] {
      @point[axis] = cover.end[axis]
      return true
    }

    @point[axis] = @region.start[axis]
  }

  false
}

// Ends the search by adding its runs to the union, if they're worth keeping for later searches.
fn Search.keep_runs(self, edit union: Union) {
  proved require @has_covered_runs(union.added)
  claim union.added == old union.added

  for axis in 0..axis_count { @runs[axis].keep_if_useful(axis, @region, edit union) }
}

// A cover that reaches back to the region's start needs none of the others, so it begins a new run.
fn Run.take_in(edit self, cover: Region, axis: AxisNumber, region: Region, edit union: Union) {
  spec is_new = cover.start[axis] <= region.start[axis]

  proved require lies_in(@joined, union.added), lies_in(cover, union.added)
  proved require is_new or cover.start[axis] <= @joined.end[axis]
  claim union.added == old union.added and lies_in(@joined, union.added)
  claim @joined == if is_new { cover } else { (old @joined).followed_by(cover, axis) }

  if cover.start[axis] <= region.start[axis] {
    @keep_if_useful(axis, region, edit union)
    self = Run { joined: cover }
  } else {
    self = Run { joined: @joined.followed_by(cover, axis), count: min(@count + 1, enough_to_keep) }
  }
}

// Adds a run that has ended to the union, if it's long enough.
//
// A run of days is only kept if it reaches past the region on some other axis. Otherwise it would
// seldom be used again, and there could be one for each of millions of pairs of rules.
fn Run.keep_if_useful(self, axis: AxisNumber, region: Region, edit union: Union) {
  proved require lies_in(@joined, union.added)
  claim union.added == old union.added

  if @count == enough_to_keep and (axis != day_axis or not region.spans_but_for_days(@joined)) {
    union.remember(@joined)
  }
}
