// Finds the first point of a region that a union leaves bare.
//
// The search goes through the points in order, and skips to the end of each cover that it meets.
// Covers that follow each other along an axis make a run. Once a run spans the region on its axis,
// it's a cover in its own right, and may be as wide on the other axes as its members were. So if
// products' rules cover one customer type on one route, the search skips every type and route,
// until the first of those rules ends. Long runs are added to the union, which spares later
// searches the work.

import ./region { AxisNumber, Point, Region, axis_count, is_covered, on_every_axis, precedes }
import ./union { Union }

// `stretch` is just the run's latest covers. It stays useful after the others' days have ended.
data Run { whole: Region, stretch: Region, stretch_size: StretchSize = 1 }

type StretchSize = Int where 1 <= it <= longest_stretch

const longest_stretch = 16

// A shorter run is quicker to find again than to keep.
const shortest_kept = 4

// It's the region's first point that's in none of the covers, or none if they cover it all.
pub spec fn is_first_uncovered(found: Point?, region: Region, covers: [Region]) -> Bool {
  (if found is some(first) { region.has(first) and not is_covered(first, covers) } else { true })
    and every point: Point {
      if region.has(point) and not is_covered(point, covers) {
        found is some(first) and not precedes(point, first)
      }
    }
}

// The union may gain regions, but covers the same points as before.
pub fn first_uncovered(region: Region, edit union: Union) -> Point? {
  claim is_first_uncovered(result, region, (old union).regions())
  claim every point: Point { union.has(point) == (old union).has(point) }

  if region.is_empty() { return none }

  var point = region.start
  var cover = union.furthest_from(point, region.end) else return point
  if on_every_axis(axis => cover.spans(region, axis)) { return none }

  var runs = [Run(cover); axis_count]
  loop {
    // Each run that the cover completes is the next cover for the axis before.
    for axis in reverse 0..axis_count {
      if cover.start[axis] <= region.start[axis] {
        runs[axis].finish(axis, region, edit union)
        runs[axis] = Run(cover)
      } else {
        runs[axis].extend(cover, axis, region, edit union)
        cover = runs[axis].whole
      }

      if cover.end[axis] < region.end[axis] {
        point[axis] = cover.end[axis]
        break
      }

      if axis == 0 {
        finish_all(runs, region, edit union)
        return none
      }

      point[axis] = region.start[axis]
    }

    cover = union.furthest_from(point, region.end) else {
      finish_all(runs, region, edit union)
      return point
    }
  }
}

fn Run.new(cover: Region) -> Run { Run { whole: cover, stretch: cover } }

fn Run.extend(edit self, cover: Region, axis: AxisNumber, region: Region, edit union: Union) {
  @whole = @whole.followed_by(cover, axis)
  if @stretch_size < longest_stretch {
    @stretch = @stretch.followed_by(cover, axis)
    @stretch_size += 1
  } else {
    keep(@stretch, axis, region, edit union)
    (@stretch, @stretch_size) = (cover, 1)
  }
}

fn Run.finish(self, axis: AxisNumber, region: Region, edit union: Union) {
  if @stretch_size >= shortest_kept or @stretch.start[axis] != @whole.start[axis] {
    keep(@whole, axis, region, edit union)
  }
}

fn finish_all(runs: [Run; axis_count], region: Region, edit union: Union) {
  for axis in 0..axis_count { runs[axis].finish(axis, region, edit union) }
}

// A run of days is left out unless it reaches past the region on some other axis. It would seldom
// be used again, and there could be one for each of millions of pairs of rules.
fn keep(run: Region, axis: AxisNumber, region: Region, edit union: Union) {
  if axis > 0 or not on_every_axis(each => each == 0 or region.spans(run, each)) {
    union.add([run])
  }
}
