// A growing set of regions, in which neighbors are joined. A book's dated versions and neighboring
// products often add up to a few large regions, and those are much quicker to search.

import ./region { AxisNumber, Point, Region, is_covered }

// `joined_count` is how many regions there were when they were last joined.
pub type Union { pub readonly regions: List<Region>, joined_count: Size }

const joining_order: [AxisNumber; 5] = [0, 4, 3, 2, 1]

pub fn Union.new() -> Union { Union { regions: [], joined_count: 0 } }

pub fn Union.add(edit self, regions: [Region]) {
  claim every point: Point {
    is_covered(point, @regions) == (is_covered(point, old @regions) or is_covered(point, regions))
  }

  @regions.extend(regions)

  // Joining sorts all the regions, so it waits until a fair share of them are new.
  if @regions.size - @joined_count > @joined_count / 8 {
    for axis in joining_order { @regions = join_along(axis, @regions) }
    @joined_count = @regions.size
  }
}

fn join_along(axis: AxisNumber, regions: [Region]) -> List<Region> {
  claim every point: Point { is_covered(point, result) == is_covered(point, regions) }

  rows = in_rows(axis, regions)
  var joined = List<Region>()
  for at, region in rows {
    invariant every point: Point { is_covered(point, joined) == is_covered(point, rows[..at]) }

    if joined.last() is some(last) and runs_into(last, region, axis) {
      joined[joined.size - 1].end[axis] = max(last.end[axis], region.end[axis])
    } else {
      joined.push(region)
    }
  }

  joined
}

// Brings together the regions that differ only on this axis, in order of where they start.
fn in_rows(axis: AxisNumber, regions: [Region]) -> List<Region> {
  claim every point: Point { is_covered(point, result) == is_covered(point, regions) }

  regions.sorted_by(region => (flattened(region, axis), region.start[axis]))
}

fn runs_into(first: Region, second: Region, axis: AxisNumber) -> Bool {
  flattened(first, axis) == flattened(second, axis)
    and first.start[axis] <= second.start[axis] <= first.end[axis]
}

fn flattened(region: Region, axis: AxisNumber) -> Region {
  var flat = region
  (flat.start[axis], flat.end[axis]) = (0, 0)
  flat
}
