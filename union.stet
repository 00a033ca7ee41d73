// A growing set of regions, in which neighbors are joined. A book's dated versions and neighboring
// products often add up to a few large regions, and those are much quicker to search.

import ./rack { shelf_size }
import ./region { AxisNumber, Point, Region, is_covered }
import ./region_index { RegionIndex }

// `joined_count` is how many regions there were when they were last joined, and `waste` is how many
// shelves of later ones have been searched since.
pub type Union { index: RegionIndex, joined_count: Size, waste: Waste }

type Waste = Int where 0 <= it <= Size.largest() * joining_cost

// Joining takes about as long for each region as searching this many shelves.
const joining_cost = 16

const joining_order: [AxisNumber; 5] = [0, 4, 3, 2, 1]

pub spec fn Union.regions(self) -> [Region] { @index.regions }

pub spec fn Union.has(self, point: Point) -> Bool { is_covered(point, @regions()) }

pub fn Union.new() -> Union { Union { index: RegionIndex(), joined_count: 0, waste: 0 } }

pub fn Union.add(edit self, regions: [Region]) {
  claim every point: Point {
    @has(point) == ((old self).has(point) or is_covered(point, regions))
  }

  for region in regions {
    if not region.is_empty() { @index.push(region) }
  }
}

// Of the regions that have the point, returns one that reaches furthest toward `end`.
pub fn Union.furthest_from(edit self, point: Point, end: Point) -> Region? {
  claim every other: Point { @has(other) == (old self).has(other) }
  claim if result is some(cover) {
    @regions().has(cover) and cover.has(point)
  } else {
    not @has(point)
  }

  // New regions are in no order, so they're joined once they've cost as much as that would.
  count = @index.regions.size
  waste = @waste + (count - @joined_count) / shelf_size
  if waste > count * joining_cost { @join() } else { @waste = waste }

  @index.furthest_from(point, end)
}

fn Union.join(edit self) {
  claim every point: Point { @has(point) == (old self).has(point) }

  var joined = copy @index.regions
  for axis in joining_order { joined = join_along(axis, joined) }

  joined.sort_by(
    region => (spot(region, 4), spot(region, 3), spot(region, 1), spot(region, 2), region.start[0])
  )
  self = Union()
  @add(joined)
  @joined_count = @index.regions.size
}

// Roughly how long a region is on this axis, and where. Regions that agree make a tight shelf.
fn spot(region: Region, axis: AxisNumber) -> (Int, Int) {
  scale = (Int(region.end[axis]) - region.start[axis] - 1).bit_width().round_up(3)
  (scale, Int(region.start[axis]) >> scale)
}

fn join_along(axis: AxisNumber, regions: [Region]) -> List<Region> {
  claim every point: Point { is_covered(point, result) == is_covered(point, regions) }

  rows = in_rows(axis, regions)
  var joined = List<Region>()
  for at, region in rows {
    invariant every point: Point { is_covered(point, joined) == is_covered(point, rows[..at]) }

    if joined.last() is some(last) and runs_into(last, region, axis) {
      joined[joined.size - 1].end[axis] = max(last.end[axis], region.end[axis])
    } else {
      joined.push(region)
    }
  }

  joined
}

// Brings together the regions that differ only on this axis, in order of where they start.
fn in_rows(axis: AxisNumber, regions: [Region]) -> List<Region> {
  claim every point: Point { is_covered(point, result) == is_covered(point, regions) }

  regions.sorted_by(region => (flattened(region, axis), region.start[axis]))
}

fn runs_into(first: Region, second: Region, axis: AxisNumber) -> Bool {
  flattened(first, axis) == flattened(second, axis)
    and first.start[axis] <= second.start[axis] <= first.end[axis]
}

fn flattened(region: Region, axis: AxisNumber) -> Region {
  var flat = region
  (flat.start[axis], flat.end[axis]) = (0, 0)
  flat
}
