// A growing set of regions, in which neighbors are joined. A book's dated versions and neighboring
// products often add up to a few large regions, and those are much quicker to search.

import ./rack { shelf_size }
import ./region { AxisNumber, Coordinate, Point, Region, is_covered, lies_in }
import ./region_index { RegionIndex }

// `joined_count` is how many regions there were when they were last joined, and `waste` is how many
// shelves of later ones have been searched since.
pub type Union {
  index: RegionIndex,
  joined_count: Size,
  waste: Waste,
  pub readonly added: ProofOnly<List<Region>>,
} where joined_count <= index.regions.size
  claim every point: Point {
    is_covered(point, @index.regions) == is_covered(point, @added)
  }

type Waste = Int where 0 <= it <= 1 << 60

// Joining takes about as long for each region as searching this many shelves.
const joining_cost = 16

const joining_order: [AxisNumber; 5] = [0, 4, 3, 2, 1]

pub fn Union.new() -> Union {
  claim result.added.is_empty()

  Union { index: RegionIndex(), joined_count: 0, waste: 0, added: proof_only([]) }
}

pub fn Union.add(edit self, regions: [Region]) {
  claim @added == old @added + regions

  push_all(edit @index, regions)
  @added = proof_only(@added + regions)
}

// Keeps a region that the others already cover, since one is quicker to find than many.
pub fn Union.remember(edit self, region: Region) {
  proved require lies_in(region, @added)
  claim @added == old @added

  @index.push(region)
}

// Returns a covered region that has the point, and reaches as far toward `end` as any that's known.
pub fn Union.furthest_from(edit self, point: Point, end: Point) -> Region? {
  claim @added == old @added
  claim if result is some(cover) {
    lies_in(cover, @added) and cover.has(point)
  } else {
    not is_covered(point, @added)
  }

  // New regions are in no order, so they're joined once they've cost as much as that would.
  count = @index.regions.size
  waste = @waste + (count - @joined_count) / shelf_size
  if waste > count * joining_cost { @join() } else { @waste = waste }

  @index.furthest_from(point, end)
}

fn Union.join(edit self) {
  claim @added == old @added

  var index = joined_index(@index.regions)
  lengthened = index.regions.map(region => lengthen(region, index))
  if lengthened != index.regions { index = joined_index(lengthened) }
  self = Union { joined_count: index.regions.size, index, waste: 0, added: @added }
}

fn joined_index(regions: [Region]) -> RegionIndex {
  claim every point: Point {
    is_covered(point, result.regions) == is_covered(point, regions)
  }

  var joined = copy regions
  for axis in joining_order { joined = join_along(axis, joined) }

  joined.sort_by(region => {
    (spot(region, 4), spot(region, 3), spot(region, 1), spot(region, 2), region.start[0])
  })

  var index = RegionIndex()
  push_all(edit index, joined)
  index
}

// Adds the days of a wider region that comes just before or after this one, as when the rule for a
// heading gives way to rules for its codes. A search would otherwise start again on each such day.
fn lengthen(region: Region, index: RegionIndex) -> Region {
  claim every point: Point {
    (not region.has(point) or result.has(point))
      and (not result.has(point) or region.has(point) or is_covered(point, index.regions))
  }

  var longer = region
  if region.start[0] > 0 and wider_on(region.start[0] - 1, region, index) is some(earlier) {
    longer.start[0] = earlier.start[0]
  }

  if wider_on(region.end[0], region, index) is some(later) { longer.end[0] = later.end[0] }
  longer
}

// Looks for a region that includes this day, and spans the given one on the other axes.
fn wider_on(day: Coordinate, region: Region, index: RegionIndex) -> Region? {
  var point = region.start
  point[0] = day
  found = try index.furthest_from(point, region.end)
  if found.spans_but_for_days(region) { found } else { none }
}

fn push_all(edit index: RegionIndex, regions: [Region]) {
  claim index.regions.size >= old index.regions.size
  claim every point: Point {
    is_covered(point, index.regions)
      == (is_covered(point, old index.regions) or is_covered(point, regions))
  }

  for region in regions {
    if not region.is_empty() { index.push(region) }
  }
}

// Roughly how long a region is on this axis, and where. Regions that agree make a tight shelf.
fn spot(region: Region, axis: AxisNumber) -> (Int, Int) {
  scale = max(Int(region.end[axis]) - region.start[axis] - 1, 0).bit_width().round_up(3)
  (scale, Int(region.start[axis]) >> scale)
}

fn join_along(axis: AxisNumber, regions: [Region]) -> List<Region> {
  claim every point: Point { is_covered(point, result) == is_covered(point, regions) }

  rows = in_rows(axis, regions)
  var joined = List<Region>()
  for at, region in rows {
    invariant every point: Point { is_covered(point, joined) == is_covered(point, rows[..at]) }

    if joined.last() is some(last) and runs_into(last, region, axis) {
      joined[joined.size - 1].end[axis] = max(last.end[axis], region.end[axis])
    } else {
      joined.push(region)
    }
  }

  joined
}

// Brings together the regions that differ only on this axis, in order of where they start.
fn in_rows(axis: AxisNumber, regions: [Region]) -> List<Region> {
  claim every point: Point { is_covered(point, result) == is_covered(point, regions) }

  regions.sorted_by(region => (flattened(region, axis), region.start[axis]))
}

fn runs_into(first: Region, second: Region, axis: AxisNumber) -> Bool {
  flattened(first, axis) == flattened(second, axis)
    and first.start[axis] <= second.start[axis] <= first.end[axis]
}

fn flattened(region: Region, axis: AxisNumber) -> Region {
  var flat = region
  (flat.start[axis], flat.end[axis]) = (0, 0)
  flat
}
