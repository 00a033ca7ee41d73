// A growing set of regions, in which neighbors are joined. A book's dated versions and neighboring
// products often add up to a few large regions, and those are much quicker to search.

import ./rack { shelf_size }
import ./region {
  AxisNumber, Coordinate, Point, Region, axis_count, customer_axis, day_axis, destination_axis,
  is_covered, lies_in, origin_axis, product_axis,
}
import ./region_index { RegionIndex }

// `joined_count` is how many regions there were when they were last joined, and `waste` is how many
// shelves of later ones have been searched since.
pub type Union {
  index: RegionIndex,
  joined_count: Size,
  waste: Waste,
  pub readonly added: ProofOnly<List<Region>>,
} where joined_count <= index.regions.size
  claim every point: Point {
    is_covered(point, @index.regions) == is_covered(point, @added)
  }

type Waste = Int where 0 <= it <= 1 << 60

// Joining takes about as long for each region as searching this many shelves.
const joining_cost = 16

// Two regions only join if they're alike on every other axis. So days go first, since neighbors
// whose rules change on different days are only alike once each one's versions are joined. The rest
// go in the order in which a search moves along them. Any order would give the same answers.
const joining_order: [AxisNumber; axis_count] = [
  day_axis,
  product_axis,
  customer_axis,
  destination_axis,
  origin_axis,
]

// Regions are sorted by their length in steps of this many bits, which is a factor of eight. With
// finer steps, fewer would agree on one axis, and so be left for the next axis to sort.
const bits_per_scale = 3

pub fn Union.new() -> Union {
  claim result.added.is_empty()

  Union { index: RegionIndex(), joined_count: 0, waste: 0, added: proof_only([]) }
}

pub fn Union.add(edit self, regions: [Region]) {
  claim @added == old @added + regions

  push_all(edit @index, regions)
  @added = proof_only(@added + regions)
}

// Keeps a region that the others already cover, since one is quicker to find than many.
pub fn Union.remember(edit self, region: Region) {
  proved require lies_in(region, @added)
  claim @added == old @added

  @index.push(region)
}

// Returns a covered region that has the point, and reaches as far toward `end` as any that's known.
pub fn Union.furthest_from(edit self, point: Point, end: Point) -> Region? {
  claim @added == old @added
  claim if result is some(cover) {
    lies_in(cover, @added) and cover.has(point)
  } else {
    not is_covered(point, @added)
  }

  // New regions are in no order, so they're joined once they've cost as much as that would.
  count = @index.regions.size
  waste = @waste + (count - @joined_count) / shelf_size
  if waste > count * joining_cost { @join() } else { @waste = waste }

  @index.furthest_from(point, end)
}

fn Union.join(edit self) {
  claim @added == old @added

  var index = joined_index(@index.regions)
  lengthened = index.regions.map(region => lengthen(region, index))
  if lengthened != index.regions { index = joined_index(lengthened) }
  self = Union { joined_count: index.regions.size, index, waste: 0, added: @added }
}

fn joined_index(regions: [Region]) -> RegionIndex {
  claim every point: Point {
    is_covered(point, result.regions) == is_covered(point, regions)
  }

  var joined = copy regions
  for axis in joining_order { joined = join_along(axis, joined) }

  // The index skips a shelf whose bounds miss the point, so a shelf's regions should lie close
  // together. Products and customer types go first, since they have the most values to tell rules
  // apart by. Days go last, since most rules are in force for much of a scope.
  joined.sort_by(region => {
    (
      spot(region, product_axis),
      spot(region, customer_axis),
      spot(region, origin_axis),
      spot(region, destination_axis),
      region.start[day_axis],
    )
  })

  var index = RegionIndex()
  push_all(edit index, joined)
  index
}

// Adds the days of a wider region that comes just before or after this one, as when the rule for a
// heading gives way to rules for its codes. A search would otherwise start again on each such day.
fn lengthen(region: Region, index: RegionIndex) -> Region {
  claim every point: Point {
    (not region.has(point) or result.has(point))
      and (not result.has(point) or region.has(point) or is_covered(point, index.regions))
  }

  var longer = region
  if region.start[day_axis] > 0
      and wider_on(region.start[day_axis] - 1, region, index) is some(earlier) {
    longer.start[day_axis] = earlier.start[day_axis]
  }

  if wider_on(region.end[day_axis], region, index) is some(later) {
    longer.end[day_axis] = later.end[day_axis]
  }

  longer
}

// Looks for a region that includes this day, and spans the given one on the other axes.
fn wider_on(day: Coordinate, region: Region, index: RegionIndex) -> Region? {
  var point = region.start
  point[day_axis] = day
  found = try index.furthest_from(point, region.end)
  if found.spans_but_for_days(region) { found } else { none }
}

fn push_all(edit index: RegionIndex, regions: [Region]) {
  claim index.regions.size >= old index.regions.size
  claim every point: Point {
    is_covered(point, index.regions)
      == (is_covered(point, old index.regions) or is_covered(point, regions))
  }

  for region in regions {
    if not region.is_empty() { index.push(region) }
  }
}

// Roughly how long a region is on this axis, and where. Regions that agree make a tight shelf.
fn spot(region: Region, axis: AxisNumber) -> (Int, Int) {
  scale =
    max(Int(region.end[axis]) - region.start[axis] - 1, 0).bit_width().round_up(bits_per_scale)
  (scale, Int(region.start[axis]) >> scale)
}

fn join_along(axis: AxisNumber, regions: [Region]) -> List<Region> {
  claim every point: Point { is_covered(point, result) == is_covered(point, regions) }

  rows = in_rows(axis, regions)
  var joined = List<Region>()
  for at, region in rows {
    invariant every point: Point { is_covered(point, joined) == is_covered(point, rows[..at]) }

    if joined.last() is some(last) and runs_into(last, region, axis) {
      joined[joined.size - 1].end[axis] = max(last.end[axis], region.end[axis])
    } else {
      joined.push(region)
    }
  }

  joined
}

// Brings together the regions that differ only on this axis, in order of where they start.
fn in_rows(axis: AxisNumber, regions: [Region]) -> List<Region> {
  claim every point: Point { is_covered(point, result) == is_covered(point, regions) }

  regions.sorted_by(region => (flattened(region, axis), region.start[axis]))
}

fn runs_into(first: Region, second: Region, axis: AxisNumber) -> Bool {
  flattened(first, axis) == flattened(second, axis)
    and first.start[axis] <= second.start[axis] <= first.end[axis]
}

fn flattened(region: Region, axis: AxisNumber) -> Region {
  var flat = region
  (flat.start[axis], flat.end[axis]) = (0, 0)
  flat
}
