import random { Rng }
import ./region { Coordinate, axis_count, point_by }

const side = 6

fn draw_point(edit rng: Rng) -> Point { point_by(_ => Coordinate(rng.below(side))) }

// Some of these are empty.
fn draw_region(edit rng: Rng) -> Region {
  start = draw_point(edit rng)
  Region { start, end: point_by(axis => Coordinate(start[axis] + rng.below(side))) }
}

test "it finds the region that a scan would" (seed: u64) {
  var rng = random.new(seed), index = RegionIndex()
  regions = List.filled_by([0, 1, 32, 33, 200, 1_100][rng.below(6)], _ => draw_region(edit rng))
  for region in regions.sorted() { index.push(region) }

  end: Point = [side; axis_count]
  for _ in 0..10 {
    point = draw_point(edit rng)
    furthest = regions.filter(region => region.has(point)).max_by(region => reach_of(region, end))
    found = index.furthest_from(point, end)
    expect found.map(region => reach_of(region, end))
      == furthest.map(region => reach_of(region, end))
    expect if found is some(region) { region.has(point) and regions.has(region) } else { true }
  }
}

test "a region that finishes the last axis goes before a larger one that doesn't" {
  (start, end): (Point, Point) = ([0; axis_count], [side; axis_count])
  one_row = Region { start, end: [1, 1, 1, 1, side] }
  var index = RegionIndex()
  index.push(Region { start, end: [side, side, side, side, side - 1] })
  index.push(one_row)
  expect index.furthest_from(start, end) == one_row
}
