import random { Rng }

const side = 4

// Most sides are whole, as a rule's are, or covers would seldom add up to a region.
fn draw_region(edit rng: Rng) -> Region {
  var region = Region { start: [0; axis_count], end: [side; axis_count] }
  for axis in 0..axis_count {
    if rng.chance(0.2) { region.start[axis] = Coordinate(rng.below(side)) }
    if rng.chance(0.2) { region.end[axis] = Coordinate(rng.between(1, side)) }
  }

  region
}

fn first_by_counting(region: Region, covers: [Region]) -> Point? {
  for number in 0..1024 {
    point = point_by(axis => Coordinate((number >> (8 - 2 * axis)) % side))
    if region.has(point) and not covers.any(cover => cover.has(point)) { return point }
  }

  none
}

test "the search finds what trying every point finds" (seed: u64, cover_count: u8) {
  var rng = random.new(seed)
  region = draw_region(edit rng)
  covers = List.filled_by(cover_count % 24, _ => draw_region(edit rng))
  expect region.first_uncovered(covers) == first_by_counting(region, covers)
}

test "it finds a single bare point in a region that's too large to count" {
  region = Region { start: [0; axis_count], end: [100_000_000; axis_count] }
  bare: Point = [99_999_999, 0, 12_345, 1, 50_000_000]
  var covers = List<Region>()
  for axis in 0..axis_count {
    covers.push(region.split(Cut { axis, at: bare[axis] }).0)
    covers.push(region.split(Cut { axis, at: bare[axis] + 1 }).1)
  }

  expect region.first_uncovered(covers) == bare

  covers.push(Region { start: bare, end: point_by(axis => bare[axis] + 1) })
  expect region.first_uncovered(covers) is none
}
