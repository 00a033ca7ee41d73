import random { Rng }
import ./region { Coordinate, point_by }

const side = 4

// Most sides are whole, as a rule's are, or covers would seldom add up to a region.
fn draw_region(edit rng: Rng) -> Region {
  var region = Region { start: [0; axis_count], end: [side; axis_count] }
  for axis in 0..axis_count {
    if rng.chance(0.2) { region.start[axis] = Coordinate(rng.below(side)) }
    if rng.chance(0.2) { region.end[axis] = Coordinate(rng.between(1, side)) }
  }

  region
}

fn first_by_counting(region: Region, covers: [Region]) -> Point? {
  for number in 0..1024 {
    point = point_by(axis => Coordinate((number >> (8 - 2 * axis)) % side))
    if region.has(point) and not covers.any(cover => cover.has(point)) { return point }
  }

  none
}

fn union_of(covers: [Region]) -> Union {
  var union = Union()
  union.add(covers)
  union
}

test "the search finds what trying every point finds" (seed: u64, cover_count: u8) {
  var rng = random.new(seed)
  region = draw_region(edit rng)
  covers = List.filled_by(cover_count % 24, _ => draw_region(edit rng))
  var union = union_of(covers)
  expect first_uncovered(region, edit union) == first_by_counting(region, covers)
}

test "it finds a single bare point in a region that's too large to count" {
  region = Region { start: [0; axis_count], end: [100_000_000; axis_count] }
  bare: Point = [99_999_999, 0, 12_345, 1, 50_000_000]
  var union = Union()
  for axis in 0..axis_count {
    var before = region, after = region
    (before.end[axis], after.start[axis]) = (bare[axis], bare[axis] + 1)
    union.add([before, after])
  }

  expect first_uncovered(region, edit union) == bare

  union.add([Region { start: bare, end: point_by(axis => bare[axis] + 1) }])
  expect first_uncovered(region, edit union) is none
}

// Days, customer types and codes, with room for runs that are long enough to be kept.
const plane = Region { start: [0; axis_count], end: [20, 1, 1, 5, 40] }

fn narrowed(edit rng: Rng, region: Region, axis: AxisNumber, chance: F64) -> Region {
  var part = region
  if rng.chance(chance) { part.start[axis] = Coordinate(rng.below(plane.end[axis])) }
  if rng.chance(chance) {
    part.end[axis] = Coordinate(rng.between(part.start[axis], plane.end[axis]))
  }

  part
}

fn first_in_plane(region: Region, covers: [Region]) -> Point? {
  for day in region.start[day_axis]..region.end[day_axis] {
    for customer in region.start[customer_axis]..region.end[customer_axis] {
      row = covers.filter(cover => cover.has([day, 0, 0, customer, cover.start[product_axis]]))
      for code in region.start[product_axis]..region.end[product_axis] {
        point: Point = [day, 0, 0, customer, code]
        if not row.any(cover => cover.has(point)) { return point }
      }
    }
  }

  none
}

test "what one search adds to a union misleads no later one" (seed: u64) {
  var rng = random.new(seed), union = Union(), covers = List<Region>()
  for _ in 0..3 {
    // A layer has a thin cover for each coordinate of one axis, and a few of those fall short.
    (axis, other): (AxisNumber, AxisNumber) = [
      (product_axis, day_axis),
      (product_axis, customer_axis),
      (day_axis, product_axis),
      (customer_axis, day_axis),
    ][rng.below(4)]
    layer = List.filled_by(plane.end[axis], at => {
      var cover = narrowed(edit rng, plane, other, 0.1)
      (cover.start[axis], cover.end[axis]) = (Coordinate(at), Coordinate(at + 1))
      cover
    })

    covers.extend(layer)
    union.add(layer)

    for _ in 0..6 {
      var region = plane
      for each in [day_axis, customer_axis, product_axis] {
        region = narrowed(edit rng, region, AxisNumber(each), 0.3)
      }

      expect first_uncovered(region, edit union) == first_in_plane(region, covers)
    }
  }
}
