import random { Rng }
import ./region { Coordinate }

// Has one origin, destination and customer type.
fn patch(first_day: Int, day_count: Int, first_code: Int, code_count: Int) -> Region {
  Region {
    start: [Coordinate(first_day), 0, 0, 0, Coordinate(first_code)],
    end: [Coordinate(first_day + day_count), 1, 1, 1, Coordinate(first_code + code_count)],
  }
}

fn draw_patch(edit rng: Rng) -> Region {
  [day, days, code, codes] = List.filled_by(4, _ => rng.below(3)) else panic("there are four")
  patch(day * 2, days * 2, code, codes)
}

test "the versions of neighboring products become one region" {
  var union = Union()
  union.add([patch(3, 7, 1, 1), patch(0, 6, 0, 1), patch(0, 3, 1, 1), patch(5, 5, 0, 1)])
  union.join()
  expect union.index.regions == [patch(0, 10, 0, 2)]
}

test "so do the rules for some codes, and the wider rule that they follow or give way to" {
  var union = Union()
  union.add(
    each(
      [patch(0, 6, 0, 2), patch(6, 4, 0, 1), patch(4, 6, 1, 1)],
      [patch(4, 6, 0, 2), patch(0, 4, 0, 1), patch(0, 6, 1, 1)],
    )
  )
  union.join()
  expect union.index.regions.has(patch(0, 10, 0, 2))
}

test "joining gains no point and loses none" (seed: u64) {
  var rng = random.new(seed), union = Union()
  patches = List.filled_by(8, _ => draw_patch(edit rng))
  for pair in patches.chunks(2) {
    union.add(pair)
    union.join()
  }

  point: Point = [Coordinate(each(0..8)), 0, 0, 0, Coordinate(each(0..4))]
  expect union.index.regions.any(region => region.has(point))
    == patches.any(region => region.has(point))
}
