// Finds the regions that have a point, without reading most of the others. A shelf of regions is
// only read if its bounds have the point, so it pays to add each region next to its neighbors.

import masks
import ./rack { Rack, shelf_size }
import ./region { Point, Region, day_axis, is_covered, product_axis }

// `rack` has each of the regions, and `bounds` has a box around each of that rack's shelves.
pub type RegionIndex { pub readonly regions: List<Region>, rack: Rack, bounds: Rack }
  where rack.shelf_count() == regions.size.ceil_div(shelf_size)
    and bounds.shelf_count() == rack.shelf_count().ceil_div(shelf_size)
  claim every at: Int {
    every point: Point {
      @rack.has(at, point) == (0 <= at < @regions.size and @regions[at].has(point))
        and (not @rack.has(at, point) or @bounds.has(at / shelf_size, point))
        and (not @bounds.has(at, point) or at < @rack.shelf_count())
    }
  }

pub fn RegionIndex.new() -> RegionIndex {
  claim result.regions.is_empty()

  RegionIndex { regions: [], rack: Rack(), bounds: Rack() }
}

pub fn RegionIndex.push(edit self, region: Region) {
  claim @regions == old @regions + [region]

  at = @regions.size
  shelf = at / shelf_size
  bounds = if at % shelf_size == 0 { region } else { @bounds.get(shelf).hull(region) }
  @bounds.put(shelf, bounds)
  @rack.put(at, region)
  @regions.push(region)
}

// Of the regions that have the point, returns one that reaches furthest toward `end`.
pub simd fn RegionIndex.furthest_from(self, point: Point, end: Point) -> Region? {
  claim if result is some(cover) {
    @regions.has(cover) and cover.has(point)
  } else {
    not is_covered(point, @regions)
  }

  var furthest: Region? = none, furthest_reach = (0, 0, 0)
  for group in 0..@bounds.shelf_count() {
    invariant if furthest is some(cover) {
      @regions.has(cover) and cover.has(point)
    } else {
      every shelf in 0..group * shelf_size { @misses(shelf, point) }
    }

    var shelves = @bounds.lanes_with(point, group)
    while shelves != 0 {
      invariant every lane in 0..64 {
        if has_bit(shelves, lane) { @bounds.has(group * shelf_size + lane, point) }
      }

      invariant if furthest is some(cover) {
        @regions.has(cover) and cover.has(point)
      } else {
        every shelf in 0..(group + 1) * shelf_size {
          @misses(shelf, point) or has_bit(shelves, shelf - group * shelf_size)
        }
      }

      shelf = group * shelf_size + masks.first_set_bit(shelves)
      shelves = masks.clear_first_set_bit(shelves)

      spec was_empty = furthest is none
      var lanes = @rack.lanes_with(point, shelf)
      while lanes != 0 {
        invariant every lane in 0..64 {
          if has_bit(lanes, lane) { @rack.has(shelf * shelf_size + lane, point) }
        }

        invariant if furthest is some(cover) {
          @regions.has(cover) and cover.has(point)
        } else {
          was_empty and lanes == @rack.lanes_with(point, shelf)
        }

        cover = @regions[shelf * shelf_size + masks.first_set_bit(lanes)]
        lanes = masks.clear_first_set_bit(lanes)
        reach = reach_of(cover, end)
        if furthest is none or reach > furthest_reach {
          (furthest, furthest_reach) = (cover, reach)
        }
      }
    }
  }

  furthest
}

// No region on this shelf has the point.
spec fn RegionIndex.misses(self, shelf: Int, point: Point) -> Bool {
  every at in shelf * shelf_size..(shelf + 1) * shelf_size { not @rack.has(at, point) }
}

// Ranks a region by how far it lets a search skip: by how many of the last axes it finishes, and
// then by where it ends on the axis before those. Of equals, the one that lasts longer is better.
inline fn reach_of(region: Region, end: Point) -> (Int, Int, Int) {
  var axis = product_axis
  while axis > day_axis and region.end[axis] >= end[axis] { axis -= 1 }

  (product_axis - axis, region.end[axis], region.end[day_axis])
}
