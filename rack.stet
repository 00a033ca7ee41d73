// Numbered regions, laid out so that vector code can test a whole shelf of them for a point.

import masks
import ./region { Coordinate, Point, Region, axis_count, on_every_axis, point_by }

pub const shelf_size = 32

// A place that nothing has been put in holds an empty region.
pub type Rack { shelves: List<Shelf> }

type Shelf { starts: Corners, ends: Corners }

// For each axis, a row with a lane for each region.
type Corners = [[Coordinate; shelf_size]; axis_count]

const zeros: Corners = [[0; shelf_size]; axis_count]

// The region in this place has the point.
pub spec fn Rack.has(self, at: Int, point: Point) -> Bool {
  opaque

  claim if result { 0 <= at and at / shelf_size < @shelf_count() }

  0 <= at and at / shelf_size < @shelves.size and @get(at).has(point)
}

pub fn Rack.new() -> Rack {
  claim result.shelf_count() == 0

  Rack { shelves: [] }
}

pub fn Rack.shelf_count(self) -> Size { @shelves.size }

pub fn Rack.get(self, at: Int) -> Region {
  require 0 <= at, at / shelf_size < @shelf_count()

  (shelf, lane) = (at / shelf_size, at % shelf_size)
  Region {
    start: point_by(axis => @shelves[shelf].starts[axis][lane]),
    end: point_by(axis => @shelves[shelf].ends[axis][lane]),
  }
}

// Adds a shelf if this place is on the next one.
pub fn Rack.put(edit self, at: Size, region: Region) {
  require at / shelf_size <= @shelf_count()
  claim @shelf_count() == max((old self).shelf_count(), at / shelf_size + 1)
  claim every other: Int {
    every point: Point {
      @has(other, point)
        == if other == at { region.has(point) } else { (old self).has(other, point) }
    }
  }

  if at / shelf_size == @shelves.size { @shelves.push(Shelf { starts: zeros, ends: zeros }) }
  edit shelf = @shelves[at / shelf_size]
  for axis in 0..axis_count {
    shelf.starts[axis][at % shelf_size] = region.start[axis]
    shelf.ends[axis][at % shelf_size] = region.end[axis]
  }
}

// Returns a bit for each of this shelf's regions that has the point.
pub inline fn Rack.lanes_with(self, point: Point, shelf: Size) -> u64 {
  require shelf < @shelf_count()
  claim every lane in 0..64 {
    has_bit(result, lane) == (lane < shelf_size and @has(shelf * shelf_size + lane, point))
  }

  u64(masks.bitmask_x32(lane => @shelves[shelf].has(lane, point)))
}

inline fn Shelf.has(self, lane: masks.Lane32, point: Point) -> Bool {
  on_every_axis(axis => @starts[axis][lane] <= point[axis] < @ends[axis][lane])
}
