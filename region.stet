// Boxes in an audit's grid, which has an axis for each field of a line. grid.stet lays it out.

// The axes are in the order that lines are compared in. So a search, which goes through the points
// in order, moves along the last axis most often and along the first least often.
pub const day_axis = 0
pub const origin_axis = 1
pub const destination_axis = 2
pub const customer_axis = 3
pub const product_axis = 4
pub const axis_count = 5

pub type AxisNumber = Int where 0 <= it < axis_count
pub type Coordinate = i32 where it >= 0
pub type Point = [Coordinate; axis_count]

// On each axis, a region includes its start and leaves out its end. It may be empty.
pub data Region { start: Point, end: Point }

pub Region is Ordered

pub spec fn is_covered(point: Point, covers: [Region]) -> Bool {
  any cover in covers { cover.has(point) }
}

// The covers have every point of the region.
pub spec fn lies_in(region: Region, covers: [Region]) -> Bool {
  opaque

  every point: Point {
    if region.has(point) { is_covered(point, covers) }
  }
}

// Points are in order of their first coordinate, then of their second, and so on.
pub fn precedes(a: Point, b: Point) -> Bool {
  (a[0], a[1], a[2], a[3], a[4]) < (b[0], b[1], b[2], b[3], b[4])
}

pub fn Region.has(self, point: Point) -> Bool {
  on_every_axis(axis => @start[axis] <= point[axis] < @end[axis])
}

pub fn Region.is_empty(self) -> Bool { not @has(@start) }

pub fn Region.overlap(self, other: Region) -> Region {
  claim every point: Point { result.has(point) == (@has(point) and other.has(point)) }

  Region {
    start: point_by(axis => max(@start[axis], other.start[axis])),
    end: point_by(axis => min(@end[axis], other.end[axis])),
  }
}

// A region that has all the points of both.
pub fn Region.hull(self, other: Region) -> Region {
  claim every point: Point {
    if @has(point) or other.has(point) { result.has(point) }
  }

  Region {
    start: point_by(axis => min(@start[axis], other.start[axis])),
    end: point_by(axis => max(@end[axis], other.end[axis])),
  }
}

pub fn Region.meets(self, other: Region) -> Bool {
  claim every point: Point {
    if @has(point) and other.has(point) { result }
  }

  not @overlap(other).is_empty()
}

pub fn Region.spans(self, other: Region, axis: AxisNumber) -> Bool {
  @start[axis] <= other.start[axis] and other.end[axis] <= @end[axis]
}

pub fn Region.spans_but_for_days(self, other: Region) -> Bool {
  on_every_axis(axis => axis == day_axis or @spans(other, axis))
}

// Goes from this region's start to the next one's end on this axis, and is their overlap on the
// rest.
pub fn Region.followed_by(self, next: Region, axis: AxisNumber) -> Region {
  proved require next.start[axis] <= @end[axis]
  claim every point: Point {
    if result.has(point) { @has(point) or next.has(point) }
  }

  var joined = @overlap(next)
  (joined.start[axis], joined.end[axis]) = (@start[axis], next.end[axis])
  joined
}

// These two spell out each axis, so that neither the compiler nor the prover meets a loop.
pub inline fn on_every_axis(holds: fn(AxisNumber) -> Bool) -> Bool {
  holds(4) and holds(3) and holds(2) and holds(1) and holds(0)
}

pub inline fn point_by(coordinate: fn(AxisNumber) -> Coordinate) -> Point {
  [coordinate(0), coordinate(1), coordinate(2), coordinate(3), coordinate(4)]
}
