// Boxes in a grid of five dimensions, and a search for the first point that some boxes leave bare.

pub const axis_count = 5

pub type AxisNumber = Int where 0 <= it < axis_count
pub type Coordinate = i32 where it >= 0
pub type Point = [Coordinate; axis_count]

// On each axis, a region includes its start and leaves out its end. It may be empty.
pub data Region { start: Point, end: Point }

pub Region is Ordered

// A part of the region that's still to be searched, with the covers that reach into it.
data Piece { region: Region, covers: List<Region> }

data Cut { axis: AxisNumber, at: Coordinate }

pub spec fn is_covered(point: Point, covers: [Region]) -> Bool {
  any cover in covers { cover.has(point) }
}

// Points are in order of their first coordinate, then of their second, and so on.
pub fn precedes(a: Point, b: Point) -> Bool {
  (a[0], a[1], a[2], a[3], a[4]) < (b[0], b[1], b[2], b[3], b[4])
}

pub fn Region.has(self, point: Point) -> Bool {
  on_every_axis(axis => @start[axis] <= point[axis] < @end[axis])
}

pub fn Region.is_empty(self) -> Bool { not @has(@start) }

pub fn Region.overlap(self, other: Region) -> Region {
  claim every point: Point { result.has(point) == (@has(point) and other.has(point)) }

  Region {
    start: point_by(axis => max(@start[axis], other.start[axis])),
    end: point_by(axis => min(@end[axis], other.end[axis])),
  }
}

// A region that has all the points of both.
pub fn Region.hull(self, other: Region) -> Region {
  claim every point: Point {
    if @has(point) or other.has(point) { result.has(point) }
  }

  Region {
    start: point_by(axis => min(@start[axis], other.start[axis])),
    end: point_by(axis => max(@end[axis], other.end[axis])),
  }
}

pub fn Region.meets(self, other: Region) -> Bool {
  claim every point: Point {
    if @has(point) and other.has(point) { result }
  }

  not @overlap(other).is_empty()
}

// Returns the covers that reach into this region.
pub fn Region.met_by(self, covers: [Region]) -> List<Region> {
  claim every point: Point {
    if @has(point) { is_covered(point, result) == is_covered(point, covers) }
  }

  covers.filter(cover => cover.meets(self))
}

pub inline fn on_every_axis(holds: fn(AxisNumber) -> Bool) -> Bool {
  holds(4) and holds(3) and holds(2) and holds(1) and holds(0)
}

pub inline fn point_by(coordinate: fn(AxisNumber) -> Coordinate) -> Point {
  [coordinate(0), coordinate(1), coordinate(2), coordinate(3), coordinate(4)]
}

// Returns the region's first point that's in none of the covers, or none if they cover it all.
//
// It cuts the region in two at a cover's edge, and does the same with each half, until a piece lies
// inside one cover or starts with an uncovered point. So the work depends on the covers, and not on
// how many points there are.
pub fn Region.first_uncovered(self, covers: [Region]) -> Point? {
  claim if result is some(first) { @has(first) and not is_covered(first, covers) }
  claim every point: Point {
    if @has(point) and not is_covered(point, covers) {
      result is some(first) and not precedes(point, first)
    }
  }

  if @is_empty() { return none }

  var first: Point? = none
  var pieces: List<Piece> = [Piece(self, covers)]

  // Each round's pieces are shorter than the last's, so none is left after this many rounds.
  for round in 0..@extent() {
    invariant every piece in pieces {
      piece.is_part_of(self, covers) and piece.region.extent() <= @extent() - round
    }

    invariant if first is some(found) { @has(found) and not is_covered(found, covers) }
    invariant every point: Point {
      if @has(point) and not is_covered(point, covers) { is_accounted_for(point, first, pieces) }
    }

    if pieces.is_empty() { break }
    var halves = List<Piece>()
    for at, piece in pieces {
      invariant every half in halves {
        half.is_part_of(self, covers) and half.region.extent() < @extent() - round
      }

      invariant if first is some(found) { @has(found) and not is_covered(found, covers) }
      invariant every point: Point {
        if @has(point) and not is_covered(point, covers) {
          is_accounted_for(point, first, halves)
            or any k in at..pieces.size { pieces[k].region.has(point) }
        }
      }

      corner = piece.region.start
      if first is some(found) and not precedes(corner, found) { continue }
      cover = piece.largest_cover_at_start() else {
        first = corner
        continue
      }

      cut = piece.choose_cut(cover) else continue
      (before, after) = piece.region.split(cut)
      halves.push(Piece(before, piece.covers))
      halves.push(Piece(after, piece.covers))
    }

    pieces = halves
  }

  first
}

// The total length of its sides.
fn Region.extent(self) -> Int {
  @length(0) + @length(1) + @length(2) + @length(3) + @length(4)
}

fn Region.length(self, axis: AxisNumber) -> Int { Int(@end[axis]) - @start[axis] }

fn Piece.new(region: Region, covers: [Region]) -> Piece {
  claim result.region == region and (region.is_empty() or result.is_part_of(region, covers))

  Piece { region, covers: region.met_by(covers) }
}

// Any cover that has the piece's first point would do, but a large one leaves less to search.
fn Piece.largest_cover_at_start(self) -> Region? {
  claim if result is some(cover) {
    @covers.has(cover) and cover.has(@region.start)
  } else {
    not is_covered(@region.start, @covers)
  }

  var largest: Region? = none, largest_volume = 0.0
  for cover in @covers {
    if not cover.has(@region.start) { continue }
    volume = cover.overlap(@region).volume()
    if largest is none or volume > largest_volume { (largest, largest_volume) = (cover, volume) }
  }

  largest
}

fn Region.volume(self) -> F64 {
  var volume = 1.0
  for axis in 0..axis_count { volume *= F64(@length(axis)) }

  volume
}

// Chooses an axis on which the cover ends before the piece does. Returns none if there's none.
//
// Cutting at that cover's end would peel a row of covers off one at a time, and copy the rest each
// time. So this halves the row, which is the covers that span the piece wherever that one does.
fn Piece.choose_cut(self, cover: Region) -> Cut? {
  proved require cover.has(@region.start)
  claim if result is some(cut) { @region.start[cut.axis] < cut.at < @region.end[cut.axis] }
  claim if result is none {
    every point: Point {
      if @region.has(point) { cover.has(point) }
    }
  }

  axis = try cutting_order.first_where(each => cover.end[each] < @region.end[each])
  (start, end) = (@region.start[axis], @region.end[axis])
  middle = (Int(start) + end) / 2

  var at = cover.end[axis]
  for other in @covers {
    edge = other.end[axis]
    if start < edge < end
        and (edge - middle).abs() < (at - middle).abs()
        and on_every_axis(each => other.spans(@region, each) or not cover.spans(@region, each)) {
      at = edge
    }
  }

  Cut { axis, at }
}

// Any order gives the same answers. Cutting by date comes last, since most rules would be on both
// sides of such a cut.
const cutting_order: [AxisNumber; axis_count] = [1, 2, 3, 4, 0]

fn Region.spans(self, other: Region, axis: AxisNumber) -> Bool {
  @start[axis] <= other.start[axis] and other.end[axis] <= @end[axis]
}

fn Region.split(self, cut: Cut) -> (Region, Region) {
  spec is_inside = @start[cut.axis] < cut.at < @end[cut.axis] and not @is_empty()
  claim if is_inside { not result.0.is_empty() and not result.1.is_empty() }
  claim if is_inside {
    result.0.extent() < @extent() and result.1.extent() < @extent()
  }

  claim if is_inside {
    every point: Point { @has(point) == (result.0.has(point) or result.1.has(point)) }
  }

  var before = self, after = self
  before.end[cut.axis] = cut.at
  after.start[cut.axis] = cut.at
  (before, after)
}

// The piece is a part of the region, and has dropped no cover that matters there.
spec fn Piece.is_part_of(self, whole: Region, covers: [Region]) -> Bool {
  not @region.is_empty() and every point: Point {
    if @region.has(point) {
      whole.has(point) and is_covered(point, @covers) == is_covered(point, covers)
    }
  }
}

// The point is no earlier than the first that was found, or it's still to be searched.
spec fn is_accounted_for(point: Point, first: Point?, pieces: [Piece]) -> Bool {
  (first is some(found) and not precedes(point, found))
    or any piece in pieces { piece.region.has(point) }
}
