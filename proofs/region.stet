// Why the search for an uncovered point ends, and misses nothing.

part of region

// Both halves of a region are shorter than it, so together they weigh less.
spec fn Region.weight(self) -> Int {
  opaque

  claim result >= 1

  power_of_three(@extent())
}

spec fn Region.extent(self) -> Int {
  @length(0) + @length(1) + @length(2) + @length(3) + @length(4)
}

spec fn Region.length(self, axis: AxisNumber) -> Int { max(Int(@end[axis]) - @start[axis], 0) }

spec fn power_of_three(exponent: Int) -> Int {
  claim result >= 1

  if exponent <= 0 { 1 } else { 3 * power_of_three(exponent - 1) }
}

proof fn powers_grow(low: Int, high: Int) {
  require 0 <= low < high
  claim 3 * power_of_three(low) <= power_of_three(high)
}

proof fn halves_weigh_less(whole: Region, before: Region, after: Region) {
  require before.extent() < whole.extent(), after.extent() < whole.extent()
  claim before.weight() + after.weight() < whole.weight()

  powers_grow(before.extent(), whole.extent())
  powers_grow(after.extent(), whole.extent())
}

// The piece is a part of the region, and has dropped no cover that matters there.
spec fn Piece.is_part_of(self, whole: Region, covers: [Region]) -> Bool {
  not @region.is_empty() and every point: Point {
    if @region.has(point) {
      whole.has(point) and is_covered(point, @covers) == is_covered(point, covers)
    }
  }
}
