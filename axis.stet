// The values that one field can have in a scope, as numbers in ascending order. A value's
// coordinate is its position in that order.

import ./region { Coordinate }

pub type Axis = range(Range) | list(Ascending)

type Range { first: Number, last: Number } where first <= last
type Ascending { numbers: List<Number> }

// This has room for any day's or code's number, and a Coordinate can count all of its values.
pub type Number = Int where -(1 << 29) <= it <= 1 << 29

pub fn Axis.from_to(first: Number, last: Number) -> Axis {
  require first <= last

  :range(Range { first, last })
}

pub fn Axis.of(take numbers: List<Number>) -> Axis {
  numbers.sort()
  numbers.dedup()
  :list(Ascending { numbers })
}

pub fn Axis.size(self) -> Coordinate {
  Coordinate(match self {
    :range(range) => range.last - range.first + 1
    :list(list) => list.numbers.size
  })
}

pub fn Axis.number_at(self, coordinate: Coordinate) -> Int {
  require coordinate < @size()

  match self {
    :range(range) => range.first + coordinate
    :list(list) => list.numbers[coordinate]
  }
}

// If the axis has this number, that's its coordinate.
pub fn Axis.count_below(self, number: Int) -> Coordinate {
  Coordinate(match self {
    :range(range) => number.clamp(range.first, range.last + 1) - range.first
    :list(list) => list.numbers.partition_point(each => each < number)
  })
}
