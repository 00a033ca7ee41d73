// The values that one field can have in a scope, as numbers in ascending order. A value's
// coordinate is its position in that order.

import ./region { Coordinate }

pub type Axis = range(Range) | list(Ascending)

type Range { first: Number, last: Number } where first <= last

type Ascending { numbers: List<Number> }
  claim @numbers.strictly_sorted((a, b) => a < b)
  claim @numbers.size <= (1 << 30) + 1

// This has room for any day's or code's number, and a Coordinate can count all of its values.
pub type Number = Int where -(1 << 29) <= it <= 1 << 29

pub spec fn Axis.has_at(self, coordinate: Coordinate, number: Int) -> Bool {
  opaque

  claim if result { coordinate < @size() and @has(number) }

  match self {
    :range(range) => number == range.first + coordinate and number <= range.last
    :list(list) => coordinate < list.numbers.size and list.numbers[coordinate] == number
  }
}

pub spec fn Axis.has(self, number: Int) -> Bool {
  match self {
    :range(range) => range.first <= number <= range.last
    :list(list) => any each in list.numbers { each == number }
  }
}

pub proof fn coordinates_keep_order(
  axis: Axis,
  at: Coordinate,
  number: Int,
  other_at: Coordinate,
  other: Int,
) {
  require axis.has_at(at, number), axis.has_at(other_at, other)
  claim (at < other_at) == (number < other) and (at == other_at) == (number == other)
}

pub fn Axis.from_to(first: Number, last: Number) -> Axis {
  require first <= last
  claim every number: Int { result.has(number) == (first <= number <= last) }

  :range(Range { first, last })
}

pub fn Axis.of(take numbers: List<Number>) -> Axis {
  claim every number: Int {
    result.has(number) == any each in old numbers { each == number }
  }

  numbers.sort()
  numbers.dedup()
  proof pigeonhole_in_range(numbers, number => number, -(1 << 29), (1 << 29) + 1)
  :list(Ascending { numbers })
}

pub fn Axis.size(self) -> Coordinate {
  Coordinate(match self {
    :range(range) => range.last - range.first + 1
    :list(list) => list.numbers.size
  })
}

pub fn Axis.number_at(self, coordinate: Coordinate) -> Int {
  require coordinate < @size()
  claim @has_at(coordinate, result)

  match self {
    :range(range) => range.first + coordinate
    :list(list) => list.numbers[coordinate]
  }
}

// If the axis has this number, that's its coordinate.
pub fn Axis.count_below(self, number: Int) -> Coordinate {
  claim result <= @size()
  claim if @has(number) { @has_at(result, number) }
  claim every at: Coordinate {
    every other: Int {
      if @has_at(at, other) { (at < result) == (other < number) }
    }
  }

  Coordinate(match self {
    :range(range) => number.clamp(range.first, range.last + 1) - range.first
    :list(list) => list.numbers.partition_point(each => each < number)
  })
}
