import ./tests/helpers { code, date, prefix }

const leap_year = Scope { first_day: date("2028-01-01"), last_day: date("2028-12-31") }

const computers = Rule {
  id: "computers",
  priority: 20,
  rate: 4,
  origin: :given(:sp),
  product: :given(prefix("8471")),
  first_day: :given(date("2028-03-01")),
  last_day: :given(date("9999-12-31")),
}

test "an open list has every value" {
  grid = Grid(leap_year)
  expect grid.whole().end == [366, 28, 28, 65_536, 100_000_000]
  expect grid.line_at([59, 0, 27, 65_535, 90_000_109]) == Line {
    origin: :ac,
    destination: :ex,
    customer: 65_535,
    product: code("9000.01.09"),
    date: date("2028-02-29"),
  }

  expect grid.region_of(computers)
    == Region { start: [60, 25, 0, 0, 84_710_000], end: [366, 26, 28, 65_536, 84_720_000] }
}

test "a given list is put in order, without its repeats" {
  grid = Grid(Scope {
    ..leap_year,
    origins: :given([:ex, :sp, :mg, :sp]),
    products: :given([code("8472.00.00"), code("8471.99.99"), code("0401.10.10")]),
  })

  expect grid.whole().end == [366, 3, 28, 65_536, 3]
  expect grid.line_at([0, 2, 0, 0, 1]) == Line {
    origin: :ex,
    destination: :ac,
    customer: 0,
    product: code("8471.99.99"),
    date: date("2028-01-01"),
  }

  expect grid.region_of(computers)
    == Region { start: [60, 1, 0, 0, 1], end: [366, 2, 28, 65_536, 2] }
}

test "a rule that lies outside the scope has an empty region" {
  scope = each(
    Scope { ..leap_year, last_day: date("2028-02-29") },
    Scope { ..leap_year, origins: :given([:se, :to]) },
    Scope { ..leap_year, products: :given([code("8470.99.99"), code("8472.00.00")]) },
  )

  expect Grid(scope).region_of(computers).is_empty()
}

test "states are in alphabetical order, with abroad last" {
  expect State.all[..27].map(state => Text(state.name)).is_sorted() and State.all[27] == :ex
}
