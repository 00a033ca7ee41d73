// Lays a scope out as a grid, with an axis for each field. Each of its lines is then a point, in
// the same order, and those that a rule applies to are a region.

part proofs/grid

import time { Date, DayNumber }
import ./axis { Axis, Number, coordinates_keep_order }
import ./findings { is_earlier }
import ./meaning { applies, is_in_force, starts_with }
import ./product {
  Prefix, Product, code_count, code_number, code_numbered, code_range, numbers_tell_codes_apart,
}
import ./region {
  Coordinate, Point, Region, customer_axis, day_axis, destination_axis, origin_axis, precedes,
  product_axis,
}
import ./rule { Condition, CustomerType, Line, Rule, State }
import ./scope { Scope }

pub type Grid {
  days: Axis,
  origins: Axis,
  destinations: Axis,
  customers: Axis,
  products: Axis,
  pub readonly scope: ProofOnly<Scope>,
}
  claim is_within(@days, -719_528, 2_932_896)  // These are the numbers that a Date can have.
  claim is_within(@origins, 0, State.all.size - 1)
    and is_within(@destinations, 0, State.all.size - 1)
  claim is_within(@customers, 0, CustomerType.max_value())
    and is_within(@products, 0, code_count - 1)

// What a region has of one axis.
data Side { start: Coordinate, end: Coordinate }

// The line is in the grid, at this point.
pub spec fn Grid.has_at(self, point: Point, line: Line) -> Bool {
  opaque

  claim if result { @whole().has(point) }

  @days.has_at(point[day_axis], line.date.day_number())
    and @origins.has_at(point[origin_axis], Int(line.origin))
    and @destinations.has_at(point[destination_axis], Int(line.destination))
    and @customers.has_at(point[customer_axis], line.customer)
    and @products.has_at(point[product_axis], code_number(line.product))
}

// The grid has the scope's lines, and no others.
pub spec fn Grid.lays_out(self, scope: Scope) -> Bool {
  (every line: Line {
    if scope.has(line) { @has_at(@point_of(line), line) }
  })
    and every point: Point {
      every line: Line {
        if @has_at(point, line) { scope.has(line) }
      }
    }
}

pub fn Grid.new(scope: Scope) -> Grid {
  require scope.first_day <= scope.last_day
  claim result.scope == scope and result.lays_out(scope)

  grid = Grid {
    days: Axis.from_to(scope.first_day.day_number(), scope.last_day.day_number()),
    origins: axis_of_states(scope.origins),
    destinations: axis_of_states(scope.destinations),
    customers: axis_of_customers(scope.customers),
    products: axis_of_products(scope.products),
    scope: proof_only(scope),
  }

  prove every line: Line { grid.has_values_of(line) == scope.has(line) }

  grid
}

fn axis_of_states(states: Condition<List<State>>) -> Axis {
  claim is_within(result, 0, State.all.size - 1)
  claim every state: State {
    result.has(Int(state)) == if states is :given(list) { list.has(state) } else { true }
  }

  :given(list) = states else return Axis.from_to(0, State.all.size - 1)
  Axis.of(list.map(state => Number(Int(state))))
}

fn axis_of_customers(customers: Condition<List<CustomerType>>) -> Axis {
  claim is_within(result, 0, CustomerType.max_value())
  claim every customer: CustomerType {
    result.has(customer) == if customers is :given(list) { list.has(customer) } else { true }
  }

  :given(list) = customers else return Axis.from_to(0, CustomerType.max_value())
  Axis.of(list.map(customer => Number(customer)))
}

fn axis_of_products(products: Condition<List<Product>>) -> Axis {
  claim is_within(result, 0, code_count - 1)
  claim every code: Product {
    result.has(code_number(code)) == if products is :given(list) { list.has(code) } else { true }
  }

  prove every a: Product {
    every b: Product { (code_number(a) == code_number(b)) == (a == b) }
  } by {
    numbers_tell_codes_apart(a, b)
  }

  :given(list) = products else return Axis.from_to(0, code_count - 1)
  Axis.of(list.map(code => Number(code_number(code))))
}

pub fn Grid.whole(self) -> Region {
  Region {
    start: [0, 0, 0, 0, 0],
    end: [@days.size(), @origins.size(), @destinations.size(), @customers.size(), @products.size()],
  }
}

pub fn Grid.origin_count(self) -> Coordinate { @origins.size() }

pub fn Grid.destination_count(self) -> Coordinate { @destinations.size() }

// All the lines from one origin to one destination.
pub fn Grid.route(self, origin: Coordinate, destination: Coordinate) -> Region {
  require origin < @origin_count(), destination < @destination_count()
  claim every point: Point {
    result.has(point)
      == (@whole().has(point)
        and point[origin_axis] == origin
        and point[destination_axis] == destination)
  }

  Region {
    start: [0, origin, destination, 0, 0],
    end: [@days.size(), origin + 1, destination + 1, @customers.size(), @products.size()],
  }
}

pub fn Grid.line_at(self, point: Point) -> Line {
  require @whole().has(point)
  claim @has_at(point, result)

  proof time.date_round_trip_from_day(@days.number_at(point[day_axis]))
  Line {
    date: Date.from_day_number(DayNumber(@days.number_at(point[day_axis]))),
    origin: State.all[@origins.number_at(point[origin_axis])],
    destination: State.all[@destinations.number_at(point[destination_axis])],
    customer: CustomerType(@customers.number_at(point[customer_axis])),
    product: code_numbered(@products.number_at(point[product_axis])),
  }
}

// The region is empty if the rule lies outside the scope.
pub fn Grid.region_of(self, rule: Rule) -> Region {
  claim every point: Point {
    if result.has(point) { @whole().has(point) }
  }

  claim every point: Point {
    every line: Line {
      if @has_at(point, line) { result.has(point) == applies(rule, line) }
    }
  }

  days = day_side(@days, rule)
  origins = state_side(@origins, rule.origin)
  destinations = state_side(@destinations, rule.destination)
  customers = customer_side(@customers, rule.customer)
  products = product_side(@products, rule.product)
  Region {
    start: [days.start, origins.start, destinations.start, customers.start, products.start],
    end: [days.end, origins.end, destinations.end, customers.end, products.end],
  }
}

fn day_side(axis: Axis, rule: Rule) -> Side {
  claim result.end <= axis.size()
  claim every at: Coordinate {
    every date: Date {
      if axis.has_at(at, date.day_number()) { result.has(at) == is_in_force(rule, date) }
    }
  }

  var side = whole_side(axis)
  if rule.first_day is :given(first) { side.start = axis.count_below(first.day_number()) }
  if rule.last_day is :given(last) { side.end = axis.count_below(last.day_number() + 1) }
  side
}

fn state_side(axis: Axis, wanted: Condition<State>) -> Side {
  claim result.end <= axis.size()
  claim every at: Coordinate {
    every each: State {
      if axis.has_at(at, Int(each)) {
        result.has(at) == (wanted is :open or wanted == :given(each))
      }
    }
  }

  :given(state) = wanted else return whole_side(axis)
  side_from_to(axis, Int(state), Int(state))
}

fn customer_side(axis: Axis, wanted: Condition<CustomerType>) -> Side {
  claim result.end <= axis.size()
  claim every at: Coordinate {
    every each: CustomerType {
      if axis.has_at(at, each) {
        result.has(at) == (wanted is :open or wanted == :given(each))
      }
    }
  }

  :given(customer) = wanted else return whole_side(axis)
  side_from_to(axis, customer, customer)
}

fn product_side(axis: Axis, wanted: Condition<Prefix>) -> Side {
  claim result.end <= axis.size()
  claim every at: Coordinate {
    every code: Product {
      if axis.has_at(at, code_number(code)) {
        result.has(at) == if wanted is :given(prefix) { starts_with(code, prefix) } else { true }
      }
    }
  }

  :given(prefix) = wanted else return whole_side(axis)
  (first, last) = code_range(prefix)
  side_from_to(axis, first, last)
}

fn whole_side(axis: Axis) -> Side { Side { start: 0, end: axis.size() } }

fn side_from_to(axis: Axis, first: Number, last: Number) -> Side {
  Side { start: axis.count_below(first), end: axis.count_below(last + 1) }
}
