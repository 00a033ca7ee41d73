// Lays a scope out as a grid, with an axis for each field. Each of its lines is then a point, in
// the same order, and those that a rule applies to are a region.

import time { Date, DayNumber }
import ./axis { Axis, Number }
import ./product { Prefix, Product, code_count, code_number, code_numbered, code_range }
import ./region { Coordinate, Point, Region }
import ./rule { Condition, CustomerType, Line, Rule, State }
import ./scope { Scope }

pub type Grid { days: Axis, origins: Axis, destinations: Axis, customers: Axis, products: Axis }

// What a region has of one axis.
data Side { start: Coordinate, end: Coordinate }

pub fn Grid.new(scope: Scope) -> Grid {
  require scope.first_day <= scope.last_day

  Grid {
    days: Axis.from_to(scope.first_day.day_number(), scope.last_day.day_number()),
    origins: state_axis(scope.origins),
    destinations: state_axis(scope.destinations),
    customers: customer_axis(scope.customers),
    products: product_axis(scope.products),
  }
}

fn state_axis(states: Condition<List<State>>) -> Axis {
  :given(list) = states else return Axis.from_to(0, State.all.size - 1)
  Axis.of(list.map(state => Number(Int(state))))
}

fn customer_axis(customers: Condition<List<CustomerType>>) -> Axis {
  :given(list) = customers else return Axis.from_to(0, CustomerType.max_value())
  Axis.of(list.map(customer => Number(customer)))
}

fn product_axis(products: Condition<List<Product>>) -> Axis {
  :given(list) = products else return Axis.from_to(0, code_count - 1)
  Axis.of(list.map(code => Number(code_number(code))))
}

pub fn Grid.whole(self) -> Region {
  Region {
    start: [0, 0, 0, 0, 0],
    end: [@days.size(), @origins.size(), @destinations.size(), @customers.size(), @products.size()],
  }
}

pub fn Grid.origin_count(self) -> Coordinate { @origins.size() }

pub fn Grid.destination_count(self) -> Coordinate { @destinations.size() }

// All the lines from one origin to one destination.
pub fn Grid.route(self, origin: Coordinate, destination: Coordinate) -> Region {
  require origin < @origin_count(), destination < @destination_count()

  Region {
    start: [0, origin, destination, 0, 0],
    end: [@days.size(), origin + 1, destination + 1, @customers.size(), @products.size()],
  }
}

pub fn Grid.line_at(self, point: Point) -> Line {
  require @whole().has(point)

  Line {
    date: Date.from_day_number(DayNumber(@days.number_at(point[0]))),
    origin: State.all[@origins.number_at(point[1])],
    destination: State.all[@destinations.number_at(point[2])],
    customer: CustomerType(@customers.number_at(point[3])),
    product: code_numbered(@products.number_at(point[4])),
  }
}

// The region is empty if the rule lies outside the scope.
pub fn Grid.region_of(self, rule: Rule) -> Region {
  days = day_side(@days, rule)
  origins = state_side(@origins, rule.origin)
  destinations = state_side(@destinations, rule.destination)
  customers = customer_side(@customers, rule.customer)
  products = product_side(@products, rule.product)
  Region {
    start: [days.start, origins.start, destinations.start, customers.start, products.start],
    end: [days.end, origins.end, destinations.end, customers.end, products.end],
  }
}

fn day_side(axis: Axis, rule: Rule) -> Side {
  var side = whole_side(axis)
  if rule.first_day is :given(first) { side.start = axis.count_below(first.day_number()) }
  if rule.last_day is :given(last) { side.end = axis.count_below(last.day_number() + 1) }
  side
}

fn state_side(axis: Axis, wanted: Condition<State>) -> Side {
  :given(state) = wanted else return whole_side(axis)
  side_from_to(axis, Int(state), Int(state))
}

fn customer_side(axis: Axis, wanted: Condition<CustomerType>) -> Side {
  :given(customer) = wanted else return whole_side(axis)
  side_from_to(axis, customer, customer)
}

fn product_side(axis: Axis, wanted: Condition<Prefix>) -> Side {
  :given(prefix) = wanted else return whole_side(axis)
  (first, last) = code_range(prefix)
  side_from_to(axis, first, last)
}

fn whole_side(axis: Axis) -> Side { Side { start: 0, end: axis.size() } }

fn side_from_to(axis: Axis, first: Number, last: Number) -> Side {
  Side { start: axis.count_below(first), end: axis.count_below(last + 1) }
}
