// Where a line is in the grid, and why points are in the same order as their lines.

part of grid

spec fn is_within(axis: Axis, first: Int, last: Int) -> Bool {
  every number: Int {
    if axis.has(number) { first <= number <= last }
  }
}

spec fn Side.has(self, at: Coordinate) -> Bool { @start <= at < @end }

spec fn Grid.has_values_of(self, line: Line) -> Bool {
  @days.has(line.date.day_number())
    and @origins.has(Int(line.origin))
    and @destinations.has(Int(line.destination))
    and @customers.has(line.customer)
    and @products.has(code_number(line.product))
}

pub spec fn Grid.point_of(self, line: Line) -> Point {
  opaque

  claim if @has_values_of(line) { @has_at(result, line) }

  [
    @days.count_below(line.date.day_number()),
    @origins.count_below(Int(line.origin)),
    @destinations.count_below(Int(line.destination)),
    @customers.count_below(line.customer),
    @products.count_below(code_number(line.product)),
  ]
}

pub proof fn points_are_ordered_as_lines(grid: Grid, p: Point, a: Line, q: Point, b: Line) {
  require grid.has_at(p, a), grid.has_at(q, b)

  about grid.has_at(p, a), grid.has_at(q, b)
  claim precedes(p, q) == is_earlier(a, b)
  claim (p[origin_axis] == q[origin_axis]) == (a.origin == b.origin)
    and (p[destination_axis] == q[destination_axis]) == (a.destination == b.destination)

  // Each axis is in the order of its field.
  coordinates_keep_order(
    grid.days,
    p[day_axis],
    a.date.day_number(),
    q[day_axis],
    b.date.day_number(),
  )
  coordinates_keep_order(grid.origins, p[origin_axis], Int(a.origin), q[origin_axis], Int(b.origin))
  coordinates_keep_order(
    grid.destinations,
    p[destination_axis],
    Int(a.destination),
    q[destination_axis],
    Int(b.destination),
  )
  coordinates_keep_order(grid.customers, p[customer_axis], a.customer, q[customer_axis], b.customer)
  coordinates_keep_order(
    grid.products,
    p[product_axis],
    code_number(a.product),
    q[product_axis],
    code_number(b.product),
  )
}
