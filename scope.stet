// The lines that an audit looks at.

import time { Date }
import ./product { Product, code_numbered }
import ./rule { Condition, CustomerType, Line, State }

// Every line that can be made from these days and values. An open list has every value, and order
// and repeats in a list don't matter.
pub data Scope {
  // Both of these days are included.
  first_day: Date,
  last_day: Date,
  origins: Condition<List<State>> = :open,
  destinations: Condition<List<State>> = :open,
  customers: Condition<List<CustomerType>> = :open,
  products: Condition<List<Product>> = :open,
}

pub spec fn Scope.has(self, line: Line) -> Bool {
  opaque

  @first_day <= line.date <= @last_day
    and (if @origins is :given(list) { list.has(line.origin) } else { true })
    and (if @destinations is :given(list) { list.has(line.destination) } else { true })
    and (if @customers is :given(list) { list.has(line.customer) } else { true })
    and (if @products is :given(list) { list.has(line.product) } else { true })
}

// The reasons that a scope may have no lines. Its audit would find nothing, and so look clean.
pub type InvalidScope =
  | ends_before_it_starts
  | no_origins
  | no_destinations
  | no_customers
  | no_products

InvalidScope is Shown {
  fn text(self) -> Text {
    match self {
      :ends_before_it_starts => "the scope's last day is before its first day"
      :no_origins => "the scope's list of origins is empty"
      :no_destinations => "the scope's list of destinations is empty"
      :no_customers => "the scope's list of customer types is empty"
      :no_products => "the scope's list of product codes is empty"
    }
  }
}

internal fn Scope.fault(self) -> InvalidScope? {
  if @last_day < @first_day { return :ends_before_it_starts }
  if @origins is :given([]) { return :no_origins }
  if @destinations is :given([]) { return :no_destinations }
  if @customers is :given([]) { return :no_customers }
  if @products is :given([]) { return :no_products }
  none
}

pub proof fn only_an_empty_scope_has_a_fault(scope: Scope) {
  claim (scope.fault() is none) == any line: Line { scope.has(line) }

  if scope.fault() is none {
    prove scope.has(Line {
      origin: if scope.origins is :given(list) { list[0] } else { :ac },
      destination: if scope.destinations is :given(list) { list[0] } else { :ac },
      customer: if scope.customers is :given(list) { list[0] } else { 0 },
      product: if scope.products is :given(list) { list[0] } else { code_numbered(0) },
      date: scope.first_day,
    })
  }
}
