// Builds ordinary books, which have a layer of dated rules for each of product, customer type and
// route.

import taxrules { Condition, CustomerType, Prefix, Product, Rate, Rule, Scope, State }
import time { Date }
import ./manufacturer { five_years }

pub const route_count = State.all.size * State.all.size
pub const general = Rule { id: "general", priority: 10, rate: 18 }

fn digits(number: Int) -> Text { "{84_000_000 + 100 * number}" }

pub fn code(number: Int) -> Product { Product.read(digits(number)) else panic("that's a code") }

pub fn for_product(number: Int, priority: Int, rate: Rate) -> Rule {
  product = Prefix.read(digits(number)) else panic("that's a level")
  Rule { id: "p{number}", priority, rate, product: :given(product) }
}

pub fn for_customer(number: Int, priority: Int, rate: Rate) -> Rule {
  Rule { id: "c{number}", priority, rate, customer: :given(CustomerType(number)) }
}

// Routes are numbered in an audit's order.
pub fn route(number: Int) -> (State, State) {
  (State.all[number / State.all.size], State.all[number % State.all.size])
}

pub fn for_route(number: Int, priority: Int, rate: Rate) -> Rule {
  (origin, destination) = route(number)
  id = "{origin.name}-{destination.name}".upper_ascii()
  Rule { id, priority, rate, origin: :given(origin), destination: :given(destination) }
}

// Months are counted from January 2022.
pub fn start_of(month: Int) -> Date {
  five_years.first_day.plus_months(month) else panic("that's within a few years")
}

pub fn end_of(month: Int) -> Date {
  start_of(month + 1).plus_days(-1) else panic("that's within a few years")
}

pub fn codes(count: Size) -> Condition<List<Product>> { :given(List.filled_by(count, code)) }

pub fn listing(code_count: Size, customer_count: Size) -> Scope {
  customers = List.filled_by(customer_count, number => CustomerType(number))
  Scope { ..five_years, products: codes(code_count), customers: :given(customers) }
}
