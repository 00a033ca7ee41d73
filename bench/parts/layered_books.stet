// Builds ordinary books, which have a layer of dated rules for each of product, customer type and
// route.

import random { Rng }
import taxrules { Condition, CustomerType, Line, Prefix, Product, Rate, Rule, Scope, State }
import time { Date }
import ./manufacturer { day, day_count, five_years }

pub const route_count = State.all.size * State.all.size
pub const general = Rule { id: "general", priority: 10, rate: 18 }

fn digits(number: Int) -> Text { "{84_000_000 + 100 * number}" }

pub fn code(number: Int) -> Product { Product.read(digits(number)) else panic("that's a code") }

pub fn for_prefix(text: Str, priority: Int, rate: Rate) -> Rule {
  product = Prefix.read(text) else panic("that's a level")
  Rule { id: text, priority, rate, product: :given(product) }
}

pub fn for_product(number: Int, priority: Int, rate: Rate) -> Rule {
  Rule { ..for_prefix(digits(number), priority, rate), id: "p{number}" }
}

pub fn for_customer(number: Int, priority: Int, rate: Rate) -> Rule {
  Rule { id: "c{number}", priority, rate, customer: :given(CustomerType(number)) }
}

// Routes are numbered in an audit's order.
fn route(number: Int) -> (State, State) {
  (State.all[number / State.all.size], State.all[number % State.all.size])
}

pub fn for_route(number: Int, priority: Int, rate: Rate) -> Rule {
  (origin, destination) = route(number)
  id = "{origin.name}-{destination.name}".upper_ascii()
  Rule { id, priority, rate, origin: :given(origin), destination: :given(destination) }
}

// Months are counted from January 2022.
pub fn start_of(month: Int) -> Date {
  five_years.first_day.plus_months(month) else panic("that's within a few years")
}

fn end_of(month: Int) -> Date {
  start_of(month + 1).plus_days(-1) else panic("that's within a few years")
}

pub fn starting(rule: Rule, month: Int) -> Rule {
  Rule { ..rule, first_day: :given(start_of(month)) }
}

pub fn ending(rule: Rule, month: Int) -> Rule { Rule { ..rule, last_day: :given(end_of(month)) } }

// The first line for a route in a month.
pub fn first_line(route_number: Int, month: Int) -> Line {
  (origin, destination) = route(route_number)
  Line { origin, destination, customer: 0, product: code(0), date: start_of(month) }
}

pub fn codes(count: Size) -> Condition<List<Product>> { :given(List.filled_by(count, code)) }

pub fn listing(code_count: Size, customer_count: Size) -> Scope {
  customers = List.filled_by(customer_count, number => CustomerType(number))
  Scope { ..five_years, products: codes(code_count), customers: :given(customers) }
}

// Three layers of dated exemptions, which share a priority and a rate, so none conflict.
pub fn exemptions(code_count: Size, customer_count: Size) -> List<Rule> {
  List.filled_by(code_count, i => starting(for_product(i, 20, 0), i % 24))
    + List.filled_by(customer_count, k => ending(for_customer(k, 20, 0), 23 + k % 12))
    + List.filled_by(route_count, n => ending(for_route(n, 20, 0), 35 + n % 24))
}

type Dating = undated | starting | ending | starting_and_ending | versions | versions_with_lapses

// Draws the first and last day of each version of one key. `spread` is how many days it has to
// start or end in.
fn draw_periods(edit rng: Rng, dating: Dating, spread: Int, most: Int) -> List<(Int, Int)> {
  (first, last) = (rng.below(spread), day_count - 1 - rng.below(spread))
  match dating {
    :undated => [(0, day_count - 1)]
    :starting => [(first, day_count - 1)]
    :ending => [(0, last)]
    :starting_and_ending => [(min(first, last), max(first, last))]
    :versions | :versions_with_lapses => {
      var edges = [0, day_count] + List.filled_by(most - 1, _ => rng.below(day_count))
      edges.sort()
      edges.dedup()
      List.filled_by(edges.size - 1, at => {
        lapse = Int(dating is :versions_with_lapses and rng.chance(0.1))
        (edges[at], max(edges[at], edges[at + 1] - 1 - lapse))
      })
    }
  }
}

// Adds dated rules for these keys, with up to `most` versions of each.
fn add_layer(edit rules: List<Rule>, edit rng: Rng, keys: [Rule], most: Int) {
  dating = Dating.all[rng.below(Dating.all.size)]
  spread = [30, 700, day_count][rng.below(3)]

  // The layer may tie with another, and its rules may have priorities of their own.
  lowest = rng.below(4) * 1_000
  priority_count = [1, 1, 3, 4_000][rng.below(4)]
  for key in keys {
    for (first, last) in draw_periods(edit rng, dating, spread, most) {
      rules.push(Rule {
        ..key,
        id: "r{rules.size}",
        priority: lowest + rng.below(priority_count),
        first_day: :given(day(first)),
        last_day: :given(day(last)),
      })
    }
  }
}

// Draws a book of up to 10,000 rules, and a scope with any choice of lists. Products and routes
// share a rate, or their conflicts alone could fill 200 MB.
pub fn draw(edit rng: Rng) -> (List<Rule>, Scope) {
  code_count = [1_000, 3_000, 7_000][rng.below(3)]
  customer_count = [6, 100, 100][rng.below(3)]
  products = List.filled_by(code_count, i => for_product(i, 0, 4))
  customers = List.filled_by(customer_count, k => for_customer(k, 0, 7))
  routes = List.filled_by(route_count, n => for_route(n, 0, 4))

  var rules: List<Rule> = if rng.chance(0.5) { [Rule { ..general, priority: -1 }] } else { [] }
  add_layer(edit rules, edit rng, products, 7_000 / code_count)
  add_layer(edit rules, edit rng, customers, 2)
  add_layer(edit rules, edit rng, routes, 3)

  var scope = listing(code_count, customer_count)
  if rng.chance(0.2) { scope.products = :open }
  if rng.chance(0.2) { scope.customers = :open }
  if rng.chance(0.2) { scope.origins = :given([:sp, :mg, :am]) }
  if rng.chance(0.2) { scope.destinations = :given([:ba, :rj, :ex]) }
  (rules, scope)
}
