// Makes up a manufacturer's products, its rule book, and five years of its invoices.

import random { Rng }
import taxrules { Condition, CustomerType, Line, Prefix, Product, Rate, Rule, Scope, State }
import time { Date }

const product_count = 3_000
pub const day_count = 1_826
const start = Date { year: 2022, month: 1, day: 1 }
const chapters = [84, 85, 87, 73, 39, 40]
const plants: [State; 3] = [:sp, :mg, :am]
const main_markets: [State; 6] = [:sp, :rj, :mg, :pr, :rs, :ex]
const customer_types = 6

// The chances that an exception gives each field.
const origin_chance = 0.4
const destination_chance = 0.55
const customer_chance = 0.4

// The chance that an exception's priority has nothing to do with how specific it is.
const stray_chance = 0.05

// Equally specific exceptions get one of this many priorities, so some of them tie.
const priority_steps = 4

pub fn day(number: Int) -> Date {
  start.plus_days(number) else panic("that's within a few years")
}

pub const five_years = Scope { first_day: start, last_day: day(day_count - 1) }

// Draws a number below `count`, and more often a low one.
fn skewed(edit rng: Rng, count: Int) -> Int { rng.below(rng.below(count) + 1) }

// Returns NCM codes, with the best sellers first.
pub fn draw_catalog(edit rng: Rng) -> List<Text> {
  var codes = Set<Int>()
  while codes.size < product_count {
    heading = chapters[skewed(edit rng, chapters.size)] * 100 + rng.between(1, 30)
    codes.add(heading * 10_000 + rng.between(1, 9) * 1_000 + rng.below(100))
  }

  codes.keys().map(code => code.zero_pad(8))
}

fn draw_plant(edit rng: Rng) -> State { plants[skewed(edit rng, plants.size)] }

fn draw_destination(edit rng: Rng) -> State {
  if rng.chance(0.6) { return main_markets[skewed(edit rng, main_markets.size)] }
  State.all[rng.below(State.all.size)]
}

fn draw_customer(edit rng: Rng) -> CustomerType { u16(skewed(edit rng, customer_types)) }

// Adds one to five versions of a key, which follow each other from day `first` to day `last`.
fn add_versions(edit rules: List<Rule>, edit rng: Rng, key: Rule, first: Int, last: Int) {
  changes = rng.below(5)
  var edges = [first, last + 1] + List.filled_by(changes, _ => rng.between(first, last))
  edges.sort()
  edges.dedup()
  for at in 1..edges.size {
    rules.push(Rule {
      ..key,
      id: "r{rules.size}",
      rate: Rate.units(rng.below(26) * 10_000),
      first_day: :given(day(edges[at - 1])),
      last_day: if edges[at] == day_count { :open } else { :given(day(edges[at] - 1)) },
    })
  }
}

fn draw_exception(edit rng: Rng, catalog: [Text]) -> Rule {
  size = [2, 4, 6, 8][rng.weighted([0.04, 0.22, 0.34, 0.4]) else panic("there are weights")]
  product = Prefix.read(catalog[rng.below(catalog.size)][..size]) else panic("that's a level")
  var rule = Rule { id: "", priority: 0, rate: 0, product: :given(product) }
  if rng.chance(origin_chance) { rule.origin = :given(draw_plant(edit rng)) }
  if rng.chance(destination_chance) { rule.destination = :given(draw_destination(edit rng)) }
  if rng.chance(customer_chance) { rule.customer = :given(draw_customer(edit rng)) }

  given = Int(rule.origin is not :open)
    + Int(rule.destination is not :open)
    + Int(rule.customer is not :open)
  level = if rng.chance(stray_chance) { rng.between(20, 83) } else { size * 10 + given }
  rule.priority = level * 10 + rng.below(priority_steps)
  rule
}

pub fn draw_rules(edit rng: Rng, catalog: [Text], rule_count: Size) -> List<Rule> {
  // The book starts some weeks after the invoices do, so the first lines have no rule.
  opened = 25
  var rules = List<Rule>()
  for origin in plants {
    for destination in State.all {
      route = Rule {
        id: "",
        priority: 10,
        rate: 0,
        origin: :given(origin),
        destination: :given(destination),
      }

      add_versions(edit rules, edit rng, route, opened, day_count - 1)
    }
  }

  var seen = Set<(Condition<State>, Condition<State>, Condition<CustomerType>, Text?)>()
  while rules.size < rule_count {
    key = draw_exception(edit rng, catalog)
    fields =
      (key.origin, key.destination, key.customer, key.product.value().map(prefix => "{prefix}"))
    if seen.has(fields) { continue }
    seen.add(fields)

    // Some exceptions came later, and some were repealed.
    first = if rng.chance(0.3) { rng.between(opened, day_count / 2) } else { opened }
    last = if rng.chance(0.2) { rng.between(first, day_count - 1) } else { day_count - 1 }
    add_versions(edit rules, edit rng, key, first, last)
  }

  rules
}

// Draws three layers of rules to go beneath a book: one for each product, one for each route, and a
// general rule. A rule in a lower layer may then be dead because of thousands of others together.
pub fn draw_fallbacks(edit rng: Rng, catalog: [Text]) -> List<Rule> {
  general = Rule { id: "general", priority: 0, rate: 18 }
  var rules: List<Rule> = [general]
  for origin in State.all {
    for destination in State.all {
      route = Rule {
        ..general,
        priority: 1,
        origin: :given(origin),
        destination: :given(destination),
      }

      add_versions(edit rules, edit rng, route, 0, day_count - 1)
    }
  }

  for code in catalog {
    product = Prefix.read(code) else panic("that's a level")
    key = Rule { ..general, priority: 2, product: :given(product) }
    add_versions(edit rules, edit rng, key, 0, day_count - 1)
  }

  rules.map(rule => Rule { ..rule, id: "fallback-{rule.id}" })
}

// The lines are in order of date.
pub fn draw_lines(edit rng: Rng, catalog: [Text], line_count: Size) -> List<Line> {
  products = catalog.map(code => Product.read(code) else panic("that's eight digits"))
  var lines = List<Line>()
  lines.reserve_exact(line_count)
  while lines.size < line_count {
    origin = draw_plant(edit rng)
    destination = draw_destination(edit rng)
    customer = draw_customer(edit rng)
    date = day(lines.size * day_count / line_count)
    for _ in 0..min(rng.between(1, 20), line_count - lines.size) {
      product = products[skewed(edit rng, products.size)]
      lines.push(Line { origin, destination, customer, product, date })
    }
  }

  lines
}
