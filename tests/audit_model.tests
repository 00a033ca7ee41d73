// Compares the audit with a plain one, which has every line in the scope explained, in order.

import random { Rng }
import taxrules {
  Audit, Condition, CustomerType, Line, Prefix, Product, Rate, Rule, RuleBook, Scope, State,
}
import time { Date }

// Rules only name these values.
const named_states: [State; 4] = [:ac, :sp, :to, :ex]
const named_customers: [CustomerType; 4] = [0, 1, 3, 65_535]

const named_prefixes: [Str; 8] = [
  "00", "84", "8400", "8471", "8471.3", "8471.30", "8471.30.00", "9999.99.9",
]

// For an open list, it's enough to try the first value, and each one where a rule may start or
// stop.
const telling_customers: [CustomerType; 6] = [0, 1, 2, 3, 4, 65_535]

const telling_codes: [Int; 12] = [
  0, 1_000_000, 84_000_000, 84_010_000, 84_710_000, 84_713_000, 84_713_001, 84_713_100, 84_714_000,
  84_720_000, 85_000_000, 99_999_990,
]

const other_codes: [Int; 4] = [999_999, 84_713_012, 84_999_999, 99_999_999]

const day_count = 6

// The days run across a leap day.
fn day(number: Int) -> Date {
  Date { year: 2028, month: 2, day: 27 }.plus_days(number) else panic("that's a date")
}

fn code(number: Int) -> Product { Product.read(number.zero_pad(8)) else panic("that's a code") }

fn one_or_open<T: Copy>(edit rng: Rng, values: [T]) -> Condition<T> {
  if rng.chance(0.6) { :open } else { :given(values[rng.below(values.size)]) }
}

fn list_or_open<T: Copy>(edit rng: Rng, values: [T], open_chance: F64) -> Condition<List<T>> {
  if rng.chance(open_chance) { return :open }
  size = rng.between(1, 4)
  :given(List.filled_by(size, _ => values[rng.below(values.size)]))
}

fn draw_rule(edit rng: Rng, number: Int) -> Rule {
  first = rng.below(day_count)
  last = rng.between(first, day_count - 1)
  prefixes = named_prefixes.map(text => Prefix.read(text) else panic("that's a level"))
  Rule {
    id: "r{number}",
    priority: [Int.min_value(), 0, 1, 2, Int.max_value()][rng.below(5)],
    rate: Rate.units(rng.below(3)),
    origin: one_or_open(edit rng, named_states),
    destination: one_or_open(edit rng, named_states),
    customer: one_or_open(edit rng, named_customers),
    product: one_or_open(edit rng, prefixes),
    first_day: one_or_open(edit rng, [day(first)]),
    last_day: one_or_open(edit rng, [day(last)]),
  }
}

fn draw(seed: u64) -> (List<Rule>, Scope) {
  var rng = random.new(seed)
  first = rng.below(3)
  scope = Scope {
    first_day: day(first),
    last_day: day(rng.between(first, day_count)),
    origins: list_or_open(edit rng, named_states, 0.15),
    destinations: list_or_open(edit rng, named_states, 0.15),
    customers: list_or_open(edit rng, telling_customers, 0.3),
    products: list_or_open(edit rng, telling_codes.map(code) + other_codes.map(code), 0.3),
  }

  rule_count = rng.below(30)
  (List.filled_by(rule_count, number => draw_rule(edit rng, number)), scope)
}

fn states_in(list: Condition<List<State>>) -> List<State> {
  states = list.value() else State.all.map(state => state)
  states.sorted_by(state => (state == :ex, Text(state.name)))
}

fn lines_in(scope: Scope) -> List<Line> {
  customers = (scope.customers.value() else telling_customers.map(each => each)).sorted()
  products = (scope.products.value() else telling_codes.map(code)).sorted_by(each => "{each}")
  var lines = List<Line>()
  for date in scope.first_day.through(scope.last_day) {
    for origin in states_in(scope.origins) {
      for destination in states_in(scope.destinations) {
        for customer in customers {
          for product in products {
            lines.push(Line { origin, destination, customer, product, date })
          }
        }
      }
    }
  }

  lines
}

data Findings {
  conflicts: List<(Text, Text, Line)> = [],
  dead_rules: List<(Text, Line)> = [],
  gaps: List<(State, State, Line)> = [],
}

fn findings_of(audit: Audit) -> Findings {
  Findings {
    conflicts: audit.conflicts.map(pair => (pair.low.id, pair.high.id, pair.example)),
    dead_rules: audit.dead_rules.map(dead => (dead.rule.id, dead.example)),
    gaps: audit.gaps.map(gap => (gap.origin, gap.destination, gap.example)),
  }
}

fn plain_audit(book: RuleBook, scope: Scope) -> Findings {
  var found = Findings {}, pairs = Set<(Text, Text)>(), routes = Set<(State, State)>()
  var led = Set<Text>(), lost = Set<Text>()
  for line in lines_in(scope) {
    explanation = book.explain(line)
    leaders = explanation.leaders().sorted_by(rule => rule.id[..])
    if leaders.is_empty() and routes.add((line.origin, line.destination)) {
      found.gaps.push((line.origin, line.destination, line))
    }

    for low in leaders {
      led.add(low.id)
      for high in leaders {
        if low.rate < high.rate and pairs.add((low.id, high.id)) {
          found.conflicts.push((low.id, high.id, line))
        }
      }
    }

    for rule in explanation.overridden().sorted_by(each => each.id[..]) {
      if lost.add(rule.id) { found.dead_rules.push((rule.id, line)) }
    }
  }

  found.dead_rules.retain(((id, _)) => not led.has(id))
  found
}

test "an audit finds what explaining every line finds" (seed: u64) {
  (rules, scope) = draw(seed)
  book = RuleBook(rules)
  expect findings_of(book.audit(scope)) == plain_audit(book, scope)
}

test "removing all the dead rules changes no decision in the scope" (seed: u64) {
  (rules, scope) = draw(seed)
  book = RuleBook(rules)
  audit = book.audit(scope)
  pruned = RuleBook(rules.filter(rule => audit.dead_rules.all(dead => dead.rule.id != rule.id)))
  for line in lines_in(scope) { expect pruned.decide(line) == book.decide(line) }
}

test "reordering the rules doesn't change an audit" (seed: u64) {
  (rules, scope) = draw(seed)
  var rng = random.new(seed), shuffled = copy rules
  rng.shuffle(edit shuffled)
  (book, other_book) = (RuleBook(rules), RuleBook(shuffled))
  expect book.audit(scope) == other_book.audit(scope)
}

test "listing some rules again doesn't change an audit" (seed: u64) {
  (rules, scope) = draw(seed)
  var rng = random.new(seed), listed = List<Rule>()
  for at, rule in rules {
    listed.push(rule)
    while rng.chance(0.4) { listed.push(rules[rng.below(at + 1)]) }
  }

  (book, other_book) = (RuleBook(rules), RuleBook(listed))
  expect book.audit(scope) == other_book.audit(scope)
}
