// Compares the package with a plain reading of the spec, which looks at every rule, and compares
// product codes as text.

import random { Rng }
import taxrules {
  Condition, Decision, Explanation, Line, Prefix, Product, Rate, Rule, RuleBook, State,
}
import time { Date }
import ./helpers { date }

fn applies(rule: Rule, line: Line) -> Bool {
  if rule.origin is :given(origin) and origin != line.origin { return false }
  if rule.destination is :given(destination) and destination != line.destination { return false }
  if rule.customer is :given(customer) and customer != line.customer { return false }
  if rule.first_day is :given(first) and line.date < first { return false }
  if rule.last_day is :given(last) and line.date > last { return false }
  :given(prefix) = rule.product else return true
  "{line.product}".starts_with("{prefix}")
}

fn highest(matching: [Rule]) -> List<Rule> {
  matching.filter(rule => matching.all(other => other.priority <= rule.priority))
}

fn check_decision(decision: Decision, matching: [Rule]) {
  top = highest(matching)
  match decision {
    :no_rule => expect matching.is_empty()
    :winner(winner) => expect winner == top[0] and top.all(rule => rule.rate == winner.rate)
    :conflict(low, high) => {
      expect top.has(low) and top.has(high) and low.rate != high.rate
      expect top.all(rule => low.rate <= rule.rate <= high.rate)
    }
  }
}

fn check_explanation(explanation: Explanation, matching: [Rule]) {
  check_decision(explanation.decision(), matching)
  in_order = matching.sorted_by(rule => (-i128(rule.priority), rule.rate)).map(rule => rule.id)
  top_count = highest(matching).size
  expect explanation.leaders().map(rule => rule.id) == in_order[..top_count]
  expect explanation.overridden().map(rule => rule.id) == in_order[top_count..]
}

// The values that rules and lines are drawn from. With few of each, they often overlap.
data World {
  states: List<State>,
  customers: List<u16>,
  digits: List<Int>,
  dates: List<Date>,
  priorities: List<Int>,
  rates: List<Rate>,
}

fn pick<T: Copy>(edit rng: Rng, values: [T]) -> T {
  rng.choice(values) else panic("a world has some of everything")
}

fn pick_or_open<T: Copy>(edit rng: Rng, values: [T]) -> Condition<T> {
  if rng.chance(0.4) { :open } else { :given(pick(edit rng, values)) }
}

fn some_of<T: Copy>(edit rng: Rng, values: [T]) -> List<T> {
  count = rng.between(1, min(values.size, 4))
  rng.sample(values, count)
}

fn draw_world(edit rng: Rng) -> World {
  days = [
    "0000-01-01", "1969-12-31", "2026-12-31", "2027-01-01", "2027-01-31", "2027-02-01",
    "9999-12-31",
  ]
  extremes = [Int.min_value(), -1, 0, 1, 1 << 32, Int.max_value()]
  World {
    states: some_of(edit rng, State.all),
    customers: some_of<u16>(edit rng, [0, 1, 64, 256, 32768, 65535]),
    digits: some_of(edit rng, [0, 1, 2, 4, 7, 8, 9]),
    dates: some_of(edit rng, days.map(day => date(day))),
    priorities: if rng.chance(0.5) {
      some_of(edit rng, extremes)
    } else {
      List.filled_by(50, n => n)
    },
    rates: some_of<Rate>(edit rng, [0, 7, 7.0001, 18, 300]),
  }
}

fn draw_digits(edit rng: Rng, world: World, count: Int) -> Text {
  var text = ""
  for _ in 0..count { text.add_int(pick(edit rng, world.digits)) }

  text
}

fn draw_prefix(edit rng: Rng, world: World) -> Condition<Prefix> {
  size = pick(edit rng, [0, 2, 4, 5, 6, 7, 8])
  if size == 0 { return :open }
  var text = draw_digits(edit rng, world, size)
  if size > 6 { text.insert(6, ".") }
  if size > 4 { text.insert(4, ".") }

  // No level of five or seven digits ends in 0, so the level above takes its place.
  :given(Prefix.read(text.trim_suffix(".0")) else panic("that's a level"))
}

fn draw_rule(edit rng: Rng, world: World, number: Int) -> Rule {
  var first_day = pick_or_open(edit rng, world.dates)
  var last_day = pick_or_open(edit rng, world.dates)
  if first_day is :given(first) and last_day is :given(last) and last < first {
    swap(edit first_day, edit last_day)
  }

  Rule {
    id: "r{number}",
    priority: pick(edit rng, world.priorities),
    rate: pick(edit rng, world.rates),
    origin: pick_or_open(edit rng, world.states),
    destination: pick_or_open(edit rng, world.states),
    customer: pick_or_open(edit rng, world.customers),
    product: draw_prefix(edit rng, world),
    first_day,
    last_day,
  }
}

// Half of the lines start with some rule's prefix, or the long prefixes would seldom match.
fn draw_line(edit rng: Rng, world: World, rules: [Rule]) -> Line {
  var code = ""
  if rng.chance(0.5) and rng.choice(rules)?.product is :given(prefix) {
    code = "{prefix}".replace(".", "")
  }

  code.add(draw_digits(edit rng, world, 8 - code.size))
  Line {
    origin: pick(edit rng, world.states),
    destination: pick(edit rng, world.states),
    customer: pick(edit rng, world.customers),
    product: Product.read(code) else panic("that's eight digits"),
    date: pick(edit rng, world.dates),
  }
}

fn check_random_book(seed: u64, rule_count: Size) {
  var rng = random.new(seed)
  world = draw_world(edit rng)
  rules = List.filled_by(rule_count, number => draw_rule(edit rng, world, number))
  check_book(edit rng, world, rules)
}

fn check_book(edit rng: Rng, world: World, listed: [Rule]) {
  book = RuleBook(listed)
  var rules = List<Rule>(), repeated_ids = List<Text>()
  for rule in listed {
    if rules.any(kept => kept.id == rule.id) {
      repeated_ids.push_unique(rule.id)
    } else {
      rules.push(rule)
    }
  }

  expect book.repeated_ids == repeated_ids.sorted_by(id => id.bytes)
  for _ in 0..40 {
    line = draw_line(edit rng, world, rules)
    matching = rules.filter(rule => applies(rule, line))
    check_decision(book.decide(line), matching)
    check_explanation(book.explain(line), matching)
    expect book.explain(line).decision() == book.decide(line)
  }
}

test "a book agrees with a scan of its rules" (seed: u64, rule_count: u8) {
  check_random_book(seed, rule_count)
}

test "so does a book with enough rules to use every table" {
  check_random_book(u64(each(0..12)), 1500)
}

test "so does a book that lists some rules again" (seed: u64, rule_count: u8) {
  var rng = random.new(seed)
  world = draw_world(edit rng)
  rules = List.filled_by(rule_count / 4 + 1, number => draw_rule(edit rng, world, number))
  listed = List.filled_by(rng.below(3 * rules.size), _ => pick(edit rng, rules))
  check_book(edit rng, world, listed)
}

// Has more states, customer types, dates and priorities than the filter can tell apart. The dates
// follow each other across the end of a year, or of a February.
fn draw_wide_world(edit rng: Rng) -> World {
  start = date(pick<Str>(edit rng, ["2026-12-20", "2027-02-20", "2028-02-20"]))
  World {
    ..draw_world(edit rng),
    states: rng.sample(State.all, 6),
    customers: List.filled_by(9, n => u16(n)),
    dates: List.filled_by(24, n => start.plus_days(n) else panic("that's a date")),
    priorities: List.filled_by(1000, n => n),
  }
}

fn day_or_open(world: World, at: Int) -> Condition<Date> {
  if at < world.dates.size { :given(world.dates[at]) } else { :open }
}

// Draws keys with several dated versions each, which may touch, overlap or leave gaps.
fn check_versioned_book(seed: u64, key_count: Size) {
  var rng = random.new(seed), rules = List<Rule>()
  world = draw_wide_world(edit rng)
  for _ in 0..key_count {
    key = draw_rule(edit rng, world, 0)
    var first = rng.below(12)
    for _ in 0..rng.between(1, 8) {
      last = first + rng.below(4)
      rules.push(Rule {
        ..key,
        id: "r{rules.size}",
        priority: key.priority + rng.below(2),
        rate: pick(edit rng, world.rates),
        first_day: day_or_open(world, first),
        last_day: day_or_open(world, last),
      })

      first = last + pick(edit rng, [0, 1, 1, 1, 2])
    }
  }

  check_book(edit rng, world, rules)
}

test "so does a book whose rules have dated versions" (seed: u64, key_count: u8) {
  check_versioned_book(seed, key_count / 4)
}

test "so does one with more priorities than the filter has levels" {
  check_versioned_book(u64(each(0..8)), 400)
}

fn rates_in(decision: Decision) -> List<Rate> {
  match decision {
    :winner(rule) => [rule.rate]
    :conflict(low, high) => [low.rate, high.rate]
    :no_rule => []
  }
}

test "reordering the rules changes no rate and hides no conflict" (seed: u64, rule_count: u8) {
  var rng = random.new(seed)
  world = draw_world(edit rng)
  var rules = List.filled_by(rule_count, number => draw_rule(edit rng, world, number))
  book = RuleBook(rules)
  rng.shuffle(edit rules)
  shuffled = RuleBook(rules)
  for _ in 0..40 {
    line = draw_line(edit rng, world, rules)
    expect rates_in(book.decide(line)) == rates_in(shuffled.decide(line))
  }
}
