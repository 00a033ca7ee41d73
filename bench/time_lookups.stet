// Times lookups on made-up rule books, and checks a sample of the answers against a plain scan.

import random { Rng }
import taxrules { Line, Prefix, Product, Rate, Rule, RuleBook, State }
import time { Date }
import ./parts/scan { Scanner, digest }

const line_count = 2_000_000
const sample_size = 2_000

type Shape =
  // Prefixes end at the NCM's main levels, and a more specific rule has a higher priority.
  | layered
  // Every pattern is in use, and priorities are random, so few tables can be skipped.
  | scattered
  // Every rule has the same key, and is in force for one day, so hashing is no help.
  | one_key

const start = Date { year: 2017, month: 1, day: 1 }

fn day(number: Int) -> Date {
  start.plus_days(number) else panic("that's within a few years")
}

// About as many codes and headings as the NCM has.
fn draw_catalog(edit rng: Rng) -> List<Text> {
  List.filled_by(10_000, _ => {
    (rng.between(1, 97) * 1_000_000 + rng.between(1, 13) * 10_000 + rng.below(10_000)).zero_pad(8)
  })
}

fn draw_state(edit rng: Rng) -> State { State.all[rng.below(State.all.size)] }

fn prefix_of(code: Str, size: Int) -> Prefix {
  var text = Text(code[..size])
  if size > 6 { text.insert(6, ".") }
  if size > 4 { text.insert(4, ".") }

  // No level of five or seven digits ends in 0, so the level above takes its place.
  Prefix.read(text.trim_suffix(".0")) else panic("that's a level")
}

fn draw_rule(edit rng: Rng, shape: Shape, catalog: [Text], number: Int) -> Rule {
  var rule = Rule { id: "r{number}", priority: 0, rate: Rate.units(rng.below(26) * 10_000) }
  if shape is :one_key {
    return Rule { ..rule, first_day: :given(day(number)), last_day: :given(day(number)) }
  }

  size = if shape is :layered {
    [0, 2, 4, 4, 4, 6, 6, 8, 8, 8][rng.below(10)]
  } else {
    [0, 2, 4, 5, 6, 7, 8][rng.below(7)]
  }

  code = catalog[rng.below(catalog.size)]
  if size > 0 { rule.product = :given(prefix_of(code, size)) }

  // Few rules cover nearly every line.
  chance = if size < 2 { 0.9 } else { 0.5 }
  if rng.chance(chance) { rule.origin = :given(draw_state(edit rng)) }
  if rng.chance(chance) { rule.destination = :given(draw_state(edit rng)) }
  if rng.chance(0.4) { rule.customer = :given(u16(rng.below(8))) }
  if rng.chance(0.5) {
    first = rng.below(3650)
    rule.first_day = :given(day(first))
    rule.last_day = :given(day(first + rng.below(1500)))
  }

  given = Int(rule.origin is not :open)
    + Int(rule.destination is not :open)
    + Int(rule.customer is not :open)
  rule.priority = if shape is :layered {
    size * 100 + given * 10 + rng.below(10)
  } else {
    rng.below(1000)
  }

  rule
}

fn draw_line(edit rng: Rng, catalog: [Text]) -> Line {
  Line {
    origin: draw_state(edit rng),
    destination: draw_state(edit rng),
    customer: u16(rng.below(8)),
    product: Product.read(catalog[rng.below(catalog.size)]) else panic("that's eight digits"),
    date: day(rng.below(3650)),
  }
}

// Prints the checksum too, so that the work can't be optimized away.
fn time_each(name: Str, lines: [Line], look_up: fn(Line) -> Int) {
  began = Clock.monotonic()
  checksum = lines.sum(line => look_up(line))
  nanoseconds = (Clock.monotonic() - began).micros() * 1000 / lines.size
  Console.print("  {name.pad_end(8)}{"{nanoseconds}".pad_start(7)} ns a line (checksum {checksum})")
}

fn run(shape: Shape, rule_count: Size) {
  var rng = random.new(1)
  catalog = draw_catalog(edit rng)
  rules = List.filled_by(rule_count, number => draw_rule(edit rng, shape, catalog, number))
  scanner = Scanner(rules)
  lines = List.filled_by(line_count, _ => draw_line(edit rng, catalog))

  began = Clock.monotonic()
  book = RuleBook(rules)
  Console.print("{rule_count} {shape.name} rules, indexed in {(Clock.monotonic() - began).ms()} ms")

  for line in lines[..sample_size] { scanner.check(book, line) }

  time_each("decide", lines, line => digest(book.decide(line)))
  time_each("explain", lines, line => book.explain(line).overridden().size)
  time_each("scan", lines[..sample_size], line => scanner.scan(line).0)
}

fn main() {
  run(:layered, 5)
  run(:layered, 5_000)
  run(:scattered, 5_000)
  run(:layered, 50_000)
  run(:one_key, 3_650)
}
