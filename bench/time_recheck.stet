// Times a manufacturer's recheck of five years of invoices: every line is decided, and then every
// line is explained. A sample of the answers is checked against a plain scan.

import random
import taxrules { Line, RuleBook }
import ./parts/manufacturer
import ./parts/scan { Scanner, digest }

const rule_count = 10_000
const line_count = 5_000_000
const sample_size = 2_000
const rounds = 8

// The rates are added up and printed, so that the work can't be optimized away.
data Decided { rates: Int = 0, conflicts: Int = 0, without_rule: Int = 0 }
data Explained { rates: Int = 0, overridden: Int = 0 }

fn decide_all(book: RuleBook, lines: [Line]) -> Decided {
  var totals = Decided {}
  for line in lines {
    match book.decide(line) {
      :winner(rule) => totals.rates += rule.rate.units
      :conflict(_, _) => totals.conflicts += 1
      :no_rule => totals.without_rule += 1
    }
  }

  totals
}

fn explain_all(book: RuleBook, lines: [Line]) -> Explained {
  var totals = Explained {}
  for line in lines {
    explanation = book.explain(line)
    totals.rates += digest(explanation.decision())
    for rule in explanation.overridden() {
      totals.rates += rule.rate.units
      totals.overridden += 1
    }
  }

  totals
}

fn report(name: Str, times: [Duration]) {
  median = times.sorted()[times.size / 2]
  Console.print("{name}: {(median.float_seconds() * 1e9 / line_count).to_fixed(1)} ns a line")
}

fn main() {
  var rng = random.new(1)
  catalog = manufacturer.draw_catalog(edit rng)
  rules = manufacturer.draw_rules(edit rng, catalog, rule_count)
  lines = manufacturer.draw_lines(edit rng, catalog, line_count)

  began = Clock.monotonic()
  book = RuleBook(rules)
  Console.print("{rules.size} rules, indexed in {(Clock.monotonic() - began).micros()} us")

  scanner = Scanner(rules)
  for at in 0..line_count by line_count / sample_size { scanner.check(book, lines[at]) }

  var deciding = List<Duration>(), explaining = List<Duration>()
  for _ in 0..rounds {
    before = Clock.monotonic()
    decided = decide_all(book, lines)
    between = Clock.monotonic()
    explained = explain_all(book, lines)
    deciding.push(between - before)
    explaining.push(Clock.monotonic() - between)
    Console.print("{decided} {explained}")
  }

  report("decide", deciding)
  report("explain", explaining)
}
