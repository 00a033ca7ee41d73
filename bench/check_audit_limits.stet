// Audits ordinary books over five years. It fails on a wrong finding, and on an audit that takes
// over ten seconds or 200 MB.

import random
import taxrules { Audit, Line, Product, Rule, RuleBook, Scope }
import unix
import ./parts/audit_examples { check_examples }
import ./parts/layered_books {
  code, codes, ending, exemptions, first_line, for_customer, for_prefix, for_product, for_route,
  general, listing, route_count, start_of, starting,
}
import ./parts/manufacturer { day, five_years }

const time_limit = 10s
const memory_limit = 200_000_000
const drawn_count = 100

data OverLimit { name: Text }
data WrongFindings { name: Text }

// An audit's findings, by their ids.
data Findings {
  conflicts: List<(Text, Text, Line)> = [],
  dead_rules: List<(Text, Line)> = [],
  gaps: List<Line> = [],
}

// Returns the processor time so far, which other work on the machine doesn't add to, and the most
// bytes that the program has held.
fn usage() -> (Duration, Int) {
  :ok(user, kernel, peak) = Process.resource_usage() else panic("the usage should be known")
  (Duration.from_ms((user + kernel) / 1_000), peak)
}

fn audit_within_limits(name: Str, book: RuleBook, scope: Scope) -> Audit {
  from book

  (began, _) = usage()
  audit = book.audit(scope)
  (ended, peak) = usage()
  count = audit.conflicts.size + audit.dead_rules.size + audit.gaps.size
  Console.print("{name}: {(ended - began).ms()} ms, {count} findings, {peak / 1_000_000} MB so far")
  if ended - began > time_limit or peak > memory_limit { fail OverLimit { name } }
  audit
}

fn check(name: Str, rules: [Rule], scope: Scope, expected: Findings = Findings {}) {
  book = RuleBook(rules)
  audit = audit_within_limits("{rules.size} rules, {name}", book, scope)
  found = Findings {
    conflicts: audit.conflicts.map(pair => (pair.low.id, pair.high.id, pair.example)),
    dead_rules: audit.dead_rules.map(dead => (dead.rule.id, dead.example)),
    gaps: audit.gaps.map(gap => gap.example),
  }

  if found != expected { fail WrongFindings { name } }
}

fn check_products_under_customers() {
  var rules = List.filled_by(3_000, i => starting(for_product(i, 20, 4), i % 24))
    + List.filled_by(100, k => ending(for_customer(k, 30, 7), 35 + k % 24))
  check("products under customer types", rules, listing(3_000, 100))

  var dead_rules = List<(Text, Line)>()
  for year in 0..5 {
    for n in 0..route_count {
      rule = ending(starting(for_route(n, 10, 12), 12 * year), 12 * year + 11)
      id = "{rule.id}-{2022 + year}"
      rules.push(Rule { ..rule, id })
      if year >= 2 { dead_rules.push((id, first_line(n, 12 * year))) }
    }
  }

  just_codes = Scope { ..five_years, products: codes(3_000) }
  check("and yearly routes, with just codes listed", rules, just_codes, Findings { dead_rules })
  check("and yearly routes, with no lists", rules, five_years)
}

fn check_tied_customers_and_routes() {
  rules = List.filled_by(3_000, i => ending(for_product(i, 20, 4), 35 + i % 24))
    + List.filled_by(route_count, n => for_route(n, 10, 12))
    + List.filled_by(100, k => Rule { ..for_customer(k, 10, 7), id: "t{k}" })

  var conflicts = List<(Text, Text, Line)>()
  for n in 0..route_count {
    for k in 0..100 {
      conflicts.push(
        ("t{k}", for_route(n, 10, 12).id, Line { ..first_line(n, 36), customer: u16(k) })
      )
    }
  }

  check("customer types that tie with routes", rules, listing(3_000, 100), Findings { conflicts })
}

fn check_exemptions() {
  for (code_count, customer_count) in [(9_000, 6), (3_000, 100)] {
    check(
      "exemptions that cover every line",
      exemptions(code_count, customer_count) + [general],
      listing(code_count, customer_count),
      Findings { dead_rules: [("general", first_line(0, 0))] },
    )
  }

  var rules = exemptions(3_000, 100)
  rules[2_999].first_day = :given(start_of(36).with_day(2))
  check("exemptions that leave one day", rules + [general], listing(3_000, 100))

  gaps = List.filled_by(33, n => Line { ..first_line(24 * n, 36), product: code(2_999) })
  check("and no general rule", rules, listing(3_000, 100), Findings { gaps })
}

// Each subheading's rule gives way, on a day of its own, to a rule for each of its two codes. One
// subheading is left to rules by route instead, which have two widths and so don't join.
fn check_split_subheadings() {
  var rules: List<Rule> = [general], products = List<Product>()
  for i in 0..3_000 {
    subheading = "{840_000 + i}"
    last = 10 + i * 7 % 1_800
    if i != 1_500 {
      rules.push(Rule { ..for_prefix(subheading, 20, 4), last_day: :given(day(last)) })
    }

    for (ending_digits, first) in [("00", last + 1), ("01", last - 9)] {
      digits = "{subheading}{ending_digits}"
      products.push(Product.read(digits) else panic("that's a code"))
      if i != 1_500 {
        rules.push(Rule { ..for_prefix(digits, 20, 4), first_day: :given(day(first)) })
      }
    }
  }

  for n in 0..route_count {
    wide = for_prefix(if (n + n / 28) % 2 == 0 { "8415" } else { "841500" }, 20, 4)
    rules.push(Rule { ..for_route(n, 20, 4), product: wide.product })
  }

  scope = Scope { ..five_years, products: :given(products) }
  dead_rules: List<(Text, Line)> = [("general", first_line(0, 0))]
  check("subheadings that are split on many days", rules, scope, Findings { dead_rules })
}

fn check_drawn_books() {
  for seed in 0..drawn_count {
    var rng = random.new(u64(seed))
    (rules, scope) = layered_books.draw(edit rng)
    book = RuleBook(rules)
    check_examples(book, audit_within_limits("{rules.size} rules, from seed {seed}", book, scope))
  }
}

// This is near the most findings that fit in 200 MB.
fn check_tied_products_and_routes() {
  name = "products that tie with routes"
  book = RuleBook(
    List.filled_by(3_000, i => starting(for_product(i, 20, 4), i % 24))
      + List.filled_by(route_count, n => ending(for_route(n, 20, 12), 35 + n % 24))
      + List.filled_by(100, k => ending(for_customer(k, 30, 7), 23 + k % 12))
  )
  audit = audit_within_limits("3884 rules, {name}", book, listing(3_000, 100))
  if audit.conflicts.size != 3_000 * route_count { fail WrongFindings { name } }
  check_examples(book, audit)
}

fn main() {
  check_products_under_customers()
  check_tied_customers_and_routes()
  check_exemptions()
  check_split_subheadings()
  check_drawn_books()
  check_tied_products_and_routes()
}
