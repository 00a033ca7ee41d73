// Times audits of a manufacturer's book over five years. Each audit is checked against lookups:
// every example has to show its finding, and no invoice line may show something that the audit
// missed.

import random
import taxrules { Audit, Line, Product, Rule, RuleBook, Scope }
import ./parts/audit_examples { check_examples }
import ./parts/manufacturer { five_years }
import ./parts/scan { WrongAnswer }

const rule_count = 10_000
const line_count = 400_000

fn check_lines(book: RuleBook, audit: Audit, lines: [Line]) {
  pairs = Set.of(audit.conflicts.map(pair => (pair.low.id, pair.high.id)))
  dead_ids = Set.of(audit.dead_rules.map(dead => dead.rule.id))
  routes = Set.of(audit.gaps.map(gap => (gap.origin, gap.destination)))
  for line in lines {
    explanation = book.explain(line)
    was_foreseen = match explanation.decision() {
      :winner(_) => true
      :conflict(low, high) => pairs.has((low.id, high.id))
      :no_rule => routes.has((line.origin, line.destination))
    }

    if not was_foreseen or explanation.leaders().any(rule => dead_ids.has(rule.id)) {
      fail WrongAnswer { line }
    }
  }
}

fn time_audit(name: Str, book: RuleBook, scope: Scope, lines: [Line]) {
  began = Clock.monotonic()
  audit = book.audit(scope)
  elapsed = Clock.monotonic() - began
  (conflicts, dead, gaps) = (audit.conflicts.size, audit.dead_rules.size, audit.gaps.size)
  Console.print("  {name}: {elapsed.ms()} ms, {conflicts} conflicts, {dead} dead, {gaps} gaps")

  check_examples(book, audit)
  check_lines(book, audit, lines)
}

fn run(name: Str, rules: [Rule], products: [Product], lines: [Line]) {
  Console.print("{rules.size} rules, {name}")
  book = RuleBook(rules)
  time_audit("no lists", book, five_years, lines)
  time_audit(
    "{products.size} codes",
    book,
    Scope { ..five_years, products: :given(products) },
    lines,
  )
}

fn main() {
  var rng = random.new(1)
  catalog = manufacturer.draw_catalog(edit rng)
  products = catalog.map(code => Product.read(code) else panic("that's eight digits"))
  rules = manufacturer.draw_rules(edit rng, catalog, rule_count)
  lines = manufacturer.draw_lines(edit rng, catalog, line_count)
  fallbacks = manufacturer.draw_fallbacks(edit rng, catalog)

  run("as in the recheck", rules, products, lines)
  run("all of one priority", rules.map(rule => Rule { ..rule, priority: 10 }), products, lines)
  run("one layer for products over one for routes", fallbacks, products, lines)
}
