// Times building a manufacturer's book from a list that has each rule three times, and checks that
// it answers as the book that has each once.

import random
import taxrules { Rule, RuleBook }
import ./parts/manufacturer { five_years }
import ./parts/scan { WrongAnswer }

const rule_count = 10_000
const line_count = 400_000

type Mismatch = repeated_ids | audit

fn timed_book(take rules: List<Rule>) -> RuleBook {
  (size, began) = (rules.size, Clock.monotonic())
  book = RuleBook(rules)
  elapsed = Clock.monotonic() - began
  Console.print("{size} listed, {book.repeated_ids.size} ids repeated, in {elapsed.micros()} us")
  book
}

fn main() {
  var rng = random.new(1)
  catalog = manufacturer.draw_catalog(edit rng)
  rules = manufacturer.draw_rules(edit rng, catalog, rule_count)[..rule_count]
  (once, thrice) = (timed_book(rules), timed_book(rules + rules + rules))

  if thrice.repeated_ids != rules.map(rule => rule.id).sorted() { fail Mismatch.repeated_ids }
  if thrice.audit(five_years) != once.audit(five_years) { fail Mismatch.audit }
  for line in manufacturer.draw_lines(edit rng, catalog, line_count) {
    (found, expected) = (thrice.explain(line), once.explain(line))
    if thrice.decide(line) != once.decide(line)
        or found.leaders() != expected.leaders()
        or found.overridden() != expected.overridden() {
      fail WrongAnswer { line }
    }
  }
}
