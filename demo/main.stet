// Finds the rate for each line of an invoice, and says why. Then it audits the book. The rates are
// made up.

import csv
import taxrules { Audit, Explanation, Line, Rate, Rule, RuleBook, Scope, load_rules }
import time { Date }

const rule_sheet: Str = embed "rules.csv"
const invoice: Str = embed "lines.csv"

const scope = Scope {
  first_day: Date { year: 2027, month: 1, day: 1 },
  last_day: Date { year: 2027, month: 12, day: 31 },
  origins: :given([:sp, :mg]),
  destinations: :given([:ba, :ex]),
}

fn percent(rate: Rate) -> Text { "{rate.text().without_trailing_zeros()}%" }

fn cite(rule: Rule) -> Text { "{rule.id} ({percent(rule.rate)})" }

fn describe(line: Line) -> Text {
  route = "{line.origin.name.upper_ascii()} to {line.destination.name.upper_ascii()}"
  "{line.product}, {route}, customer type {line.customer}, {line.date}"
}

fn print_explanation(explanation: Explanation) {
  Console.print(match explanation.decision() {
    :winner(rule) => "  {percent(rule.rate)} by {rule.id}"
    :conflict(_, _) => "  CONFLICT: {explanation.leaders().map(rule => cite(rule)).join(", ")}"
    :no_rule => "  NO RULE"
  })

  for rule in explanation.overridden() { Console.print("  overrode {cite(rule)}") }
}

fn print_finding(finding: Str, example: Line) {
  Console.print("  {finding}\n    first at {describe(example)}")
}

fn print_audit(audit: Audit) {
  for pair in audit.conflicts {
    print_finding("CONFLICT: {cite(pair.low)}, {cite(pair.high)}", pair.example)
  }

  for dead in audit.dead_rules { print_finding("DEAD: {cite(dead.rule)}", dead.example) }
  for gap in audit.gaps { print_finding("GAP", gap.example) }
}

fn main() {
  book = RuleBook(load_rules(rule_sheet, ',', comments: ["note"]))
  for line in csv.decode<Line>(invoice, ',') {
    Console.print(describe(line))
    print_explanation(book.explain(line))
  }

  Console.print("\nAudit of 2027, from SP and MG to BA and abroad")
  print_audit(book.audit(scope))
}
