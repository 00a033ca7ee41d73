// Finds the rate for each line of an invoice, and says why. The rates are made up.

import csv
import taxrules { Explanation, Line, Rate, Rule, RuleBook, load_rules }

const rule_sheet: Str = embed "rules.csv"
const invoice: Str = embed "lines.csv"

fn percent(rate: Rate) -> Text { "{rate.text().without_trailing_zeros()}%" }

fn cite(rule: Rule) -> Text { "{rule.id} ({percent(rule.rate)})" }

fn print_explanation(explanation: Explanation) {
  Console.print(match explanation.decision() {
    :winner(rule) => "  {percent(rule.rate)} by {rule.id}"
    :conflict(_, _) => "  CONFLICT: {explanation.leaders().map(rule => cite(rule)).join(", ")}"
    :no_rule => "  NO RULE"
  })

  for rule in explanation.overridden() { Console.print("  overrode {cite(rule)}") }
}

fn main() {
  book = RuleBook(load_rules(rule_sheet, ',', comments: ["note"]))
  for line in csv.decode<Line>(invoice, ',') {
    route = "{line.origin.name.upper_ascii()} to {line.destination.name.upper_ascii()}"
    Console.print("{line.product}, {route}, customer type {line.customer}, {line.date}")
    print_explanation(book.explain(line))
  }
}
