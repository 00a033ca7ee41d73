// Checks an audit against lookups: each finding's example has to show that finding.

import taxrules { Audit, RuleBook }
import ./scan { WrongAnswer }

pub fn check_examples(book: RuleBook, audit: Audit) {
  for pair in audit.conflicts {
    explanation = book.explain(pair.example)
    both_lead = explanation.leaders().has(pair.low) and explanation.leaders().has(pair.high)
    if not both_lead or pair.low.rate >= pair.high.rate { fail WrongAnswer { line: pair.example } }
  }

  for dead in audit.dead_rules {
    explanation = book.explain(dead.example)
    if not explanation.overridden().has(dead.rule) { fail WrongAnswer { line: dead.example } }
  }

  for gap in audit.gaps {
    if book.decide(gap.example) is not :no_rule { fail WrongAnswer { line: gap.example } }
  }
}
