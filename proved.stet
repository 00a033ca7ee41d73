// Rules 1 to 6 of NOTES.md, each for any book that's built from a caller's own list of rules.

part proofs/proved

import ./meaning { applies, leads }
import ./taxrules { Decision, Line, Rate, Rule, RuleBook }

// Rule 1. A line gets the highest-priority rule that matches it.
pub proof fn the_highest_priority_wins(rules: [Rule], book: RuleBook, line: Line) {
  require book.is_built_from(rules)
  claim if book.decide(line) is :winner(winner) {
    rules.has(winner) and applies(winner, line) and every rule in rules {
      if applies(rule, line) { rule.priority <= winner.priority }
    }
  }

  claim if rules.any(rule => applies(rule, line)) and not leaders_disagree(rules, line) {
    book.decide(line) is :winner(_)
  }

  the_decision_is_right(rules, book, line)
}

// Rule 2. A rule is never used before its first day or after its last.
pub proof fn no_rule_is_used_out_of_date(rules: [Rule], book: RuleBook, line: Line) {
  require book.is_built_from(rules)

  spec explanation = book.explain(line)
  claim every rule in named_by(book.decide(line))
      + explanation.leaders()
      + explanation.overridden() {
    not (rule.first_day is :given(first) and line.date < first)
      and not (rule.last_day is :given(last) and line.date > last)
  }
}

// Rule 3. There's a conflict exactly when the highest-priority rules give different rates.
pub proof fn a_disagreement_is_a_conflict(rules: [Rule], book: RuleBook, line: Line) {
  require book.is_built_from(rules)
  claim (book.decide(line) is :conflict(_, _)) == leaders_disagree(rules, line)

  the_decision_is_right(rules, book, line)
}

// Rule 4. A line gets "no rule" exactly when none matches.
pub proof fn no_rate_is_guessed(rules: [Rule], book: RuleBook, line: Line) {
  require book.is_built_from(rules)
  claim (book.decide(line) is :no_rule) == every rule in rules { not applies(rule, line) }
}

// Rule 5. Every rule that was overridden is shown once, and no other is shown.
pub proof fn overridden_rules_are_shown_once(
  rules: [Rule],
  book: RuleBook,
  line: Line,
  rule: Rule,
) {
  require book.is_built_from(rules)

  spec lost = rules.has(rule)
    and applies(rule, line)
    and any other in rules { applies(other, line) and other.priority > rule.priority }
  claim book.explain(line).overridden().count_of(rule) == Int(lost)

  spec contents = book.contents()
  the_same_rules_lead(rules, contents, line)
  no_rule_is_repeated(rules, rule)
  count_after_filter(contents, each => meaning.is_overridden(each, contents, line), rule)
}

// Rule 6. Reordering the rules changes no rate, and hides no conflict.
pub proof fn order_changes_no_rate(
  rules: [Rule],
  book: RuleBook,
  reordered: [Rule],
  other_book: RuleBook,
  line: Line,
) {
  require book.is_built_from(rules), other_book.is_built_from(reordered)
  require is_permutation(rules, reordered)
  claim rates_in(book.decide(line)) == rates_in(other_book.decide(line))

  the_decision_is_right(rules, book, line)
  the_decision_is_right(reordered, other_book, line)
  the_same_rules_lead(reordered, rules, line)
}

// Of tied rules that agree, the one that was listed first wins.
pub proof fn the_first_listed_wins(rules: [Rule], book: RuleBook, line: Line) {
  require book.is_built_from(rules)
  claim if book.decide(line) is :winner(winner) {
    every rule in rules {
      if leads(rule, rules, line) { rule == winner or appears_before(rules, winner, rule) }
    }
  }

  spec contents = book.contents()
  if book.decide(line) is :winner(winner) {
    first = contents.find_where(rule => leads(rule, contents, line)) else never
    prove contents[first] == winner
    prove every j in first + 1..contents.size {
      if leads(contents[j], contents, line) { appears_before(rules, winner, contents[j]) }
    } by {
      tied_items_kept_order(contents, rules, first, j, (a, b) => meaning.is_listed_before(a, b))
    }
  }
}

pub spec fn leaders_disagree(rules: [Rule], line: Line) -> Bool {
  any a in rules {
    any b in rules {
      leads(a, rules, line) and leads(b, rules, line) and a.rate != b.rate
    }
  }
}

pub spec fn named_by(decision: Decision) -> [Rule] {
  match decision {
    :winner(rule) => [rule]
    :conflict(low, high) => [low, high]
    :no_rule => []
  }
}

pub spec fn rates_in(decision: Decision) -> [Rate] { named_by(decision).map(rule => rule.rate) }
