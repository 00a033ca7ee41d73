// Rules 1 to 6 and 10 to 13 of NOTES.md, each for any book that's built from a caller's own list.

part proofs/proved

import ./audit { lines_are_ordered }
import ./findings {
  Audit, Conflict, DeadRule, Gap, are_the_conflicts, are_the_dead_rules, are_the_gaps, clash,
  has_no_rule, is_dead, is_earlier, never_clash,
}
import ./meaning {
  applies, are_valid_allowing_repeats, are_valid_and_distinct, first_listings, has_id,
  is_listed_before, leads,
}
import ./taxrules { Decision, Explanation, Line, Rate, Rule, RuleBook, Scope }

// Rule 1. A line gets the highest-priority rule that matches it.
pub proof fn the_highest_priority_wins(rules: [Rule], book: RuleBook, line: Line) {
  require book.is_built_from(rules)
  claim if book.decide(line) is :winner(winner) {
    rules.has(winner) and applies(winner, line) and every rule in rules {
      if applies(rule, line) { rule.priority <= winner.priority }
    }
  }

  claim if rules.any(rule => applies(rule, line)) and not leaders_disagree(rules, line) {
    book.decide(line) is :winner(_)
  }

  the_decision_is_right(rules, book, line)
}

// Rule 2. A rule is never used before its first day or after its last.
pub proof fn no_rule_is_used_out_of_date(rules: [Rule], book: RuleBook, line: Line) {
  require book.is_built_from(rules)

  spec explanation = book.explain(line)
  claim every rule in named_by(book.decide(line))
      + explanation.leaders()
      + explanation.overridden() {
    not (rule.first_day is :given(first) and line.date < first)
      and not (rule.last_day is :given(last) and line.date > last)
  }
}

// Rule 3. There's a conflict exactly when the highest-priority rules give different rates.
pub proof fn a_disagreement_is_a_conflict(rules: [Rule], book: RuleBook, line: Line) {
  require book.is_built_from(rules)
  claim (book.decide(line) is :conflict(_, _)) == leaders_disagree(rules, line)

  the_decision_is_right(rules, book, line)
}

// Rule 4. A line gets "no rule" exactly when none matches.
pub proof fn no_rate_is_guessed(rules: [Rule], book: RuleBook, line: Line) {
  require book.is_built_from(rules)
  claim (book.decide(line) is :no_rule) == every rule in rules { not applies(rule, line) }
}

// Rule 5. Every rule that was overridden is shown once, and no other is shown.
pub proof fn overridden_rules_are_shown_once(
  rules: [Rule],
  book: RuleBook,
  line: Line,
  rule: Rule,
) {
  require book.is_built_from(rules)

  spec lost = rules.has(rule)
    and applies(rule, line)
    and any other in rules { applies(other, line) and other.priority > rule.priority }
  claim book.explain(line).overridden().count_of(rule) == Int(lost)

  spec contents = book.contents()
  a_book_has_the_listed_rules(rules, book)
  the_same_rules_lead(rules, contents, line)
  no_rule_is_repeated(contents, rule)
  count_after_filter(contents, each => meaning.is_overridden(each, contents, line), rule)
}

// Rule 6. Reordering the rules changes no rate, and hides no conflict.
pub proof fn order_changes_no_rate(
  rules: [Rule],
  book: RuleBook,
  reordered: [Rule],
  other_book: RuleBook,
  line: Line,
) {
  require book.is_built_from(rules), other_book.is_built_from(reordered)
  require is_permutation(rules, reordered)
  claim rates_in(book.decide(line)) == rates_in(other_book.decide(line))

  the_decision_is_right(rules, book, line)
  the_decision_is_right(reordered, other_book, line)
  the_same_rules_lead(reordered, rules, line)
}

// Of tied rules that agree, the one that was listed first wins, going by where each first appears.
pub proof fn the_first_listed_wins(rules: [Rule], book: RuleBook, line: Line) {
  require book.is_built_from(rules)
  claim if book.decide(line) is :winner(winner) {
    every rule in rules {
      if leads(rule, rules, line) { rule == winner or first_appears_before(rules, winner, rule) }
    }
  }

  spec contents = book.contents()
  spec firsts = first_listings(rules)
  the_same_rules_lead(rules, contents, line)
  first_listings_keep_their_order(rules)
  if book.decide(line) is :winner(winner) {
    first = contents.find_where(rule => leads(rule, contents, line)) else never
    prove contents[first] == winner
    prove every j in first + 1..contents.size {
      if leads(contents[j], contents, line) { appears_before(firsts, winner, contents[j]) }
    } by {
      tied_items_kept_order(contents, firsts, first, j, (a, b) => is_listed_before(a, b))
    }
  }
}

// Rule 10. If an audit finds no conflict and no gap, every line in the scope gets a rate.
pub proof fn a_clean_audit_means_a_rate(rules: [Rule], book: RuleBook, scope: Scope, line: Line) {
  require book.is_built_from(rules), scope.has(line)
  claim if book.audit(scope).conflicts.is_empty() and book.audit(scope).gaps.is_empty() {
    book.decide(line) is :winner(_)
  }

  if book.decide(line) is :conflict(low, high) {
    prove not never_clash(low, high, book.contents(), scope)
  }
}

// Rule 11. Each finding's example is in the scope, and its explanation shows the finding.
pub proof fn every_example_shows_its_finding(book: RuleBook, scope: Scope) {
  require book.audit(scope) succeeds
  claim every pair in book.audit(scope).conflicts {
    leaders = book.explain(pair.example).leaders()
    scope.has(pair.example)
      and leaders.has(pair.low)
      and leaders.has(pair.high)
      and pair.low.rate < pair.high.rate
  } by {
    prove pair.is_right(book.contents(), scope)
    a_rule_is_explained(book, pair.example, pair.low)
    a_rule_is_explained(book, pair.example, pair.high)
  }

  claim every dead in book.audit(scope).dead_rules {
    scope.has(dead.example) and book.explain(dead.example).overridden().has(dead.rule)
  } by {
    prove dead.is_right(book.contents(), scope)
    a_rule_is_explained(book, dead.example, dead.rule)
  }

  claim every gap in book.audit(scope).gaps {
    scope.has(gap.example) and gap.is_route_of(gap.example) and book.decide(gap.example) is :no_rule
  } by {
    prove gap.is_right(book.contents(), scope)
  }
}

// Rule 11. Removing all the dead rules changes no decision in the scope.
pub proof fn dead_rules_can_go(
  rules: [Rule],
  book: RuleBook,
  scope: Scope,
  pruned: RuleBook,
  line: Line,
) {
  require book.is_built_from(rules), scope.has(line)

  spec dead_rules = book.audit(scope).dead_rules

  require pruned.is_built_from(without(rules, dead_rules))

  claim pruned.decide(line) == book.decide(line)

  the_audit_is_right(rules, book, scope)
  dead_rules_never_led(rules, dead_rules, scope, line)
  first_listings_keep_their_order(without(rules, dead_rules))
  pruning_keeps_first_appearances(rules, dead_rules)
  the_same_leaders_decide_alike(rules, book, without(rules, dead_rules), pruned, line)
}

// Rule 6. Reordering the rules never changes an audit.
pub proof fn order_changes_no_audit(
  rules: [Rule],
  book: RuleBook,
  reordered: [Rule],
  other_book: RuleBook,
  scope: Scope,
) {
  require book.is_built_from(rules), other_book.is_built_from(reordered)
  require is_permutation(rules, reordered), book.audit(scope) succeeds
  claim other_book.audit(scope) == book.audit(scope)

  // Both audits are right, and only one audit can be.
  (one, other) = (book.audit(scope), other_book.audit(scope))
  the_audit_is_right(rules, book, scope)
  the_audit_is_right(reordered, other_book, scope)
  an_audit_fits_any_order(other, reordered, rules, scope)
  only_one_audit_is_right(one, other, rules, scope)
}

// Rule 12. Listing a rule again, later in the list, changes no decision, explanation or audit.
pub proof fn a_repeat_changes_nothing(
  rules: [Rule],
  book: RuleBook,
  at: Int,
  rule: Rule,
  other_book: RuleBook,
  line: Line,
  scope: Scope,
) {
  require 0 <= at <= rules.size, rules[..at].has(rule)

  spec longer = rules[..at] + [rule] + rules[at..]

  require book.is_built_from(rules), other_book.is_built_from(longer)

  claim other_book.decide(line) == book.decide(line)
  claim other_book.explain(line).leaders() == book.explain(line).leaders()
  claim other_book.explain(line).overridden() == book.explain(line).overridden()
  claim if book.audit(scope) succeeds { other_book.audit(scope) == book.audit(scope) }

  // The books hold the same rules in the same order, and only one answer is right for those.
  a_repeat_is_passed_over(rules[..at], rule, rules[at..])
  stable_sorts_agree(
    book.contents(),
    other_book.contents(),
    first_listings(rules),
    (a, b) => is_listed_before(a, b),
  )
  the_same_contents_decide_alike(book, other_book, line)
  if book.audit(scope) succeeds {
    only_one_audit_is_right(book.audit(scope), other_book.audit(scope), book.contents(), scope)
  }
}

// Rule 12. Nor does listing a rule again change whether the list is accepted.
pub proof fn a_repeat_is_accepted(rules: [Rule], at: Int, rule: Rule) {
  require 0 <= at <= rules.size, rules.has(rule)
  claim are_valid_allowing_repeats(rules[..at] + [rule] + rules[at..])
    == are_valid_allowing_repeats(rules)
}

// Rule 13. An id is reported, once, exactly when it was listed more than once.
pub proof fn just_the_repeated_ids_are_reported(rules: [Rule], book: RuleBook, id: Text) {
  require book.is_built_from(rules)
  claim book.repeated_ids.count_of(id) == Int(rules.count(rule => rule.id == id) > 1)
}

// Some listing of `a` comes before every listing of `b`.
pub spec fn first_appears_before(rules: [Rule], a: Rule, b: Rule) -> Bool {
  any i in 0..rules.size {
    rules[i] == a and every j in 0..i + 1 { rules[j] != b }
  }
}

pub spec fn without(rules: [Rule], dead_rules: [DeadRule]) -> [Rule] {
  rules.filter(rule => not is_reported(rule, dead_rules))
}

spec fn is_reported(rule: Rule, dead_rules: [DeadRule]) -> Bool {
  any dead in dead_rules { dead.rule == rule }
}

pub spec fn leaders_disagree(rules: [Rule], line: Line) -> Bool {
  any a in rules {
    any b in rules {
      leads(a, rules, line) and leads(b, rules, line) and a.rate != b.rate
    }
  }
}

pub spec fn named_by(decision: Decision) -> [Rule] {
  match decision {
    :winner(rule) => [rule]
    :conflict(low, high) => [low, high]
    :no_rule => []
  }
}

pub spec fn rates_in(decision: Decision) -> [Rate] { named_by(decision).map(rule => rule.rate) }
