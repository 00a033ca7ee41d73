// Lemmas that carry a book's answers over to the list that it was built from.

part of proved

spec fn have_the_same_rules(rules: [Rule], others: [Rule]) -> Bool {
  every rule: Rule { rules.has(rule) == others.has(rule) }
}

proof fn a_book_has_the_listed_rules(rules: [Rule], book: RuleBook) {
  require book.is_built_from(rules)
  claim have_the_same_rules(rules, book.contents())
}

proof fn first_listings_keep_their_order(rules: [Rule]) {
  claim is_in_order_of(first_listings(rules), rules)
  decreases rules.size

  if rules.size > 0 { first_listings_keep_their_order(rules[..rules.size - 1]) }
}

proof fn pruning_keeps_first_appearances(rules: [Rule], dead_rules: [DeadRule]) {
  claim every a: Rule {
    every b: Rule {
      if not is_reported(b, dead_rules) and first_appears_before(without(rules, dead_rules), a, b) {
        first_appears_before(rules, a, b)
      }
    }
  }

  decreases rules.size

  if rules.size > 0 {
    pruning_keeps_first_appearances(rules[..rules.size - 1], dead_rules)
  }
}

proof fn a_repeat_is_passed_over(earlier: [Rule], rule: Rule, later: [Rule]) {
  require earlier.has(rule)
  claim first_listings(earlier + [rule] + later) == first_listings(earlier + later)
  decreases later.size

  if later.size > 0 {
    a_repeat_is_passed_over(earlier, rule, later[..later.size - 1])
  }
}

proof fn the_same_contents_decide_alike(book: RuleBook, other: RuleBook, line: Line) {
  require book.contents() == other.contents()
  claim book.decide(line) == other.decide(line)
}

proof fn the_decision_is_right(rules: [Rule], book: RuleBook, line: Line) {
  require book.is_built_from(rules)
  claim book.decide(line).is_right(rules, line)

  the_same_rules_lead(rules, book.contents(), line)
}

proof fn the_same_rules_lead(rules: [Rule], reordered: [Rule], line: Line) {
  require have_the_same_rules(rules, reordered)
  claim every rule: Rule { leads(rule, rules, line) == leads(rule, reordered, line) }
}

proof fn no_rule_is_repeated(rules: [Rule], rule: Rule) {
  require are_valid_and_distinct(rules)
  claim rules.count_of(rule) == Int(rules.has(rule))
}

proof fn count_after_filter(rules: [Rule], passes: fn(Rule) -> Bool, rule: Rule) {
  claim rules.filter(passes).count_of(rule) == if passes(rule) { rules.count_of(rule) } else { 0 }
}

proof fn a_rule_is_explained(book: RuleBook, line: Line, rule: Rule) {
  require book.contents().has(rule), applies(rule, line)
  claim if leads(rule, book.contents(), line) {
    book.explain(line).leaders().has(rule)
  } else {
    book.explain(line).overridden().has(rule)
  }
}

proof fn the_audit_is_right(rules: [Rule], book: RuleBook, scope: Scope) {
  require book.is_built_from(rules), book.audit(scope) succeeds
  claim book.audit(scope).is_right(rules, scope)

  an_audit_fits_any_order(book.audit(scope), book.contents(), rules, scope)
}

proof fn an_audit_fits_any_order(found: Audit, rules: [Rule], reordered: [Rule], scope: Scope) {
  require have_the_same_rules(rules, reordered), found.is_right(rules, scope)
  claim found.is_right(reordered, scope)

  prove every line: Line {
    every rule: Rule { leads(rule, rules, line) == leads(rule, reordered, line) }
  }

  prove every rule: Rule { rules.has(rule) == reordered.has(rule) }
  prove every line: Line { has_no_rule(line, rules) == has_no_rule(line, reordered) }
  prove every rule: Rule {
    is_dead(rule, rules, scope) == is_dead(rule, reordered, scope)
  }

  prove every low: Rule {
    every high: Rule {
      never_clash(low, high, rules, scope) == never_clash(low, high, reordered, scope)
    }
  }

  // So each list is right for either order.
  prove are_the_conflicts(found.conflicts, reordered, scope)
  prove are_the_dead_rules(found.dead_rules, reordered, scope)
}

proof fn only_one_audit_is_right(one: Audit, other: Audit, rules: [Rule], scope: Scope) {
  require one.is_right(rules, scope), other.is_right(rules, scope)
  claim one == other

  only_one_list_has_the_conflicts(one.conflicts, other.conflicts, rules, scope)
  only_one_list_has_the_dead_rules(one.dead_rules, other.dead_rules, rules, scope)
  only_one_list_has_the_gaps(one.gaps, other.gaps, rules, scope)
}

proof fn only_one_list_has_the_conflicts(
  one: [Conflict],
  other: [Conflict],
  rules: [Rule],
  scope: Scope,
) {
  require are_the_conflicts(one, rules, scope), are_the_conflicts(other, rules, scope)
  claim one == other

  lines_are_ordered()
  the_other_has_the_conflicts(one, other, rules, scope)
  the_other_has_the_conflicts(other, one, rules, scope)
  same_members_sorted(one, other, (a, b) => a.comes_before(b))
}

proof fn the_other_has_the_conflicts(
  one: [Conflict],
  other: [Conflict],
  rules: [Rule],
  scope: Scope,
) {
  require are_the_conflicts(one, rules, scope), are_the_conflicts(other, rules, scope)
  claim every each in one { other.has(each) }

  lines_are_ordered()

  prove every pair in one {
    rules.has(pair.low)
      and rules.has(pair.high)
      and not never_clash(pair.low, pair.high, rules, scope)
  }
}

proof fn only_one_list_has_the_dead_rules(
  one: [DeadRule],
  other: [DeadRule],
  rules: [Rule],
  scope: Scope,
) {
  require are_the_dead_rules(one, rules, scope), are_the_dead_rules(other, rules, scope)
  claim one == other

  lines_are_ordered()
  the_other_has_the_dead_rules(one, other, rules, scope)
  same_members_sorted(one, other, (a, b) => a.comes_before(b))
}

proof fn the_other_has_the_dead_rules(
  one: [DeadRule],
  other: [DeadRule],
  rules: [Rule],
  scope: Scope,
) {
  require are_the_dead_rules(one, rules, scope), are_the_dead_rules(other, rules, scope)
  claim every each in one { other.has(each) }

  lines_are_ordered()
  prove every a in one {
    every b in other {
      if a.rule == b.rule { a == b }
    }
  }
}

proof fn only_one_list_has_the_gaps(one: [Gap], other: [Gap], rules: [Rule], scope: Scope) {
  require are_the_gaps(one, rules, scope), are_the_gaps(other, rules, scope)
  claim one == other

  lines_are_ordered()
  same_members_sorted(one, other, (a, b) => is_earlier(a.example, b.example))
}

proof fn some_rule_leads(rules: [Rule], line: Line) {
  claim has_no_rule(line, rules) or any rule in rules { leads(rule, rules, line) }
  decreases rules.size

  if rules.size > 0 { some_rule_leads(rules[..rules.size - 1], line) }
}

proof fn dead_rules_never_led(rules: [Rule], dead_rules: [DeadRule], scope: Scope, line: Line) {
  require are_the_dead_rules(dead_rules, rules, scope), scope.has(line)
  claim have_the_same_leaders(rules, without(rules, dead_rules), line)

  some_rule_leads(rules, line)
  prove every rule in rules {
    if leads(rule, rules, line) { not is_reported(rule, dead_rules) }
  }
}

spec fn have_the_same_leaders(rules: [Rule], kept: [Rule], line: Line) -> Bool {
  every rule: Rule {
    (rules.has(rule) and leads(rule, rules, line)) == (kept.has(rule) and leads(rule, kept, line))
  }
}

// The order of an explanation, including that of tied rules.
spec fn is_explained_before(a: Rule, b: Rule, rules: [Rule]) -> Bool {
  opaque

  is_listed_before(a, b) or (not is_listed_before(b, a) and first_appears_before(rules, a, b))
}

spec fn is_in_order_of(kept: [Rule], rules: [Rule]) -> Bool {
  every a: Rule {
    every b: Rule {
      if appears_before(kept, a, b) { first_appears_before(rules, a, b) }
    }
  }
}

proof fn a_book_is_in_explained_order(rules: [Rule], kept: [Rule], book: RuleBook) {
  require is_in_order_of(first_listings(kept), rules), book.is_built_from(kept)
  claim book.contents().strictly_sorted((a, b) => is_explained_before(a, b, rules))
}

proof fn the_same_leaders_decide_alike(
  rules: [Rule],
  book: RuleBook,
  kept: [Rule],
  pruned: RuleBook,
  line: Line,
) {
  require book.is_built_from(rules), pruned.is_built_from(kept)
  require is_in_order_of(first_listings(kept), rules), have_the_same_leaders(rules, kept, line)
  claim pruned.decide(line) == book.decide(line)

  // Each book has the same leaders as its list.
  a_book_has_the_listed_rules(rules, book)
  a_book_has_the_listed_rules(kept, pruned)
  the_same_rules_lead(rules, book.contents(), line)
  the_same_rules_lead(kept, pruned.contents(), line)

  first_listings_keep_their_order(rules)
  a_book_is_in_explained_order(rules, rules, book)
  a_decision_names_the_outer_leaders(rules, book, line)
  a_decision_names_the_outer_leaders(rules, pruned, line)
  prove have_the_same_leaders(book.contents(), pruned.contents(), line)
}

// A decision names the first leader, and a conflict names the last one too.
proof fn a_decision_names_the_outer_leaders(rules: [Rule], book: RuleBook, line: Line) {
  spec contents = book.contents()

  require contents.strictly_sorted((a, b) => is_explained_before(a, b, rules))

  claim every rule in contents {
    if leads(rule, contents, line) {
      match book.decide(line) {
        :winner(winner) => is_no_later(winner, rule, rules)
        :conflict(low, high) => is_no_later(low, rule, rules) and is_no_later(rule, high, rules)
        :no_rule => false
      }
    }
  }
}

spec fn is_no_later(a: Rule, b: Rule, rules: [Rule]) -> Bool {
  a == b or (is_explained_before(a, b, rules) and not is_explained_before(b, a, rules))
}
