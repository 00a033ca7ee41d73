// Lemmas that carry a book's answers over to the list that it was built from.

part of proved

proof fn the_decision_is_right(rules: [Rule], book: RuleBook, line: Line) {
  require book.is_built_from(rules)
  claim book.decide(line).is_right(rules, line)

  the_same_rules_lead(rules, book.contents(), line)
}

proof fn the_same_rules_lead(rules: [Rule], reordered: [Rule], line: Line) {
  require is_permutation(reordered, rules)
  claim every rule: Rule { rules.has(rule) == reordered.has(rule) }
  claim every rule: Rule { leads(rule, rules, line) == leads(rule, reordered, line) }
}

proof fn no_rule_is_repeated(rules: [Rule], rule: Rule) {
  require meaning.are_valid(rules)
  claim rules.count_of(rule) == Int(rules.has(rule))
}

proof fn count_after_filter(rules: [Rule], passes: fn(Rule) -> Bool, rule: Rule) {
  claim rules.filter(passes).count_of(rule) == if passes(rule) { rules.count_of(rule) } else { 0 }
}
