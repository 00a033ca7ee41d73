// Carries what's proved of the tuple space's entries and ranks over to rules and lines.

part of taxrules

spec fn stands_for(entry: Entry, rule: Rule) -> Bool {
  entry.priority == rule.priority and every line: Line {
    entry.matches(packing.key_of(line), packing.day_of(line.date)) == applies(rule, line)
  }
}

// The first `count` matches tie, and the next doesn't.
spec fn counts_leaders(count: Size, matches: [Rule]) -> Bool {
  min(matches.size, 1) <= count <= matches.size
    and (every i in 0..count { matches[i].priority == matches[0].priority })
    and (count == matches.size or matches[count].priority != matches[0].priority)
}

spec fn RuleBook.is_listed(self, ranks: [Rank], explanation: Explanation) -> Bool {
  listed = explanation.rules()
  listed.size == ranks.size
    and (every i, rank in ranks { rank < @rules.size and listed[i] == @rules[rank] })
    and counts_leaders(explanation.leader_count, listed)
}

// A filter is the items at the places that pass it, in order.
proof fn filter_by_ranks(rules: [Rule], passes: fn(Rule) -> Bool, ranks: [Rank], listed: [Rule]) {
  require is_ascending(ranks), listed.size == ranks.size
  require every i, rank in ranks {
    rank < rules.size and listed[i] == rules[rank] and passes(rules[rank])
  }

  require every at, rule in rules {
    if passes(rule) {
      any rank in ranks { rank == at }
    }
  }

  decreases rules.size
  claim listed == rules.filter(passes)

  if rules.size > 0 {
    rest = rules[..rules.size - 1]
    if passes(rules[rest.size]) {
      filter_by_ranks(rest, passes, ranks[..ranks.size - 1], listed[..ranks.size - 1])
    } else {
      filter_by_ranks(rest, passes, ranks, listed)
    }
  }
}

proof fn leaders_outrank_the_rest(book: RuleBook, ranks: [Rank], explanation: Explanation) {
  require is_ascending(ranks), book.is_listed(ranks, explanation)
  claim every i, rank in ranks {
    book.rules[rank].priority <= book.rules[ranks[0]].priority
      and (book.rules[rank].priority == book.rules[ranks[0]].priority)
        == (i < explanation.leader_count)
  }
}

proof fn the_leaders_come_first(book: RuleBook, line: Line, explanation: Explanation) {
  spec ranks = book.space.scan(packing.key_of(line), packing.day_of(line.date))
  spec rules = book.rules

  require book.is_listed(ranks, explanation)

  claim explanation.leaders() == rules.filter(rule => leads(rule, rules, line))
  claim explanation.overridden() == rules.filter(rule => is_overridden(rule, rules, line))

  count = explanation.leader_count
  leaders_outrank_the_rest(book, ranks, explanation)
  prove every at, rule in rules { applies(rule, line) == ranks.has(u32(at)) }
  filter_by_ranks(rules, rule => leads(rule, rules, line), ranks[..count], explanation.leaders())
  filter_by_ranks(
    rules,
    rule => is_overridden(rule, rules, line),
    ranks[count..],
    explanation.overridden(),
  )
}

proof fn both_searches_agree(book: RuleBook, key: u64, day: Day, explanation: Explanation) {
  spec ranks = book.space.scan(key, day)
  spec count = explanation.leader_count

  require book.is_listed(ranks, explanation)

  claim if book.space.leaders(key, day) is some(leaders) {
    count > 0 and leaders.first == ranks[0] and leaders.last == ranks[count - 1]
  } else {
    count == 0
  }

  leaders_outrank_the_rest(book, ranks, explanation)
}

// These relate the caller's list to the rules that a book keeps of it.

proof fn a_repeat_has_an_earlier_listing(rules: [Rule], at: Int) {
  require 0 <= at < rules.size
  claim every id: Text {
    is_repeated(id, rules[..at + 1])
      == (is_repeated(id, rules[..at]) or (id == rules[at].id and has_id(rules[..at], id)))
  }
}

proof fn the_first_listings_are_valid(rules: [Rule]) {
  require are_valid_allowing_repeats(rules)
  claim are_valid_and_distinct(first_listings(rules))
}

proof fn only_repeats_are_passed_over(rules: [Rule]) {
  claim (any id: Text { is_repeated(id, rules) }) or first_listings(rules) == rules
  decreases rules.size

  if rules.size > 0 {
    a_repeat_has_an_earlier_listing(rules, rules.size - 1)
    only_repeats_are_passed_over(rules[..rules.size - 1])
  }
}
