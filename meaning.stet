// What the rules mean, with no index. The claims on `decide` and `explain` are in these words.

import time { Date }
import ./product { Prefix, Product, digit }
import ./rule { Line, Rule }

pub spec fn applies(rule: Rule, line: Line) -> Bool {
  opaque

  has_fields(line, rule) and is_in_force(rule, line.date)
}

// The rule applies, and none that applies has a higher priority.
pub spec fn leads(rule: Rule, rules: [Rule], line: Line) -> Bool {
  applies(rule, line) and every other in rules {
    if applies(other, line) { other.priority <= rule.priority }
  }
}

pub spec fn is_overridden(rule: Rule, rules: [Rule], line: Line) -> Bool {
  applies(rule, line) and not leads(rule, rules, line)
}

// The order of an explanation: by priority, highest first, and then by rate, lowest first.
pub spec fn is_listed_before(a: Rule, b: Rule) -> Bool {
  if a.priority == b.priority { a.rate < b.rate } else { a.priority > b.priority }
}

pub spec fn has_days(rule: Rule) -> Bool {
  if rule.first_day is :given(first) and rule.last_day is :given(last) {
    first <= last
  } else {
    true
  }
}

// What a caller may list: a rule may be repeated, but an id always stands for the same rule.
pub spec fn are_valid_allowing_repeats(rules: [Rule]) -> Bool {
  every rule in rules {
    has_days(rule) and every other in rules {
      if other.id == rule.id { other == rule }
    }
  }
}

// The first rule with each id, in the order that they're listed.
pub spec fn first_listings(rules: [Rule]) -> [Rule] {
  claim result.size <= rules.size
  claim every rule in result { rules.has(rule) }
  claim every rule in rules { has_id(result, rule.id) }
  claim result.all_distinct(rule => rule.id)

  last = rules.last() else return []
  earlier = rules[..rules.size - 1]
  if has_id(earlier, last.id) { first_listings(earlier) } else { first_listings(earlier) + [last] }
}

pub spec fn has_id(rules: [Rule], id: Text) -> Bool {
  any rule in rules { rule.id == id }
}

// These are just the ids that are listed more than once. They're in order, and none is given twice.
pub spec fn are_the_repeated_ids(ids: [Text], rules: [Rule]) -> Bool {
  ids.strictly_sorted((a, b) => a < b) and every id: Text { ids.has(id) == is_repeated(id, rules) }
}

pub spec fn is_repeated(id: Text, rules: [Rule]) -> Bool { rules.count(rule => rule.id == id) > 1 }

pub spec fn is_ambiguous(id: Text, rules: [Rule]) -> Bool {
  any a in rules {
    any b in rules { a.id == id and b.id == id and a != b }
  }
}

// What a book holds: no id is repeated.
pub spec fn are_valid_and_distinct(rules: [Rule]) -> Bool {
  every j, rule in rules {
    has_days(rule) and every i in 0..j { rules[i].id != rule.id }
  }
}

pub spec fn has_fields(line: Line, rule: Rule) -> Bool {
  (rule.origin is :open or rule.origin == :given(line.origin))
    and (rule.destination is :open or rule.destination == :given(line.destination))
    and (rule.customer is :open or rule.customer == :given(line.customer))
    and (if rule.product is :given(prefix) { starts_with(line.product, prefix) } else { true })
}

pub spec fn starts_with(product: Product, prefix: Prefix) -> Bool {
  every place in 0..8 {
    if place < prefix.size { digit(product.digits, place) == digit(prefix.digits, place) }
  }
}

pub spec fn is_in_force(rule: Rule, date: Date) -> Bool {
  (if rule.first_day is :given(first) { first <= date } else { true })
    and (if rule.last_day is :given(last) { date <= last } else { true })
}
