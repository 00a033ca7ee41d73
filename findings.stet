// What an audit returns, and what makes it right. The claim on `audit` is in these words.

import ./meaning { applies, is_overridden, leads }
import ./product { code_number }
import ./rule { Line, Rule, State }
import ./scope { Scope }

// Each list is in the order of its examples, and then of its rules' ids.
pub data Audit { conflicts: List<Conflict>, dead_rules: List<DeadRule>, gaps: List<Gap> }

// Two rules with different rates that both lead some line in the scope. The example is the first
// such line, and `low` is the rule with the lower rate.
pub data Conflict { low: read Rule, high: read Rule, example: Line }

// A rule that's overridden on every line in the scope that it applies to. The example is the first.
pub data DeadRule { rule: read Rule, example: Line }

// A route on which some line gets no rule. The example is the first such line.
pub data Gap { origin: State, destination: State, example: Line }

internal fn Conflict.comes_before(self, other: Conflict) -> Bool {
  if @example != other.example { return is_earlier(@example, other.example) }
  if @low.id != other.low.id { return @low.id < other.low.id }
  @high.id < other.high.id
}

internal fn DeadRule.comes_before(self, other: DeadRule) -> Bool {
  if @example != other.example { return is_earlier(@example, other.example) }
  @rule.id < other.rule.id
}

// Lines are in order of date, origin, destination, customer type and product code.
pub fn is_earlier(a: Line, b: Line) -> Bool {
  if a.date != b.date { return a.date < b.date }
  if a.origin != b.origin { return Int(a.origin) < Int(b.origin) }
  if a.destination != b.destination { return Int(a.destination) < Int(b.destination) }
  if a.customer != b.customer { return a.customer < b.customer }
  code_number(a.product) < code_number(b.product)
}

pub spec fn Audit.is_right(self, rules: [Rule], scope: Scope) -> Bool {
  are_the_conflicts(@conflicts, rules, scope)
    and are_the_dead_rules(@dead_rules, rules, scope)
    and are_the_gaps(@gaps, rules, scope)
}

pub spec fn clash(low: Rule, high: Rule, rules: [Rule], line: Line) -> Bool {
  low.rate < high.rate and leads(low, rules, line) and leads(high, rules, line)
}

pub spec fn Conflict.is_right(self, rules: [Rule], scope: Scope) -> Bool {
  opaque

  rules.has(@low)
    and rules.has(@high)
    and scope.has(@example)
    and clash(@low, @high, rules, @example)
    and every line: Line {
      if scope.has(line) and clash(@low, @high, rules, line) { not is_earlier(line, @example) }
    }
}

// Each is right, none is missing or repeated, and they're in order. So it is with the other lists.
pub spec fn are_the_conflicts(conflicts: [Conflict], rules: [Rule], scope: Scope) -> Bool {
  opaque

  (every pair in conflicts { pair.is_right(rules, scope) })
    and (every low in rules {
      every high in rules { is_listed_if_it_clashes(low, high, conflicts, rules, scope) }
    })
    and has_no_pair_twice(conflicts)
    and conflicts.sorted((a, b) => a.comes_before(b))
}

pub spec fn is_listed_if_it_clashes(
  low: Rule,
  high: Rule,
  conflicts: [Conflict],
  rules: [Rule],
  scope: Scope,
) -> Bool {
  never_clash(low, high, rules, scope)
    or any pair in conflicts { pair.low == low and pair.high == high }
}

pub spec fn never_clash(low: Rule, high: Rule, rules: [Rule], scope: Scope) -> Bool {
  opaque

  every line: Line {
    if scope.has(line) { not clash(low, high, rules, line) }
  }
}

pub spec fn has_no_pair_twice(conflicts: [Conflict]) -> Bool {
  every j, pair in conflicts {
    every i in 0..j {
      conflicts[i].low.id != pair.low.id or conflicts[i].high.id != pair.high.id
    }
  }
}

pub spec fn is_dead(rule: Rule, rules: [Rule], scope: Scope) -> Bool {
  opaque

  (any line: Line { scope.has(line) and applies(rule, line) }) and every line: Line {
    if scope.has(line) { not leads(rule, rules, line) }
  }
}

pub spec fn DeadRule.is_right(self, rules: [Rule], scope: Scope) -> Bool {
  opaque

  rules.has(@rule)
    and is_dead(@rule, rules, scope)
    and scope.has(@example)
    and is_overridden(@rule, rules, @example)
    and every line: Line {
      if scope.has(line) and is_overridden(@rule, rules, line) { not is_earlier(line, @example) }
    }
}

pub spec fn are_the_dead_rules(dead_rules: [DeadRule], rules: [Rule], scope: Scope) -> Bool {
  opaque

  (every dead in dead_rules { dead.is_right(rules, scope) })
    and (every rule in rules {
      if is_dead(rule, rules, scope) {
        any dead in dead_rules { dead.rule == rule }
      }
    })
    and has_no_rule_twice(dead_rules)
    and dead_rules.sorted((a, b) => a.comes_before(b))
}

pub spec fn has_no_rule_twice(dead_rules: [DeadRule]) -> Bool {
  every j, dead in dead_rules {
    every i in 0..j { dead_rules[i].rule.id != dead.rule.id }
  }
}

pub spec fn has_no_rule(line: Line, rules: [Rule]) -> Bool {
  every rule in rules { not applies(rule, line) }
}

pub spec fn Gap.is_route_of(self, line: Line) -> Bool {
  line.origin == @origin and line.destination == @destination
}

pub spec fn Gap.is_right(self, rules: [Rule], scope: Scope) -> Bool {
  opaque

  scope.has(@example)
    and @is_route_of(@example)
    and has_no_rule(@example, rules)
    and every line: Line {
      if scope.has(line) and @is_route_of(line) and has_no_rule(line, rules) {
        not is_earlier(line, @example)
      }
    }
}

pub spec fn are_the_gaps(gaps: [Gap], rules: [Rule], scope: Scope) -> Bool {
  opaque

  (every gap in gaps { gap.is_right(rules, scope) })
    and (every line: Line {
      if scope.has(line) and has_no_rule(line, rules) {
        any gap in gaps { gap.is_route_of(line) }
      }
    })
    and has_no_route_twice(gaps)
    and gaps.sorted((a, b) => is_earlier(a.example, b.example))
}

pub spec fn has_no_route_twice(gaps: [Gap]) -> Bool {
  every j, gap in gaps {
    every i in 0..j {
      gaps[i].origin != gap.origin or gaps[i].destination != gap.destination
    }
  }
}
