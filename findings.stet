// What an audit returns.

import ./product { code_number }
import ./rule { Line, Rule, State }

// Each list is in the order of its examples, and then of its rules' ids.
pub data Audit { conflicts: List<Conflict>, dead_rules: List<DeadRule>, gaps: List<Gap> }

// Two rules with different rates that both lead some line in the scope. The example is the first
// such line, and `low` is the rule with the lower rate.
pub data Conflict { low: read Rule, high: read Rule, example: Line }

// A rule that's overridden on every line in the scope that it applies to. The example is the first.
pub data DeadRule { rule: read Rule, example: Line }

// A route on which some line gets no rule. The example is the first such line.
pub data Gap { origin: State, destination: State, example: Line }

internal fn Conflict.comes_before(self, other: Conflict) -> Bool {
  if @example != other.example { return is_earlier(@example, other.example) }
  if @low.id != other.low.id { return @low.id < other.low.id }
  @high.id < other.high.id
}

internal fn DeadRule.comes_before(self, other: DeadRule) -> Bool {
  if @example != other.example { return is_earlier(@example, other.example) }
  @rule.id < other.rule.id
}

// Lines are in order of date, origin, destination, customer type and product code.
pub fn is_earlier(a: Line, b: Line) -> Bool {
  if a.date != b.date { return a.date < b.date }
  if a.origin != b.origin { return Int(a.origin) < Int(b.origin) }
  if a.destination != b.destination { return Int(a.destination) < Int(b.destination) }
  if a.customer != b.customer { return a.customer < b.customer }
  code_number(a.product) < code_number(b.product)
}
