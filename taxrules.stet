// Finds the tax rule for an invoice line, among rules that may leave any of their fields open.

pub module

import ./packing
import ./product
import ./rule as terms
import ./tuple_space { Entry, TupleSpace }

pub type CustomerType = terms.CustomerType
pub type Line = terms.Line
pub type Prefix = product.Prefix
pub type PrefixSize = product.PrefixSize
pub type Product = product.Product
pub type Rate = terms.Rate
pub type Rule = terms.Rule
pub type State = terms.State

// A set of rules for one tax, indexed for lookups. To change the rules, make a new book.
//
// A rule's position in `rules` is its rank in `space`.
pub type RuleBook { rules: List<Rule>, space: TupleSpace }

// What the rules say about a line. Only `:winner` gives a rate.
pub type Decision =
  | winner(read Rule)
  // Two of the highest-priority rules: the one with the lowest rate, and the one with the highest.
  | conflict(read Rule, read Rule)
  | no_rule

// Each case holds the id of the rule at fault.
pub type InvalidRule = duplicate_id(Text) | ends_before_it_starts(Text)

InvalidRule is Shown {
  fn text(self) -> Text {
    match self {
      :duplicate_id(id) => "more than one rule has the id {id}"
      :ends_before_it_starts(id) => "the last day of rule {id} is before its first day"
    }
  }
}

pub fn RuleBook.new(take rules: List<Rule>) -> RuleBook fails InvalidRule {
  validate(rules)

  // With equal priorities in order of rate, tied rules all agree if the first and the last do.
  rules.sort_with(
    (a, b) => a.priority > b.priority or (a.priority == b.priority and a.rate < b.rate)
  )
  space = TupleSpace(rules.map(entry_for))
  RuleBook { rules, space }
}

fn validate(rules: [Rule]) fails InvalidRule {
  var ids = Set<Text>()
  for rule in rules {
    // A report couldn't say which of the two had won.
    if ids.has(rule.id) { fail :duplicate_id(rule.id) }
    ids.add(rule.id)

    // The rule would never apply, and its lines would silently get another's rate.
    if rule.first_day is some(first) and rule.last_day is some(last) and last < first {
      fail :ends_before_it_starts(rule.id)
    }
  }
}

fn entry_for(rule: Rule) -> Entry {
  Entry {
    pattern: packing.pattern_of(rule),
    period: packing.period_of(rule),
    priority: rule.priority,
  }
}

// Finds the highest-priority rule that matches the line and is in force on its date. If several tie
// and agree, the winner is the one that was listed first.
pub fn RuleBook.decide(self, line: Line) -> Decision {
  from self
  claim never allocates

  leaders = @space.leaders(packing.key_of(line), packing.day_of(line.date)) else return :no_rule
  settle(@rules[leaders.first], @rules[leaders.last])
}

fn settle(lowest: Rule, highest: Rule) -> Decision {
  if lowest.rate == highest.rate { :winner(lowest) } else { :conflict(lowest, highest) }
}
