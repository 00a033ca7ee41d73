// Finds the tax rule for an invoice line, among rules that may leave any of their fields open.

pub module

must not panic
must terminate
must be proved

part matches, proofs/taxrules

import csv
import ./audit
import ./findings
import ./meaning {
  applies, are_the_repeated_ids, are_valid_allowing_repeats, are_valid_and_distinct, first_listings,
  has_days, has_id, is_ambiguous, is_listed_before, is_overridden, is_repeated, leads,
}
import ./packing { Day }
import ./product
import ./rule as terms
import ./rule_list
import ./scope as scopes
import ./sheet
import ./shortlist { Rank, is_ascending, no_rank }
import ./tuple_space { Entry, TupleSpace }

pub type Audit = findings.Audit
pub type Condition<T> = terms.Condition<T>
pub type Conflict = findings.Conflict
pub type CustomerType = terms.CustomerType
pub type DeadRule = findings.DeadRule
pub type Field = terms.Field
pub type Gap = findings.Gap
pub type InvalidRule = rule_list.InvalidRule
pub type InvalidScope = scopes.InvalidScope
pub type Line = terms.Line
pub type Prefix = product.Prefix
pub type PrefixSize = product.PrefixSize
pub type Product = product.Product
pub type Rate = terms.Rate
pub type Rule = terms.Rule
pub type Scope = scopes.Scope
pub type State = terms.State

// Reads a sheet that has a column for each field of a rule, where an empty cell is an open field.
// Any other column is refused, unless its exact name is in `comments`. If no decimal mark is given,
// it's a point, but a rate such as 1.500 is refused between semicolons, where it may mean 1500.
pub fn load_rules(
  text: Str,
  separator: csv.Separator,
  comments: [Str] = [],
  decimal_mark: csv.DecimalMark? = none,
) -> List<Rule> fails csv.ParseError | csv.RecordError {
  sheet.load_rules(text, separator, comments, decimal_mark)
}

// A set of rules for one tax, indexed for lookups. To change the rules, make a new book.
//
// A rule's position in `rules` is its rank in `space`.
pub type RuleBook {
  rules: List<Rule>,
  space: TupleSpace,
  // Each id that was listed more than once, in order byte by byte.
  pub readonly repeated_ids: List<Text>,
} where space.size() == rules.size
  claim @rules.sorted((a, b) => is_listed_before(a, b))
  claim are_valid_and_distinct(@rules)
  claim @space.entries.size == @rules.size
    and every rank, rule in @rules { stands_for(@space.entries[rank], rule) }

// The index numbers its slots in 32 bits.
pub const max_rules: Int = tuple_space.max_entries

// A rule that's listed more than once is kept in its first place.
// Two different rules can't share an id.
pub fn RuleBook.new(take rules: List<Rule>) -> RuleBook fails InvalidRule {
  require rules.size <= max_rules
  claim succeeds == are_valid_allowing_repeats(rules)
  claim if fails :duplicate_id(id, _) { is_ambiguous(id, rules) }
  claim if fails :ends_before_it_starts(id) {
    rules.any(rule => rule.id == id and not has_days(rule))
  }

  claim if succeeds { result.is_built_from(rules) }
  claim terminates

  repeated_ids = rule_list.validate_and_find_repeated_ids(rules)

  // Whether or not repeats have to be removed, what's left is the first listing of each id.
  proof the_first_listings_are_valid(rules)
  proof only_repeats_are_passed_over(rules)
  if not repeated_ids.is_empty() { rules = rule_list.without_repeats(rules) }
  rules.sort_with((a, b) => comes_before(a, b))
  space = space_for(rules)
  RuleBook { rules, space, repeated_ids }
}

// Finds the highest-priority rule that matches the line and is in force on its date. If several tie
// and agree, the winner is the one that was listed first.
pub fn RuleBook.decide(self, line: Line) -> Decision {
  from self
  claim result.is_right(@contents(), line)
  claim terminates
  claim never allocates

  leaders = @space.leaders(packing.key_of(line), packing.day_of(line.date)) else return :no_rule
  settle(@rules[leaders.first], @rules[leaders.last])
}

// Makes the same decision as `decide`, and also finds the rules that were overridden.
pub inline fn RuleBook.explain(self, line: Line) -> Explanation {
  from self
  claim result.leaders() == @contents().filter(rule => leads(rule, @contents(), line))
  claim result.overridden() == @contents().filter(rule => is_overridden(rule, @contents(), line))
  claim result.decision() == @decide(line)
  claim terminates

  key = packing.key_of(line)
  day = packing.day_of(line.date)
  explanation = @list_matches(key, day)
  proof the_leaders_come_first(self, line, explanation)
  proof both_searches_agree(self, key, day, explanation)
  explanation
}

// Finds every conflict, dead rule and gap in the scope. It fails if the scope has no lines.
pub fn RuleBook.audit(self, scope: Scope) -> Audit fails InvalidScope {
  from self
  claim succeeds == any line: Line { scope.has(line) }
  claim if succeeds { result.is_right(@contents(), scope) }
  claim terminates

  proof scopes.only_an_empty_scope_has_a_fault(scope)
  audit.audit(@rules, scope)
}

// What the rules say about a line. Only `:winner` gives a rate.
pub type Decision =
  | winner(read Rule)
  // Two of the highest-priority rules: the one with the lowest rate, and the one with the highest.
  | conflict(read Rule, read Rule)
  | no_rule

// Every rule that matches a line and is in force on its date. They're in order of priority, highest
// first, then of rate, lowest first, and then as they were listed.
pub type Explanation { matches: Matches, leader_count: Size } where leader_count <= matches.size()

pub fn Explanation.decision(self) -> Decision {
  if @leader_count == 0 { :no_rule } else { settle(@rules()[0], @rules()[@leader_count - 1]) }
}

// The rules that share the highest priority: the winner and any that agree with it, or every party
// to a conflict.
pub fn Explanation.leaders(self) -> [read Rule] { @rules()[..@leader_count] }

// The rules that would have applied but for one with a higher priority.
pub fn Explanation.overridden(self) -> [read Rule] { @rules()[@leader_count..] }

// With equal priorities in order of rate, tied rules all agree if the first and the last do.
fn comes_before(a: Rule, b: Rule) -> Bool {
  a.priority > b.priority or (a.priority == b.priority and a.rate < b.rate)
}

// This is apart from `RuleBook.new`, among whose many facts `stet add` can't prove these calls
// safe.
fn space_for(rules: [Rule]) -> TupleSpace {
  proved require rules.size <= max_rules, rules.sorted((a, b) => is_listed_before(a, b))
  proved require every rule in rules { not packing.ends_before_it_starts(rule) }
  claim result.size() == rules.size
  claim result.entries.size == rules.size
    and every rank, rule in rules { stands_for(result.entries[rank], rule) }

  TupleSpace(rules.map(rule => entry_for(rule)))
}

fn entry_for(rule: Rule) -> Entry {
  require not packing.ends_before_it_starts(rule)
  claim stands_for(result, rule)

  Entry {
    pattern: packing.pattern_of(rule),
    period: packing.period_of(rule),
    priority: rule.priority,
  }
}

fn settle(lowest: Rule, highest: Rule) -> Decision {
  if lowest.rate == highest.rate { :winner(lowest) } else { :conflict(lowest, highest) }
}

// The book's rules, in the order that `explain` lists them.
pub spec fn RuleBook.contents(self) -> [Rule] { @rules }

// The book has just these rules, once each, and those that tie are in the order they first appear.
pub spec fn RuleBook.is_built_from(self, rules: [Rule]) -> Bool {
  are_valid_allowing_repeats(rules)
    and is_permutation(@rules, first_listings(rules))
    and keeps_ties(@rules, first_listings(rules), (a, b) => is_listed_before(a, b))
    and are_the_repeated_ids(@repeated_ids, rules)
}

// The decision is the one that these rules call for.
pub spec fn Decision.is_right(self, rules: [Rule], line: Line) -> Bool {
  match self {
    :no_rule => every rule in rules { not applies(rule, line) }
    :winner(winner) => span_the_leaders(winner, winner, rules, line)
    :conflict(low, high) => low.rate < high.rate and span_the_leaders(low, high, rules, line)
  }
}

// Both are among the highest-priority rules for the line, and have their lowest and highest rates.
pub spec fn span_the_leaders(low: Rule, high: Rule, rules: [Rule], line: Line) -> Bool {
  rules.has(low)
    and leads(low, rules, line)
    and rules.has(high)
    and leads(high, rules, line)
    and every rule in rules {
      if leads(rule, rules, line) { low.rate <= rule.rate <= high.rate }
    }
}
