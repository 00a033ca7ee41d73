// Finds the tax rule for an invoice line, among rules that may leave any of their fields open.

pub module

import ./packing { Day }
import ./product
import ./rule as terms
import ./shortlist { Rank }
import ./tuple_space { Entry, TupleSpace }

pub type CustomerType = terms.CustomerType
pub type Line = terms.Line
pub type Prefix = product.Prefix
pub type PrefixSize = product.PrefixSize
pub type Product = product.Product
pub type Rate = terms.Rate
pub type Rule = terms.Rule
pub type State = terms.State

// A set of rules for one tax, indexed for lookups. To change the rules, make a new book.
//
// A rule's position in `rules` is its rank in `space`.
pub type RuleBook { rules: List<Rule>, space: TupleSpace }

// What the rules say about a line. Only `:winner` gives a rate.
pub type Decision =
  | winner(read Rule)
  // Two of the highest-priority rules: the one with the lowest rate, and the one with the highest.
  | conflict(read Rule, read Rule)
  | no_rule

// Every rule that matches a line and is in force on its date. They're in order of priority, highest
// first, then of rate, lowest first, and then as they were listed.
pub type Explanation { matches: Matches, leader_count: Size }

// Most lines match only a few rules, and those are held in place, to save an allocation.
type Matches = few([read Rule; few_size], FewCount) | many(List<read Rule>)
type FewCount = Int where 0 <= it <= few_size

// The index numbers its slots in 32 bits.
pub const max_rules: Int = tuple_space.max_entries

const few_size = 16

// Up to this many matches are put in order faster by a shortlist than by a sort.
const longest_shortlist = 64

// Takes the unused places, and is never shown to a caller.
const filler = Rule { id: "", priority: 0, rate: 0 }

// Each case holds the id of the rule at fault.
pub type InvalidRule = duplicate_id(Text) | ends_before_it_starts(Text)

InvalidRule is Shown {
  fn text(self) -> Text {
    match self {
      :duplicate_id(id) => "more than one rule has the id {id}"
      :ends_before_it_starts(id) => "the last day of rule {id} is before its first day"
    }
  }
}

pub fn RuleBook.new(take rules: List<Rule>) -> RuleBook fails InvalidRule {
  require rules.size <= max_rules

  validate(rules)

  // With equal priorities in order of rate, tied rules all agree if the first and the last do.
  rules.sort_with(
    (a, b) => a.priority > b.priority or (a.priority == b.priority and a.rate < b.rate)
  )
  space = TupleSpace(rules.map(entry_for))
  RuleBook { rules, space }
}

fn validate(rules: [Rule]) fails InvalidRule {
  var ids = Set<Str>()
  for rule in rules {
    // A report couldn't say which of the two had won.
    if ids.has(rule.id) { fail :duplicate_id(rule.id) }
    ids.add(rule.id)

    // The rule would never apply, and its lines would silently get another's rate.
    if packing.ends_before_it_starts(rule) { fail :ends_before_it_starts(rule.id) }
  }
}

fn entry_for(rule: Rule) -> Entry {
  require not packing.ends_before_it_starts(rule)

  Entry {
    pattern: packing.pattern_of(rule),
    period: packing.period_of(rule),
    priority: rule.priority,
  }
}

// Finds the highest-priority rule that matches the line and is in force on its date. If several tie
// and agree, the winner is the one that was listed first.
pub fn RuleBook.decide(self, line: Line) -> Decision {
  from self
  claim never allocates

  leaders = @space.leaders(packing.key_of(line), packing.day_of(line.date)) else return :no_rule
  settle(@rules[leaders.first], @rules[leaders.last])
}

// Makes the same decision as `decide`, and also finds the rules that were overridden.
pub inline fn RuleBook.explain(self, line: Line) -> Explanation {
  from self

  key = packing.key_of(line)
  day = packing.day_of(line.date)
  var ranks = [Rank(0); few_size]
  count = @space.first_matches(key, day, edit ranks)
  if count == 0 { return Explanation { matches: :many([]), leader_count: 0 } }
  if count > few_size { return @explain_many(key, day, count) }

  // Filling a fixed number of places costs less than mispredicting where a loop ends.
  var few: [read Rule; few_size] = [filler; few_size]
  for k in 0..few_size / 2 { few[k] = @rules[ranks[k]] }
  if count > few_size / 2 {
    for k in few_size / 2..few_size { few[k] = @rules[ranks[k]] }
  }

  Explanation { matches: :few(few, count), leader_count: count_leaders(few[..count]) }
}

fn RuleBook.explain_many(self, key: u64, day: Day, count: Size) -> Explanation {
  var ranks = [Rank(0); longest_shortlist]
  if count > ranks.size { return @explain_ranks(@space.matches(key, day)) }
  _ = @space.first_matches(key, day, edit ranks)
  @explain_ranks(ranks[..count])
}

fn RuleBook.explain_ranks(self, ranks: [Rank]) -> Explanation {
  from self

  var many = List<read Rule>()
  many.reserve(ranks.size)
  for rank in ranks { many.push(@rules[rank]) }

  Explanation { leader_count: count_leaders(many), matches: :many(many) }
}

fn count_leaders(matches: [read Rule]) -> Size {
  require not matches.is_empty()

  var count = 1
  while count < matches.size and matches[count].priority == matches[0].priority { count += 1 }

  count
}

fn Explanation.rules(self) -> [read Rule] {
  match @matches {
    :few(rules, count) => rules[..count]
    :many(rules) => rules
  }
}

pub fn Explanation.decision(self) -> Decision {
  if @leader_count == 0 { :no_rule } else { settle(@rules()[0], @rules()[@leader_count - 1]) }
}

// The rules that share the highest priority: the winner and any that agree with it, or every party
// to a conflict.
pub fn Explanation.leaders(self) -> [read Rule] { @rules()[..@leader_count] }

// The rules that would have applied but for one with a higher priority.
pub fn Explanation.overridden(self) -> [read Rule] { @rules()[@leader_count..] }

fn settle(lowest: Rule, highest: Rule) -> Decision {
  if lowest.rate == highest.rate { :winner(lowest) } else { :conflict(lowest, highest) }
}
