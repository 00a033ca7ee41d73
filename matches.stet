// How `explain` gathers a line's matches, and how an explanation holds them.

part of taxrules

// Most lines match only a few rules, and those are held in place, to save an allocation.
type Matches = few([read Rule; few_size], FewCount) | many(List<read Rule>)
type FewCount = Int where 0 <= it <= few_size

const few_size = 16

// Up to this many matches are put in order faster by a shortlist than by a sort.
const longest_shortlist = 64

// Takes the unused places, and is never shown to a caller.
const filler = Rule { id: "", priority: 0, rate: 0 }

inline fn RuleBook.list_matches(self, key: u64, day: Day) -> Explanation {
  claim @is_listed(@space.scan(key, day), result)

  var ranks = [Rank(0); few_size]
  count = @space.first_matches(key, day, edit ranks)

  // Ruling out an empty book here lets the compiler drop the bounds checks below.
  if count == 0 or @rules.is_empty() { return Explanation { matches: :many([]), leader_count: 0 } }
  if count > few_size { return @explain_many(key, day, count) }

  // Filling a fixed number of places costs less than mispredicting where a loop ends.
  var few: [read Rule; few_size] = [filler; few_size]
  for k in 0..few_size / 2 { few[k] = @rules[ranks[k]] }
  if count > few_size / 2 {
    for k in few_size / 2..few_size { few[k] = @rules[ranks[k]] }
  }

  Explanation { matches: :few(few, count), leader_count: count_leaders(few[..count]) }
}

fn RuleBook.explain_many(self, key: u64, day: Day, count: Size) -> Explanation {
  proved require count > 0, count == @space.scan(key, day).size
  claim @is_listed(@space.scan(key, day), result)

  var ranks = [Rank(0); longest_shortlist]
  if count > ranks.size { return @explain_ranks(@space.matches(key, day)) }
  _ = @space.first_matches(key, day, edit ranks)
  @explain_ranks(ranks[..count])
}

fn RuleBook.explain_ranks(self, ranks: [Rank]) -> Explanation {
  from self
  proved require not ranks.is_empty(), every rank in ranks { rank < @rules.size }
  claim @is_listed(ranks, result)

  var many = List<read Rule>()
  many.reserve(ranks.size)
  for rank in ranks { many.push(@rules[rank]) }

  Explanation { leader_count: count_leaders(many), matches: :many(many) }
}

fn count_leaders(matches: [read Rule]) -> Size {
  require not matches.is_empty()
  claim result <= matches.size
  claim counts_leaders(result, matches)

  var count = 1
  while count < matches.size and matches[count].priority == matches[0].priority { count += 1 }

  count
}

fn Explanation.rules(self) -> [read Rule] { @matches.rules() }

fn Matches.size(self) -> Size {
  match self {
    :few(_, count) => count
    :many(rules) => rules.size
  }
}

fn Matches.rules(self) -> [read Rule] {
  match self {
    :few(rules, count) => rules[..count]
    :many(rules) => rules
  }
}
