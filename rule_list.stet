// Checks the list of rules that a caller gives for a book, and deals with its repeats.

import ./meaning {
  are_the_repeated_ids, are_valid_allowing_repeats, first_listings, has_days, has_id, is_ambiguous,
  is_repeated,
}
import ./packing
import ./rule { Field, Rule }
import ./tuple_space { max_entries }

// Each case holds the id of the rule at fault. A duplicate id is one that two different rules have,
// and comes with the first field in which this rule differs from the first with that id.
pub type InvalidRule = duplicate_id(Text, Field) | ends_before_it_starts(Text)

InvalidRule is Shown {
  fn text(self) -> Text {
    match self {
      :duplicate_id(id, field) => "two rules with the id {id} differ in {field.name}"
      :ends_before_it_starts(id) => "the last day of rule {id} is before its first day"
    }
  }
}

// Fails for the first rule that's at fault. One pass does both jobs, since both look up each id.
pub fn validate_and_find_repeated_ids(rules: [Rule]) -> List<Text> fails InvalidRule {
  require rules.size <= max_entries
  claim succeeds == are_valid_allowing_repeats(rules)
  claim if fails :duplicate_id(id, _) { is_ambiguous(id, rules) }
  claim if fails :ends_before_it_starts(id) {
    rules.any(rule => rule.id == id and not has_days(rule))
  }

  claim if succeeds { are_the_repeated_ids(result, rules) }

  var first_places = Map<Str, Size>(), repeated_ids = List<Text>()
  for at, rule in rules {
    invariant every id: Text {
      if first_places.get(id) is some(place) { place < at and rules[place].id == id }
    }

    invariant every i in 0..at {
      has_days(rules[i])
        and first_places.get(rules[i].id) is some(place)
        and rules[place] == rules[i]
    }

    invariant every id: Text { repeated_ids.has(id) == is_repeated(id, rules[..at]) }

    first = first_places.get_or_insert(rule.id, at)

    // Keeping just one of the two would let the list's order pick a rate, or hide a conflict.
    if rules[first].first_difference(rule) is some(field) { fail :duplicate_id(rule.id, field) }

    // The rule would never apply, and its lines would silently get another's rate.
    if packing.ends_before_it_starts(rule) { fail :ends_before_it_starts(rule.id) }
    if first < at { repeated_ids.push(rule.id) }
  }

  repeated_ids.sort()
  repeated_ids.dedup()
  repeated_ids
}

pub fn without_repeats(rules: [Rule]) -> List<Rule> {
  require rules.size <= max_entries
  claim result == first_listings(rules)

  var ids = Set<Str>(), kept = List<Rule>()
  for at, rule in rules {
    // What's kept is the first listing of each id that's been seen.
    invariant kept == first_listings(rules[..at]) and ids.size <= at
    invariant every id: Text { ids.has(id) == has_id(rules[..at], id) }

    if ids.add(rule.id) { kept.push(rule) }
  }

  kept
}
