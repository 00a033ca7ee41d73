// Audits a list of rules over a scope, without trying its lines. Each rule is a region of the
// scope's grid, and each finding comes from asking what some regions leave uncovered of another.

part proofs/audit

import ./findings {
  Audit, Conflict, DeadRule, Gap, are_the_conflicts, are_the_dead_rules, are_the_gaps,
  has_no_pair_twice, has_no_route_twice, has_no_rule, has_no_rule_twice, is_dead, is_earlier,
  is_listed_if_it_clashes, never_clash,
}
import ./grid { Grid, points_are_ordered_as_lines }
import ./meaning { applies, are_valid_and_distinct, is_listed_before, leads }
import ./product { numbers_tell_codes_apart }
import ./region { Coordinate, Point, Region, destination_axis, is_covered, origin_axis, precedes }
import ./rule { Line, Rule }
import ./scope { InvalidScope, Scope }
import ./search { first_uncovered, is_first_uncovered }
import ./union { Union }

// What the first `count` rules cover between them.
type HigherRules { count: Size = 0, union: Union = Union() }

// The rules have to be in a book's order: highest priority first, and then lowest rate first.
pub fn audit(rules: [Rule], scope: Scope) -> Audit fails InvalidScope {
  from rules
  proved require are_in_book_order(rules)
  claim succeeds == (scope.fault() is none)
  claim if succeeds { result.is_right(rules, scope) }

  if scope.fault() is some(fault) { fail fault }

  grid = Grid(scope)
  regions = rules.map(rule => grid.region_of(rule))
  Audit {
    conflicts: find_conflicts(rules, regions, grid),
    dead_rules: find_dead_rules(rules, regions, grid),
    gaps: find_gaps(proof_only(rules), regions, grid),
  }
}

// Takes in every rule that outranks this one. The ranks have to ascend from one call to the next.
fn HigherRules.lower_to(edit self, rank: Size, rules: [Rule], regions: [Region]) {
  require @count <= rank < rules.size, regions.size == rules.size
  proved require are_in_book_order(rules), @are_above(rank, rules, regions)
  claim @are_above(rank, rules, regions)
  claim override(@union.added, rank, rules, regions)

  var count = @count
  while count < rank and rules[count].priority > rules[rank].priority { count += 1 }
  @union.add(regions[@count..count])
  @count = count
}

fn find_conflicts(rules: [Rule], regions: [Region], grid: Grid) -> List<Conflict> {
  from rules
  require regions.size == rules.size
  proved require are_in_book_order(rules), are_laid_out(rules, regions, grid)
  claim are_the_conflicts(result, rules, grid.scope)

  var conflicts = List<Conflict>(), higher = HigherRules {}
  for low, region in regions {
    invariant higher.count <= low and (low == rules.size or higher.are_above(low, rules, regions))
    invariant every pair in conflicts { pair.is_right(rules, grid.scope) }
    invariant every pair in conflicts {
      every rank in low..rules.size { pair.low.id != rules[rank].id }
    }

    invariant every rank in 0..low {
      every high in rules {
        is_listed_if_it_clashes(rules[rank], high, conflicts, rules, grid.scope)
      }
    }

    invariant has_no_pair_twice(conflicts)

    rivals = rivals_of(low, rules, regions)
    proof only_rivals_clash(low, rivals, rules, regions, grid)
    if rivals.is_empty() { continue }

    higher.lower_to(low, rules, regions)
    spec overriders = higher.union.added

    // One search rules out all of a dead rule's pairs.
    first_led = first_uncovered(region, edit higher.union)
    proof the_search_finds_a_dead_rule(low, first_led, overriders, rules, regions, grid)
    if first_led is none { continue }

    spec earlier = conflicts
    for at, high in rivals {
      invariant higher.union.added == overriders and higher.are_above(low, rules, regions)
      invariant earlier.is_prefix_of(conflicts)
      invariant every pair in conflicts { pair.is_right(rules, grid.scope) }
      invariant every k in earlier.size..conflicts.size {
        conflicts[k].low == rules[low]
          and every later in at..rivals.size { conflicts[k].high.id != rules[rivals[later]].id }
      }

      invariant every k in 0..at {
        is_listed_if_it_clashes(rules[low], rules[rivals[k]], conflicts, rules, grid.scope)
      }

      invariant has_no_pair_twice(conflicts)

      found = first_uncovered(region.overlap(regions[high]), edit higher.union)
      proof the_search_finds_a_conflict(low, high, found, overriders, rules, regions, grid)
      point = found else continue
      conflicts.push(Conflict { low: rules[low], high: rules[high], example: grid.line_at(point) })
    }
  }

  proof lines_are_ordered()
  conflicts.sort_with((a, b) => a.comes_before(b))
  conflicts
}

// Returns the ranks of the rules that tie with this one, meet it, and have a higher rate.
fn rivals_of(rank: Size, rules: [Rule], regions: [Region]) -> List<Size> {
  require rank < rules.size, regions.size == rules.size
  claim are_the_rivals(result, rank, rules, regions)

  var rivals = List<Size>()
  for other in rank + 1..rules.size {
    if rules[other].priority != rules[rank].priority { break }
    if regions[other].meets(regions[rank]) and rules[other].rate != rules[rank].rate {
      rivals.push(other)
    }
  }

  rivals
}

fn find_dead_rules(rules: [Rule], regions: [Region], grid: Grid) -> List<DeadRule> {
  from rules
  require regions.size == rules.size
  proved require are_in_book_order(rules), are_laid_out(rules, regions, grid)
  claim are_the_dead_rules(result, rules, grid.scope)

  var dead_rules = List<DeadRule>(), higher = HigherRules {}
  for rank, region in regions {
    invariant higher.count <= rank
      and (rank == rules.size or higher.are_above(rank, rules, regions))
    invariant every dead in dead_rules { dead.is_right(rules, grid.scope) }
    invariant every dead in dead_rules {
      every later in rank..rules.size { dead.rule.id != rules[later].id }
    }

    invariant every k in 0..rank {
      if is_dead(rules[k], rules, grid.scope) {
        any dead in dead_rules { dead.rule == rules[k] }
      }
    }

    invariant has_no_rule_twice(dead_rules)

    higher.lower_to(rank, rules, regions)
    spec overriders = higher.union.added
    first_led = first_uncovered(region, edit higher.union)
    proof the_search_finds_a_dead_rule(rank, first_led, overriders, rules, regions, grid)
    if first_led is none and not region.is_empty() {
      dead_rules.push(DeadRule { rule: rules[rank], example: grid.line_at(region.start) })
    }
  }

  proof lines_are_ordered()
  dead_rules.sort_with((a, b) => a.comes_before(b))
  dead_rules
}

fn find_gaps(rules: ProofOnly<List<Rule>>, regions: [Region], grid: Grid) -> List<Gap> {
  proved require are_laid_out(rules, regions, grid)
  claim are_the_gaps(result, rules, grid.scope)

  var gaps = List<Gap>(), all_rules = Union()
  all_rules.add(regions)
  for origin in 0..grid.origin_count() {
    for destination in 0..grid.destination_count() {
      invariant all_rules.added == regions
      invariant are_the_gaps_before(origin, destination, gaps, rules, grid)

      route = grid.route(Coordinate(origin), Coordinate(destination))
      found = first_uncovered(route, edit all_rules)
      proof the_search_finds_a_gap(
        Coordinate(origin),
        Coordinate(destination),
        found,
        rules,
        regions,
        grid,
      )
      example = grid.line_at(found else continue)
      gaps.push(Gap { origin: example.origin, destination: example.destination, example })
    }
  }

  gaps.sort_with((a, b) => is_earlier(a.example, b.example))
  gaps
}
