// Audits a list of rules over a scope, without trying its lines. Each rule is a region of the
// scope's grid, and each finding comes from asking what some regions leave uncovered of another.

import ./findings { Audit, Conflict, DeadRule, Gap, is_earlier }
import ./grid { Grid }
import ./region { Coordinate, Region }
import ./rule { Rule }
import ./scope { InvalidScope, Scope }
import ./union { Union }

// What the first `count` rules cover between them.
type HigherRules { count: Size = 0, union: Union = Union() }

// The rules have to be in a book's order: highest priority first, and then lowest rate first.
pub fn audit(rules: [Rule], scope: Scope) -> Audit fails InvalidScope {
  from rules

  if scope.fault() is some(fault) { fail fault }

  grid = Grid(scope)
  regions = rules.map(rule => grid.region_of(rule))
  Audit {
    conflicts: find_conflicts(rules, regions, grid),
    dead_rules: find_dead_rules(rules, regions, grid),
    gaps: find_gaps(regions, grid),
  }
}

// Returns what the higher rules cover in and around this rule's region. The ranks have to ascend
// from one call to the next.
fn HigherRules.over(edit self, rank: Size, rules: [Rule], regions: [Region]) -> List<Region> {
  require @count <= rank < rules.size, regions.size == rules.size

  var count = @count
  while count < rank and rules[count].priority > rules[rank].priority { count += 1 }
  @union.add(regions[@count..count])
  @count = count

  regions[rank].met_by(@union.regions)
}

fn find_conflicts(rules: [Rule], regions: [Region], grid: Grid) -> List<Conflict> {
  from rules
  require regions.size == rules.size

  var conflicts = List<Conflict>(), higher = HigherRules {}
  for low, region in regions {
    rivals = rivals_of(low, rules, regions)
    if rivals.is_empty() { continue }

    // One search rules out all of a dead rule's pairs.
    overriders = higher.over(low, rules, regions)
    if region.first_uncovered(overriders) is none { continue }

    for high in rivals {
      point = region.overlap(regions[high]).first_uncovered(overriders) else continue
      conflicts.push(Conflict { low: rules[low], high: rules[high], example: grid.line_at(point) })
    }
  }

  conflicts.sort_with((a, b) => a.comes_before(b))
  conflicts
}

// Returns the ranks of the rules that tie with this one, meet it, and have a higher rate.
fn rivals_of(rank: Size, rules: [Rule], regions: [Region]) -> List<Size> {
  require rank < rules.size, regions.size == rules.size

  var rivals = List<Size>()
  for other in rank + 1..rules.size {
    if rules[other].priority != rules[rank].priority { break }
    if regions[other].meets(regions[rank]) and rules[other].rate != rules[rank].rate {
      rivals.push(other)
    }
  }

  rivals
}

fn find_dead_rules(rules: [Rule], regions: [Region], grid: Grid) -> List<DeadRule> {
  from rules
  require regions.size == rules.size

  var dead_rules = List<DeadRule>(), higher = HigherRules {}
  for rank, region in regions {
    if not region.is_empty() and region.first_uncovered(higher.over(rank, rules, regions)) is none {
      dead_rules.push(DeadRule { rule: rules[rank], example: grid.line_at(region.start) })
    }
  }

  dead_rules.sort_with((a, b) => a.comes_before(b))
  dead_rules
}

fn find_gaps(regions: [Region], grid: Grid) -> List<Gap> {
  var gaps = List<Gap>(), all_rules = Union()
  all_rules.add(regions)
  for origin in 0..grid.origin_count() {
    for destination in 0..grid.destination_count() {
      route = grid.route(Coordinate(origin), Coordinate(destination))
      example = grid.line_at(route.first_uncovered(all_rules.regions) else continue)
      gaps.push(Gap { origin: example.origin, destination: example.destination, example })
    }
  }

  gaps.sort_with((a, b) => is_earlier(a.example, b.example))
  gaps
}
