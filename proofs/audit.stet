// Carries what's proved of regions and points over to rules and lines.

part of audit

spec fn are_in_book_order(rules: [Rule]) -> Bool {
  are_valid_and_distinct(rules) and rules.sorted((a, b) => is_listed_before(a, b))
}

// Each rule's region has just the points of the lines in the scope that it applies to.
spec fn are_laid_out(rules: [Rule], regions: [Region], grid: Grid) -> Bool {
  opaque

  claim if result { regions.size == rules.size and grid.lays_out(grid.scope) }

  grid.lays_out(grid.scope) and regions.size == rules.size and every rank, region in regions {
    every point: Point {
      (not region.has(point) or grid.whole().has(point)) and every line: Line {
        if grid.has_at(point, line) { region.has(point) == applies(rules[rank], line) }
      }
    }
  }
}

spec fn HigherRules.are_above(self, rank: Int, rules: [Rule], regions: [Region]) -> Bool {
  @count <= rank < rules.size
    and regions.size == rules.size
    and (every other in 0..@count { rules[other].priority > rules[rank].priority })
    and @union.added == regions[..@count]
}

// Within this rule's region, they cover just what the higher rules do.
spec fn override(overriders: [Region], rank: Size, rules: [Rule], regions: [Region]) -> Bool {
  opaque

  rank < rules.size and regions.size == rules.size and every point: Point {
    if regions[rank].has(point) {
      is_covered(point, overriders) == any other, region in regions {
        rules[other].priority > rules[rank].priority and region.has(point)
      }
    }
  }
}

proof fn a_rule_leads_where_its_uncovered(
  rank: Size,
  overriders: [Region],
  rules: [Rule],
  regions: [Region],
  grid: Grid,
) {
  require rank < rules.size,
    are_laid_out(rules, regions, grid),
    override(overriders, rank, rules, regions)
  claim every point: Point {
    every line: Line {
      if grid.has_at(point, line) {
        leads(rules[rank], rules, line)
          == (regions[rank].has(point) and not is_covered(point, overriders))
      }
    }
  }
}

proof fn the_search_finds_a_dead_rule(
  rank: Size,
  found: Point?,
  overriders: [Region],
  rules: [Rule],
  regions: [Region],
  grid: Grid,
) {
  require rank < rules.size,
    are_laid_out(rules, regions, grid),
    override(overriders, rank, rules, regions)
  require is_first_uncovered(found, regions[rank], overriders)

  spec region = regions[rank]
  spec is_all_covered = found is none
  claim if is_all_covered {
    every high in rules { never_clash(rules[rank], high, rules, grid.scope) }
  }

  claim if is_all_covered and not region.is_empty() {
    grid.whole().has(region.start)
      and DeadRule { rule: rules[rank], example: grid.line_at(region.start) }.is_right(
        rules, grid.scope,
      )
  } else {
    not is_dead(rules[rank], rules, grid.scope)
  }

  a_rule_leads_where_its_uncovered(rank, overriders, rules, regions, grid)
  if found is some(point) {
    prove grid.scope.has(grid.line_at(point)) and leads(rules[rank], rules, grid.line_at(point))
  }
}

spec fn is_rival(other: Int, rank: Size, rules: [Rule], regions: [Region]) -> Bool {
  rank < other < rules.size
    and regions.size == rules.size
    and rules[other].priority == rules[rank].priority
    and rules[other].rate != rules[rank].rate
    and regions[other].meets(regions[rank])
}

spec fn are_the_rivals(rivals: [Size], rank: Size, rules: [Rule], regions: [Region]) -> Bool {
  rivals.strictly_sorted((a, b) => a < b)
    and (every other in rivals { is_rival(other, rank, rules, regions) })
    and every other in 0..rules.size {
      if are_in_book_order(rules) and is_rival(other, rank, rules, regions) {
        any each in rivals { each == other }
      }
    }
}

proof fn only_rivals_clash(
  low: Size,
  rivals: [Size],
  rules: [Rule],
  regions: [Region],
  grid: Grid,
) {
  require low < rules.size, are_in_book_order(rules), are_laid_out(rules, regions, grid)
  require are_the_rivals(rivals, low, rules, regions)
  claim every high in rules {
    never_clash(rules[low], high, rules, grid.scope) or any rival in rivals { rules[rival] == high }
  }
}

proof fn the_search_finds_a_conflict(
  low: Size,
  high: Size,
  found: Point?,
  overriders: [Region],
  rules: [Rule],
  regions: [Region],
  grid: Grid,
) {
  require are_in_book_order(rules), are_laid_out(rules, regions, grid)
  require is_rival(high, low, rules, regions), override(overriders, low, rules, regions)
  require is_first_uncovered(found, regions[low].overlap(regions[high]), overriders)
  claim if found is some(point) {
    grid.whole().has(point)
      and Conflict { low: rules[low], high: rules[high], example: grid.line_at(point) }.is_right(
        rules, grid.scope,
      )
  } else {
    never_clash(rules[low], rules[high], rules, grid.scope)
  }

  a_rule_leads_where_its_uncovered(low, overriders, rules, regions, grid)
}

proof fn the_search_finds_a_gap(
  origin: Coordinate,
  destination: Coordinate,
  found: Point?,
  rules: [Rule],
  regions: [Region],
  grid: Grid,
) {
  require origin < grid.origin_count(), destination < grid.destination_count()
  require are_laid_out(rules, regions, grid)
  require is_first_uncovered(found, grid.route(origin, destination), regions)
  claim if found is some(point) {
    example = grid.line_at(point)
    grid.point_of(example)[origin_axis] == origin
      and grid.point_of(example)[destination_axis] == destination
      and Gap { origin: example.origin, destination: example.destination, example }.is_right(
        rules, grid.scope,
      )
  } else {
    every line: Line {
      if grid.scope.has(line)
          and grid.point_of(line)[origin_axis] == origin
          and grid.point_of(line)[destination_axis] == destination {
        not has_no_rule(line, rules)
      }
    }
  }

  a_line_has_a_rule_where_its_covered(rules, regions, grid)
}

proof fn a_line_has_a_rule_where_its_covered(rules: [Rule], regions: [Region], grid: Grid) {
  require are_laid_out(rules, regions, grid)
  claim every point: Point {
    every line: Line {
      if grid.has_at(point, line) { has_no_rule(line, rules) == not is_covered(point, regions) }
    }
  }
}

spec fn is_on_an_earlier_route(point: Point, origin: Int, destination: Int) -> Bool {
  point[origin_axis] < origin
    or (point[origin_axis] == origin and point[destination_axis] < destination)
}

spec fn are_the_gaps_before(
  origin: Int,
  destination: Int,
  gaps: [Gap],
  rules: [Rule],
  grid: Grid,
) -> Bool {
  has_no_route_twice(gaps)
    and (every gap in gaps {
      gap.is_right(rules, grid.scope)
        and is_on_an_earlier_route(grid.point_of(gap.example), origin, destination)
    })
    and every line: Line {
      if grid.scope.has(line)
          and has_no_rule(line, rules)
          and is_on_an_earlier_route(grid.point_of(line), origin, destination) {
        any gap in gaps { gap.is_route_of(line) }
      }
    }
}

pub proof fn lines_are_ordered() {
  claim every a: Line {
    every b: Line { a == b or is_earlier(a, b) or is_earlier(b, a) }
  } by {
    numbers_tell_codes_apart(a.product, b.product)
  }
}
