// Audits a list of rules over a scope, without trying its lines. Each rule is a region of the
// scope's grid, and each finding comes from asking what some regions leave uncovered of another.

import ./findings { Audit, Gap, is_earlier }
import ./grid { Grid }
import ./region { Coordinate, Region }
import ./rule { Rule }
import ./scope { InvalidScope, Scope }

// The rules and their regions are in the same order.
type Auditor { rules: [Rule], grid: Grid, regions: List<Region> }

pub fn audit(rules: [Rule], scope: Scope) -> Audit fails InvalidScope {
  if scope.fault() is some(fault) { fail fault }

  grid = Grid(scope)
  auditor = Auditor { rules, regions: rules.map(rule => grid.region_of(rule)), grid }
  Audit { gaps: auditor.gaps() }
}

fn Auditor.gaps(self) -> List<Gap> {
  var gaps = List<Gap>()
  for origin in 0..@grid.origin_count() {
    for destination in 0..@grid.destination_count() {
      route = @grid.route(Coordinate(origin), Coordinate(destination))
      example = @grid.line_at(route.first_uncovered(@regions) else continue)
      gaps.push(Gap { origin: example.origin, destination: example.destination, example })
    }
  }

  gaps.sort_with((a, b) => is_earlier(a.example, b.example))
  gaps
}
