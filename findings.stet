// What an audit returns.

import ./product { code_number }
import ./rule { Line, State }

// Each list is in the order of its examples.
pub data Audit { gaps: List<Gap> }

// A route on which some line gets no rule. The example is the first such line.
pub data Gap { origin: State, destination: State, example: Line }

// Lines are in order of date, origin, destination, customer type and product code.
pub fn is_earlier(a: Line, b: Line) -> Bool {
  if a.date != b.date { return a.date < b.date }
  if a.origin != b.origin { return Int(a.origin) < Int(b.origin) }
  if a.destination != b.destination { return Int(a.destination) < Int(b.destination) }
  if a.customer != b.customer { return a.customer < b.customer }
  code_number(a.product) < code_number(b.product)
}
