import taxrules { Condition, InvalidScope, Line, Product, Rule, RuleBook, Scope, State, load_rules }
import ./helpers { code, date, sheet_of }

const general = "general,10,18,,,,,,\n"
const health = general + "medicines,30,9.5,,,,3004,,\nhospitals,30,0,,,3,,,\n"

fn codes(texts: [Str]) -> Condition<List<Product>> { :given(texts.map(text => code(text))) }

fn days(first: Str, last: Str) -> Scope { Scope { first_day: date(first), last_day: date(last) } }

const all_of_2027 = days("2027-01-01", "2027-12-31")
const sp_to_ba = Scope { ..all_of_2027, origins: :given([:sp]), destinations: :given([:ba]) }

fn letters(state: State) -> Text { state.name.upper_ascii() }

fn cells(line: Line) -> Text {
  "{letters(line.origin)},{letters(line.destination)},{line.customer},{line.product},{line.date}"
}

// Audits the rules in these rows of a sheet, and describes each finding.
fn findings(rows: Str, scope: Scope) -> List<Text> {
  rules = load_rules(sheet_of(rows), ',')
  (book, reversed) = (RuleBook(rules), RuleBook(rules.reversed()))
  audit = book.audit(scope)
  expect reversed.audit(scope) == audit

  var found = List<Text>()
  for pair in audit.conflicts {
    found.push("{pair.low.id} against {pair.high.id} at {cells(pair.example)}")
  }

  for dead in audit.dead_rules {
    found.push("{dead.rule.id} is dead at {cells(dead.example)}")
  }

  for gap in audit.gaps {
    found.push(
      "gap from {letters(gap.origin)} to {letters(gap.destination)} at {cells(gap.example)}"
    )
  }

  found
}

test "a conflict's example is the first line in the scope that both rules lead" {
  expect findings(health, all_of_2027)
    == ["hospitals against medicines at AC,AC,3,3004.00.00,2027-01-01"]

  listed = Scope {
    ..all_of_2027,
    origins: :given([:sp, :mg]),
    destinations: :given([:ex, :to]),
    products: codes(["8471.30.12", "3004.90.99"]),
  }

  expect findings(health, listed)
    == ["hospitals against medicines at MG,TO,3,3004.90.99,2027-01-01"]
  expect findings(health, Scope { ..all_of_2027, customers: :given([1, 2]) }).is_empty()
}

test "a pair is no conflict while it's overridden" {
  rows = health + "relief,40,0,,,,30,,2027-03-31"
  expect findings(rows, sp_to_ba)
    == ["hospitals against medicines at SP,BA,3,3004.00.00,2027-04-01"]
  expect findings(rows, Scope { ..sp_to_ba, last_day: date("2027-03-31") })
    == ["medicines is dead at SP,BA,0,3004.00.00,2027-01-01"]
}

test "every pair that disagrees is listed, and no rule that ties for the lead is dead" {
  agreeing = general + "a,20,7,,,,,,\nb,20,7,,,,,,\n"
  example = "SP,BA,0,0000.00.00,2027-01-01"
  expect findings(agreeing, sp_to_ba) == ["general is dead at {example}"]
  expect findings(agreeing + "c,20,4,,,,,,\nd,20,12,,,,,,", sp_to_ba) == [
    "a against d at {example}",
    "b against d at {example}",
    "c against a at {example}",
    "c against b at {example}",
    "c against d at {example}",
    "general is dead at {example}",
  ]
}

test "a rule is dead if higher ones cover its days, but not if it's outside the scope" {
  rows = general + """
    old,20,12,,,,8471,,
    h1,30,4,,,,84,,2027-06-30
    h2,30,7,,,,84,2027-07-01,
    expired,5,7,,,,,,2026-12-31
    """
  expect findings(rows, sp_to_ba) == ["old is dead at SP,BA,0,8471.00.00,2027-01-01"]
  expect findings(rows.replace("2027-07-01", "2027-07-02"), sp_to_ba).is_empty()
}

test "a rule is dead if higher ones cover its codes" {
  var rows = general + "parent,20,12,,,,8471.30.1,,\n"
  for digit in 0..9 { rows.add("child-{digit},30,4,,,,8471.30.1{digit},,\n") }
  expect findings(rows, sp_to_ba).is_empty()

  rows.add("child-9,30,4,,,,8471.30.19,,")
  expect findings(rows, sp_to_ba) == ["parent is dead at SP,BA,0,8471.30.10,2027-01-01"]
  expect findings(rows, Scope { ..sp_to_ba, products: codes(["8471.30.12"]) }) == [
    "general is dead at SP,BA,0,8471.30.12,2027-01-01",
    "parent is dead at SP,BA,0,8471.30.12,2027-01-01",
  ]
}

test "ids are put in order byte by byte" {
  ids: [Str; 6] = ["", "Z", "a", "r10", "r9", "é"]
  rows = general + ids.reversed().map(id => "{id},1,7,,,,,,\n").join("")
  expect findings(rows, sp_to_ba) == ids.map(id => "{id} is dead at SP,BA,0,0000.00.00,2027-01-01")
}

test "a route has a gap if one customer type, or one day, has no rule" {
  rows = """
    ba-1,10,7,SP,BA,,,,2028-02-28
    ba-2,10,7,SP,BA,,,2028-03-01,
    rj,10,12,SP,RJ,1,,,
    exports,90,0,,EX,,,,
    """
  scope = Scope {
    ..days("2028-01-01", "2028-12-31"),
    origins: :given([:sp]),
    destinations: :given([:ex, :rj, :ba, :rj]),
    customers: :given([2, 1]),
    products: codes(["8471.30.12", "4011.10.00"]),
  }

  leap_day = "gap from SP to BA at SP,BA,1,4011.10.00,2028-02-29"
  expect findings(rows, scope) == ["gap from SP to RJ at SP,RJ,2,4011.10.00,2028-01-01", leap_day]
  expect findings(rows, Scope { ..scope, customers: :given([1]) }) == [leap_day]
}

test "one day is left between a subheading's rule and the rules for its codes" {
  rows = """
    h,20,4,,,,8471.30,,2027-06-30
    a,20,4,,,,8471.30.12,2027-07-01,
    b,20,4,,,,8471.30.19,2027-07-02,
    """
  scope = Scope { ..sp_to_ba, products: codes(["8471.30.12", "8471.30.19"]) }
  expect findings(rows, scope) == ["gap from SP to BA at SP,BA,0,8471.30.19,2027-07-01"]
  expect findings(general + rows, scope).is_empty()
  expect findings(general + rows.replace("2027-07-02", "2027-07-01"), scope)
    == ["general is dead at SP,BA,0,8471.30.12,2027-01-01"]
}

test "an empty book has a gap on every route, and one open rule fills them all" {
  scope = days("0001-01-01", "9999-12-31")
  found = findings("", scope)
  expect found.size == 784
  expect found[0] == "gap from AC to AC at AC,AC,0,0000.00.00,0001-01-01"
  expect found[783] == "gap from EX to EX at EX,EX,0,0000.00.00,0001-01-01"
  expect findings(general, scope).is_empty()
}

test "a gap is found on the first and on the last day of the calendar" {
  scope = Scope {
    ..days("0000-01-01", "9999-12-31"),
    origins: :given([:ex]),
    destinations: :given([:to, :ex]),
  }

  expect findings("a,1,1,,TO,,,,9999-12-30\nb,1,1,,EX,,,0000-01-02,9999-12-31", scope) == [
    "gap from EX to EX at EX,EX,0,0000.00.00,0000-01-01",
    "gap from EX to TO at EX,TO,0,0000.00.00,9999-12-31",
  ]
}

test "a scope with no lines is refused, with the reason" {
  book = RuleBook(load_rules(sheet_of(general), ','))
  expect book.audit(days("2027-01-02", "2027-01-01")) fails :ends_before_it_starts
  expect book.audit(Scope { ..all_of_2027, origins: :given([]) }) fails :no_origins
  expect book.audit(Scope { ..all_of_2027, destinations: :given([]) }) fails :no_destinations
  expect book.audit(Scope { ..all_of_2027, customers: :given([]) }) fails :no_customers
  expect book.audit(Scope { ..all_of_2027, products: :given([]) }) fails :no_products
  expect findings(general, days("2027-01-01", "2027-01-01")).is_empty()
}

test "a scope with several faults is refused for the first of them" {
  book = RuleBook([])
  var scope = Scope {
    ..days("2027-01-02", "2027-01-01"),
    origins: :given([]),
    destinations: :given([]),
    customers: :given([]),
    products: :given([]),
  }

  expect book.audit(scope) fails :ends_before_it_starts
  swap(edit scope.first_day, edit scope.last_day)
  expect book.audit(scope) fails :no_origins
  scope.origins = :given([:sp])
  expect book.audit(scope) fails :no_destinations
  scope.destinations = :given([:ba])
  expect book.audit(scope) fails :no_customers
}

test "a refusal's words say which" {
  expect InvalidScope.all.map(fault => "{fault}") == [
    "the scope's last day is before its first day",
    "the scope's list of origins is empty",
    "the scope's list of destinations is empty",
    "the scope's list of customer types is empty",
    "the scope's list of product codes is empty",
  ]
}
