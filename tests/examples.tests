import sim
import taxrules { Decision, InvalidRule, Line, Prefix, Rule, RuleBook, State }
import time { Date }
import ./helpers { code, date, laptop, prefix, rules_in }

fn laptop_on(day: Str) -> Line { Line { ..laptop, date: date(day) } }

fn describe(decision: Decision) -> Text {
  match decision {
    :winner(rule) => rule.id
    :conflict(lowest, highest) => "{lowest.id} against {highest.id}"
    :no_rule => "no rule"
  }
}

fn decided(rules: [Rule], line: Line = laptop) -> Text {
  book = RuleBook(rules)
  describe(book.decide(line))
}

const general = Rule { id: "general", priority: 0, rate: 18 }

const route = Rule {
  id: "route",
  priority: 10,
  rate: 7,
  origin: :given(:sp),
  destination: :given(:ba),
}

const computers = Rule { id: "computers", priority: 20, rate: 4, product: :given(prefix("8471")) }

test "the highest priority wins, however general its rule is" {
  expect decided([general, computers, route]) == "computers"
  expect decided([Rule { ..general, priority: 21 }, computers, route]) == "general"
}

test "a rule applies from its first day to its last" {
  rules = [
    route,
    Rule {
      ..computers,
      first_day: :given(date("2028-02-01")),
      last_day: :given(date("2028-02-29")),
    },
  ]
  expect decided(rules, laptop_on(each("2028-02-01", "2028-02-29"))) == "computers"
  expect decided(rules, laptop_on(each("0000-01-01", "2028-01-31", "2028-03-01", "9999-12-31")))
    == "route"
}

test "tied rules that disagree are a conflict, and a lower rule doesn't step in" {
  expect decided([general, Rule { ..route, priority: 20 }, computers]) == "computers against route"
}

test "the smallest difference is a conflict, even if it's listed between two that agree" {
  rules = [route, Rule { ..route, id: "typo", rate: 7.0001 }, Rule { ..route, id: "twin" }]
  expect decided(rules) == "route against typo"
}

test "of tied rules that agree, the first listed wins" {
  twin = Rule { ..computers, id: "twin", product: :open }
  expect decided([computers, twin]) == "computers" and decided([twin, computers]) == "twin"
}

test "a disagreement is no conflict if it's overridden, or one side has expired" {
  rival = Rule { ..route, id: "rival", rate: 12 }
  expect decided([route, rival, computers]) == "computers"
  expect decided([route, Rule { ..rival, last_day: :given(date("2027-01-07")) }]) == "route"
}

test "a near miss gets no rate" {
  expect decided([]) == "no rule"
  expect decided([
    Rule { ..route, origin: :given(:ba), destination: :given(:sp) },
    Rule { ..computers, product: :given(prefix("8471.30.13")) },
    Rule { ..general, customer: :given(257) },
    Rule { ..general, id: "not yet", first_day: :given(date("2027-01-09")) },
  ]) == "no rule"
}

test "an exemption is a winner like any other" {
  expect decided([general, Rule { ..computers, rate: 0 }]) == "computers"
}

test "a book refuses different rules with one id, and dates that are the wrong way round" {
  expect RuleBook([route, general, Rule { ..computers, id: "route" }]) fails :duplicate_id(
    "route",
    :priority,
  )
  one_day = Rule {
    ..route,
    first_day: :given(date("2027-01-08")),
    last_day: :given(date("2027-01-08")),
  }

  expect decided([one_day]) == "route"
  expect RuleBook([
    Rule { ..one_day, last_day: :given(date("2027-01-07")) },
  ]) fails :ends_before_it_starts("route")
}

test "an explanation lists what the winner overrode, but not what didn't apply" {
  expired = Rule { ..route, id: "expired", last_day: :given(date("2026-12-31")) }
  elsewhere = Rule { ..route, id: "elsewhere", destination: :given(:rj) }
  book = RuleBook([general, expired, computers, elsewhere, route])
  explanation = book.explain(laptop)
  expect describe(explanation.decision()) == "computers"
  expect explanation.overridden().map(rule => rule.id) == ["route", "general"]
}

test "an explanation lists every party to a conflict" {
  book = RuleBook([route, Rule { ..general, priority: 10 }, Rule { ..computers, priority: 10 }])
  explanation = book.explain(laptop)
  expect describe(explanation.decision()) == "computers against general"
  expect explanation.leaders().map(rule => rule.id) == ["computers", "route", "general"]
  expect explanation.overridden().is_empty()
}

test "a refusal names the rule at fault" {
  expect "{InvalidRule.duplicate_id("a", :rate)}" == "two rules with the id a differ in rate"
  expect "{InvalidRule.ends_before_it_starts("a")}"
    == "the last day of rule a is before its first day"
}

test "an explanation lists every match, however many there are" {
  count = each(1, 2, 8, 9, 16, 17, 64, 65, 200)
  rules = List.filled_by(count, n => Rule { ..[general, route][n % 2], id: "r{n}", priority: -n })
  book = RuleBook(rules.reversed())
  explanation = book.explain(laptop)
  expect explanation.leaders().map(rule => rule.id) == ["r0"]
  expect explanation.overridden().map(rule => rule.id) == rules[1..].map(rule => rule.id)
}

fn runner_up(book: RuleBook) -> read Rule {
  explanation = book.explain(laptop)
  explanation.overridden()[0]
}

test "an explanation's rules outlive it, since they belong to the book" {
  book = RuleBook([general, route])
  expect runner_up(book).id == "general"
}

test "the highest customer type isn't taken for an open one" {
  book =
    RuleBook([general, Rule { ..general, id: "highest", priority: 1, customer: :given(65535) }])
  explanation = book.explain(Line { ..laptop, customer: 65535 })
  expect describe(explanation.decision()) == "highest"
  expect explanation.overridden().map(rule => rule.id) == ["general"]
  expect describe(book.decide(laptop)) == "general"
}

test "explaining up to 16 matches allocates nothing" {
  count = each(0, 1, 16)
  book = RuleBook(List.filled_by(count, n => Rule { ..general, id: "r{n}" }))
  var found = 0
  expect sim.bytes_allocated(() => { found = book.explain(laptop).leaders().size }) == 0
  expect found == count
}

test "a rule whose reads were dealt with applies just where it says" {
  rules = [
    Rule { ..general, priority: 10 },
    Rule {
      id: "computers",
      priority: 20,
      rate: 4,
      origin: :given(try State.from_name("sp")),
      product: :given(try Prefix.read("8471")),
      last_day: :given(try Date.read("2026-12-31")),
    },
  ]
  expect decided(rules, laptop_on("2026-12-31")) == "computers"
  expect decided(rules, laptop_on("2027-01-01")) == "general"
  expect decided(rules, Line { ..laptop_on("2026-12-31"), origin: :mg }) == "general"
}

test "a caller can read each field of a returned rule" {
  book = RuleBook([
    Rule {
      ..route,
      customer: :given(1),
      product: computers.product,
      first_day: :given(date("2027-01-01")),
    },
  ])
  :winner(rule) = book.decide(laptop) else panic("it matches")
  expect rule.origin is :given(:sp) and rule.destination.value() == :ba
  expect rule.customer.value() == 1 and rule.product.value() == prefix("8471")
  expect rule.first_day.value() == date("2027-01-01")
  expect rule.last_day is :open and rule.last_day.value() is none
}

// A rule for each of the 56 ways to match the laptop, so that every table is in use.
fn every_way_to_match(priority_of: fn(Int) -> Int) -> List<Rule> {
  products = ["", "84", "8471", "8471.3", "8471.30", "8471.30.1", "8471.30.12"]
  rows = List.filled_by(56, n => {
    (origin, destination) = (["", "SP"][n / 4 % 2], ["", "BA"][n / 2 % 2])
    "r{n},{priority_of(n)},{n},{origin},{destination},{["", "1"][n % 2]},{products[n / 8]},,"
  })

  rules_in(rows.map(row => row[..]))
}

test "a tie among all 56 tables is found" {
  rules = every_way_to_match(_ => 10)
  book = RuleBook(rules)
  expect describe(book.decide(laptop)) == "r0 against r55"
  expect book.explain(laptop).leaders().map(rule => rule.id) == rules.map(rule => rule.id)
}

test "a winner overrides the matches in all the other tables" {
  rules = every_way_to_match(n => n)
  book = RuleBook(rules)
  explanation = book.explain(laptop)
  expect describe(book.decide(laptop)) == "r55"
  expect explanation.overridden().map(rule => rule.id)
    == rules[..55].reversed().map(rule => rule.id)

  other = Line { ..laptop, origin: :mg, product: code("8471.30.90") }
  expect book.decide(other) is :winner(rule) and rule.id == "r35" and rule.rate == 35
  expect book.explain(other).overridden().size == 19
}

test "each of the 56 tables can hold the winner" {
  winner = each(0..56)
  expect decided(every_way_to_match(n => Int(n == winner))) == "r{winner}"
}
