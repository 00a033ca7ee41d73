import ./tests/helpers { code, date, prefix }

fn line_for(product: Str) -> Line {
  Line {
    origin: :ac,
    destination: :ex,
    customer: 65535,
    product: code(product),
    date: date("2027-01-08"),
  }
}

fn matches(rule: Rule, line: Line) -> Bool { pattern_of(rule).accepts(key_of(line)) }

const blank = Rule { id: "r", priority: 0, rate: 18 }

fn covers(start: Str, product: Str) -> Bool {
  matches(Rule { ..blank, product: :given(prefix(start)) }, line_for(product))
}

test covers {
  "84", "84713012"        => true
  "8471", "84713012"      => true
  "8470", "84713012"      => false
  "4713", "84713012"      => false
  "8471.4", "84714900"    => true
  "8471.4", "84713012"    => false
  "8471.30.1", "84713012" => true
  "8471.30.1", "84713090" => false
  "84713012", "84713012"  => true
  "84713013", "84713012"  => false
  "01", "01012100"        => true
  "00", "01012100"        => false
}

test "a field that packs as zero isn't taken for an open one" {
  line = line_for("84713012")
  expect matches(blank, line) and matches(Rule { ..blank, origin: :given(:ac) }, line)
  expect not matches(Rule { ..blank, destination: :given(:ac) }, line)
  expect not matches(Rule { ..blank, customer: :given(0) }, line)
}

test "a period has both of its ends, and nothing beyond them" {
  period = period_of(Rule {
    ..blank,
    first_day: :given(date("2026-01-01")),
    last_day: :given(date("2026-12-31")),
  })

  expect period.has(day_of(date(each("2026-01-01", "2026-12-31"))))
  expect not period.has(day_of(date(each("2025-12-31", "2027-01-01"))))
  expect period_of(blank).has(day_of(date(each("0000-01-01", "9999-12-31"))))
}

test "a period ends where one that starts the next day begins" {
  for last in date("2027-01-01").through(date("2028-12-31")) {
    expect period_of(Rule { ..blank, last_day: :given(last) }).end()
      == day_of(try last.plus_days(1))
  }
}
