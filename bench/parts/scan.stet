// A plain scan of every rule, which the benchmarks check their answers against.

import taxrules { Decision, Line, Rule, RuleBook }

pub type Scanner { rules: [Rule], prefixes: List<Text> }

pub data WrongAnswer { line: Line }

pub fn Scanner.new(rules: [Rule]) -> Scanner {
  Scanner {
    rules,
    prefixes: rules.map(rule => rule.product.value().map(prefix => "{prefix}") else ""),
  }
}

// Sums up a decision in one number: the rate, or a negative number if there isn't one.
pub fn digest(decision: Decision) -> Int {
  match decision {
    :winner(rule) => rule.rate.units
    :conflict(_, _) => -1
    :no_rule => -2
  }
}

// Returns the decision's digest and the number of rules overridden.
pub fn Scanner.scan(self, line: Line) -> (Int, Int) {
  code = "{line.product}"
  var matching = List<read Rule>()
  for at, rule in @rules {
    if (rule.origin.value() else line.origin) == line.origin
        and (rule.destination.value() else line.destination) == line.destination
        and (rule.customer.value() else line.customer) == line.customer
        and code.starts_with(@prefixes[at])
        and (rule.first_day.value() else line.date)
          <= line.date
          <= (rule.last_day.value() else line.date) {
      matching.push(rule)
    }
  }

  best = matching.max_by(rule => rule.priority) else return (-2, 0)
  agree = matching.all(rule => rule.priority < best.priority or rule.rate == best.rate)
  (if agree { best.rate.units } else { -1 }, matching.count(rule => rule.priority < best.priority))
}

pub fn Scanner.check(self, book: RuleBook, line: Line) {
  found = (digest(book.decide(line)), book.explain(line).overridden().size)
  if found != @scan(line) { fail WrongAnswer { line } }
}
