// What several files of tests share. The header is written out, so that it checks the code's own.

import taxrules { Line, Prefix, Product, Rule, RuleBook, load_rules }
import time { Date }

pub const header = "id,priority,rate,origin,destination,customer,product,first_day,last_day"
pub const columns: List<Text> = header.split(',').map(name => Text(name))

pub fn date(text: Str) -> Date { Date.read(text) else panic("that's a date") }

pub fn code(text: Str) -> Product { Product.read(text) else panic("that's a code") }

pub fn prefix(text: Str) -> Prefix { Prefix.read(text) else panic("that's a prefix") }

pub const laptop = Line {
  origin: :sp,
  destination: :ba,
  customer: 1,
  product: code("8471.30.12"),
  date: date("2027-01-08"),
}

// The text of a sheet with these rows. Any extra columns come after a rule's nine.
pub fn sheet_of(rows: Str, extra_columns: [Str] = []) -> Text {
  "{header}{extra_columns.map(name => ",{name}").join("")}\n{rows}"
}

pub fn rules_in(rows: [Str]) -> List<Rule> { load_rules(sheet_of(rows.join("\n")), ',') }

pub fn sheet_refusal(sheet: Str, comments: [Str] = []) -> Text {
  _ = load_rules(sheet, ',', comments) catch problem { return "{problem}" }
  "it loaded"
}

pub fn book_refusal(rows: [Str]) -> Text {
  _ = RuleBook(rules_in(rows)) catch problem { return "{problem}" }
  "it was built"
}

// Says which rule wins if the laptop's line has this product, and which rules it overrides.
pub fn winner_for(rules: [Rule], product: Str) -> Text {
  book = RuleBook(rules)
  explanation = book.explain(Line { ..laptop, product: code(product) })
  :winner(winner) = explanation.decision() else return "no winner"
  overridden = explanation.overridden().map(rule => ", over {rule.id}").join("")
  "{winner.rate.text().without_trailing_zeros()}% by {winner.id}{overridden}"
}
