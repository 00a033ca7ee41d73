import taxrules { Line, Rule, RuleBook, Scope, load_rules }
import ./helpers { book_refusal, code, columns, date, header, laptop, rules_in }

const general = "general,10,18,,,,,,"
const exports = "exports,90,0,,EX,,,,"

fn ids(rules: [read Rule]) -> List<Text> { rules.map(rule => rule.id) }

fn explained(book: RuleBook, line: Line = laptop) -> Text {
  explanation = book.explain(line)
  expect explanation.decision() == book.decide(line)
  decision = match explanation.decision() {
    :winner(rule) => "{rule.rate.text().without_trailing_zeros()}% by {rule.id}"
    :conflict(_, _) => "conflict"
    :no_rule => "no rule"
  }

  "{decision}; led by {ids(explanation.leaders()).join(" ")}; over {ids(explanation.overridden()).join(" ")}"
}

test "sheets that share some rows can be joined" {
  sp = rules_in([general, exports, "sp-ba,20,7,SP,BA,,,,"])
  mg = rules_in([general, exports, "mg-ba,20,7,MG,BA,,,,"])
  book = RuleBook(sp + mg)
  expect explained(book, Line { ..laptop, destination: :ex })
    == "0% by exports; led by exports; over general"
  expect explained(book, Line { ..laptop, origin: :mg })
    == "7% by mg-ba; led by mg-ba; over general"
  expect book.repeated_ids == ["exports", "general"]
  expect RuleBook(each(sp, mg, [])).repeated_ids.is_empty()
}

test "a repeat may be spelled another way, and have another comment" {
  text = """
    {header},note
    pc,30,4,,,,8471.30,,,from the decree
    {general},
    pc,30,4.00,,,,847130,,,copied from MG
    """
  rules = load_rules(text, ',', comments: ["note"])
  expect rules.size == 3
  book = RuleBook(rules)
  expect explained(book) == "4% by pc; led by pc; over general"
  expect book.repeated_ids == ["pc"]
}

test "tied rules go by where each first appears" {
  (a, b) = ("a,20,7,,,,,,", "b,20,7,SP,,,,,")
  expect explained(RuleBook(rules_in([a, b, a]))) == "7% by a; led by a b; over "
  book = RuleBook(rules_in([b, a, a, b]))
  expect explained(book) == "7% by b; led by b a; over "
  expect book.repeated_ids == ["a", "b"]
}

test "a conflict and an audit name a repeated rule once" {
  rules = rules_in([
    general,
    "medicines,30,9.5,,,,3004,,",
    "hospitals,30,0,,,3,,,",
    "old,20,12,,,,3004,,",
  ])
  book = RuleBook(rules + rules)
  expect explained(book, Line { ..laptop, customer: 3, product: code("3004.90.99") })
    == "conflict; led by hospitals medicines; over old general"

  audit = book.audit(Scope {
    first_day: date("2027-01-01"),
    last_day: date("2027-12-31"),
    origins: :given([:sp]),
    destinations: :given([:ba]),
  })

  first = Line { ..laptop, customer: 0, product: code("3004.00.00"), date: date("2027-01-01") }
  expect audit.conflicts.map(pair => (pair.low.id, pair.high.id, pair.example))
    == [("hospitals", "medicines", Line { ..first, customer: 3 })]
  expect audit.dead_rules.map(dead => (dead.rule.id, dead.example)) == [("old", first)]
  expect audit.gaps.is_empty()
}

test "ids are compared exactly, and rules that only differ in id are all kept" {
  listed: List<Text> = ["b", "B", "a", "b", "B", "b"]
  book = RuleBook(listed.map(id => Rule { id, priority: 20, rate: 7 }))
  expect explained(book) == "7% by b; led by b B a; over "
  expect book.repeated_ids == ["B", "b"]
}

test "repeated ids go byte by byte, and may be empty" {
  listed: List<Text> = ["é", "r9", "a ", "z", "", "r10", "a", "Z"]
  rules = listed.map(id => Rule { id, priority: 20, rate: 7 })
  expect RuleBook(rules + rules).repeated_ids == ["", "Z", "a", "a ", "r10", "r9", "z", "é"]
}

test "a rule that ends before it starts is refused, however often it's listed" {
  late = "late,20,4,,,,,2027-02-01,2027-01-31"
  expect RuleBook(rules_in([late, late])) fails :ends_before_it_starts("late")
  expect RuleBook(rules_in([general, general, late])) fails :ends_before_it_starts("late")
}

test "rules that share an id are refused if any field differs, whichever comes first" {
  edited = each(
    "general,11,18,,,,,,",
    "general,10,18.0001,,,,,,",
    "general,10,18,SP,,,,,",
    "general,10,18,,BA,,,,",
    "general,10,18,,,0,,,",
    "general,10,18,,,,00,,",
    "general,10,18,,,,,2027-01-01,",
    "general,10,18,,,,,,9999-12-31",
  )
  expect RuleBook(rules_in([general, exports, general, edited])) fails :duplicate_id("general", _)
  expect RuleBook(rules_in([edited, exports, general])) fails :duplicate_id("general", _)
}

test "a rule that ends before it starts can't hide behind an earlier rule's id" {
  late = "general,10,18,,,,,2027-02-01,2027-01-31"
  expect RuleBook(rules_in([general, late])) fails :duplicate_id("general", :first_day)
  expect RuleBook(rules_in([late, general])) fails :ends_before_it_starts("general")
}

test "a list with several faults is refused for the first rule that's at fault" {
  (late, at_17) = ("late,20,4,,,,,2027-02-01,2027-01-31", "general,10,17,,,,,,")
  expect book_refusal([general, late, at_17]) == "the last day of rule late is before its first day"
  expect book_refusal([general, at_17, late]) == "two rules with the id general differ in rate"
}

fn differ_in(field: Str) -> Text { "two rules with the id general differ in {field}" }

test "a refusal says how the rule at fault differs from the first with its id" {
  at_17 = "general,10,17,,,,,,"
  expect book_refusal([general, at_17]) == differ_in("rate")
  expect book_refusal([general, "general,11,17,SP,,,,,"]) == differ_in("priority")
  expect book_refusal([general, general, "general,10,18.00,,,,,,9999-12-31", at_17])
    == differ_in("last_day")
}

test "whichever fields differ, a refusal names the first in the order of a sheet's columns" {
  cells = general.split(',').list()
  others = "general,11,17,SP,BA,0,8471,2027-01-01,2027-12-31".split(',').list()

  // Each bit of this number says whether one of the eight fields differs.
  choice = each(1..256)
  differing = List.filled_by(8, bit => bit + 1).filter(at => ((choice >> (at - 1)) & 1) == 1)
  edited = List.filled_by(9, at => if differing.has(at) { others[at] } else { cells[at] }).join(",")
  expect book_refusal([exports, general, exports, edited]) == differ_in(columns[differing[0]])
  expect book_refusal([edited, general]) == differ_in(columns[differing[0]])
}
