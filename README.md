# taxrules

A Stet package that finds the tax rule for an invoice line. Rules are keyed by origin, destination, customer type and product code prefix, and may leave any of those open. The winner is the highest-priority rule that matches and is in force on the invoice date. If the top rules disagree you get a conflict, and if none matches you get no rate. An audit finds such lines before an invoice does, and also the rules that never take effect.

Add it with `stet add PATH/TO/THIS/FOLDER tax/taxrules`.

```stet
import time { Date }
import tax/taxrules { Line, Prefix, Product, Rule, RuleBook }

fn main() {
  computers = Prefix.read("8471") else panic("not a prefix")
  book = RuleBook([
    Rule { id: "sp-to-ba", priority: 10, rate: 7, origin: :given(:sp), destination: :given(:ba) },
    Rule { id: "computers", priority: 20, rate: 4, product: :given(computers) },
  ])

  product = Product.read("8471.30.12") else panic("not a product code")
  date = Date { year: 2027, month: 1, day: 8 }
  line = Line { origin: :sp, destination: :ba, customer: 1, product, date }

  match book.decide(line) {
    :winner(rule) => Console.print("{rule.rate}% by {rule.id}")  // 4.0000% by computers
    :conflict(low, high) => Console.print("{low.id} and {high.id} disagree")
    :no_rule => Console.print("no rule")
  }

  explanation = book.explain(line)
  for rule in explanation.overridden() { Console.print("overrode {rule.id}") }  // overrode sp-to-ba
}
```

| Call | What it does |
|-|-|
| `RuleBook(rules)` | Indexes the rules for one tax. A rule may be listed more than once. It fails on two different rules with the same id, or a rule that ends before it starts. It panics if the list is longer than `max_rules`, which is 2³¹ − 1. |
| `book.repeated_ids` | Each id that was listed more than once, in order byte by byte. |
| `book.decide(line)` | Returns the winner, a conflict or no rule, and skips the tables that can't win. |
| `book.explain(line)` | Returns that `decision()`, the `leaders()` that share the top priority, and the rules `overridden()`. |
| `book.audit(scope)` | Returns every conflict, dead rule and gap in the scope. It fails if the scope has no lines. |

| A rule's field | What it holds |
|-|-|
| `id` | A name of your own. |
| `priority` | Any integer. The larger wins, and a rule gains nothing by being more specific. |
| `rate` | A percentage, from 0 up, with four exact decimal places. |
| `origin`, `destination` | A state, such as `:sp`, or `:ex` for abroad. |
| `customer` | Your own number for a type of customer, from 0 to 65535. |
| `product` | A prefix of an NCM code, at one of the NCM's levels. A line gives all eight digits. |
| `first_day`, `last_day` | When it's in force, including both days. |

A prefix has two, four, six or eight digits, with or without dots. Five or seven digits have to be written as in 8471.4 and 8471.30.1, with those dots and a last digit other than 0. Anything else is refused.

Each field but the first three is a `Condition`, which is either `:given(value)` or `:open`. One that you leave out is open. A read that may return none doesn't compile there until you've dealt with its failure, as the example does. `Prefix.read("8471 ")` fails, and so do `Date.read("31/12/2026")` and `State.from_name("SP")`, which wants lower case. To read a rule's field, match on it, or call its `value()`, which is none if it's open.

To load a sheet of rules, use `load_rules`. The sheet has a column for each of a rule's nine fields, and an empty cell is an open field.

```stet
rules = taxrules.load_rules(text, ';', comments: ["note", "source"], decimal_mark: :comma)
```

Any other column is refused, even an empty or unnamed one, unless you list its exact name in `comments`. Those are ignored, and may be absent, but one of the nine is always read. You can leave out `comments`, and `decimal_mark` if it's a point. A refusal is a `csv.RecordError`, with the line and the column, or a `csv.ParseError` if the text isn't a well-formed table.

A note may have several lines, up to a limit. No cell, even a comment or an id, may hold both a line break and at least as many separators as stand between the header's columns, which is nine if there are ten columns. That's what a bare `"` in each of two rows makes of all that's between them, so the refusal says that a stray quote may have swallowed a row. A row of several lines is also refused if, ignoring its quotes, each line has exactly the header's number of separators. A swallowed row that was itself short of cells can look like any other note.

A sheet is the only way to load rules. A program that decodes a `Rule` from JSON or any other format, alone or inside its own data, doesn't compile, since a format would skip a misspelled field and leave it open. Nor can a format write one. The error is an `unmet-trait`, which says something like ``the part `rules.As` is a `tax/taxrules.…` ``. Have your settings hold a sheet's text, or the name of its file.

A sheet of invoice lines is loaded by `csv.decode<Line>(text, ',')`, and may have other columns. demo/ loads both kinds, and explains each line of an invoice: `stet build demo/main.stet -o tmp/demo && tmp/demo`.

Keep a sheet's product column as text. As numbers, 0401 can become 401 and 8471 can become 8471.0, which are refused. But not all damage can be seen, and these load with no warning:
- **8471 saved as 8471.00 is another prefix,** which covers fewer products. Likewise 8471.30 can become 8471.3, which covers more.
- **A row that starts with `#` or `//` is still a rule,** with those marks in its id. To take a rule out, delete its row.
- **A rate of 0.18 means 0.18%.** Write 18 for 18%, and don't let a spreadsheet save it as a fraction.

## Joining sheets
Sheets that share some rows can be joined into one book. It keeps each rule in the place where it's first listed, and tells you which ids were repeated.

```stet
header = "id,priority,rate,origin,destination,customer,product,first_day,last_day\n"
company = "general,10,18,,,,,,\nexports,90,0,,EX,,,,\n"
sp_rules = taxrules.load_rules(header + company + "sp-ba,20,7,SP,BA,,,,\n", ',')
mg_rules = taxrules.load_rules(header + company + "mg-ba,20,7,MG,BA,,,,\n", ',')

book = RuleBook(sp_rules + mg_rules)
Console.print(book.repeated_ids.join(", "))  // exports, general
```

A repeat has to be the same rule in all nine fields. Its comments may differ, and so may its spelling, as with 4 and 4.00, or 8471.30 and 847130. If one sheet has `general` at 18% and another at 17%, the book fails with `:duplicate_id("general", :rate)`, since the order of the sheets would otherwise pick the rate. That prints as "two rules with the id general differ in rate". It names the first `Field` in which the rule differs from the first with its id, in this order: priority, rate, origin, destination, customer, product, first_day, last_day. Make the rows agree, or give them different ids.

## Auditing a book
An audit covers every line that can be made from a scope's days and values. With `Scope` imported too, this goes on from the first example:

```stet
scope = Scope {
  first_day: Date { year: 2027, month: 1, day: 1 },
  last_day: Date { year: 2027, month: 12, day: 31 },
  origins: :given([:sp]),
  destinations: :given([:ba, :rj]),
}

audit = book.audit(scope)
for pair in audit.conflicts { Console.print("{pair.low.id} and {pair.high.id} disagree") }
for dead in audit.dead_rules { Console.print("{dead.rule.id} is always overridden") }
for gap in audit.gaps {
  // sp to rj has no rule for 0000.00.00
  Console.print("{gap.origin} to {gap.destination} has no rule for {gap.example.product}")
}
```

Both days are included. You may list `origins`, `destinations`, `customers` and `products`, which are whole codes. A list that's left out has every value: every state and abroad, types 0 to 65535, or every eight-digit code, even those that the NCM doesn't use. A last day before the first, or an empty list, fails with an `InvalidScope` that says which.

A rule *leads* a line if it matches, is in force, and no such rule has a higher priority.

| List | What it holds | A finding's `example` is the first line in the scope |
|-|-|-|
| `conflicts` | Each pair of rules with different rates that both lead some line. `low` has the lower rate. | that both rules lead |
| `dead_rules` | Each rule that matches and is in force for some line, but leads none. | that the rule is overridden on |
| `gaps` | Each origin and destination for which some line gets no rule. | that has no rule on that route |

An example is an ordinary line, so you can pass it to `explain`. Lines are ordered by date, origin, destination, customer type and code, and states go by their two letters, with abroad last. Each list is in the order of its examples, and then of its rules' ids. A rule is only dead within the scope, so audit every line that you may invoice before you delete one.

An ordinary book has dated rules by product, by customer type and by route. One of up to 10,000 rules and 100 customer types should be audited over five years within ten seconds and 200 MB, whichever lists you give, unless it has millions of conflicts (see below). bench/check_audit_limits.stet checks that, and bench/time_audits.stet times a manufacturer's books. These are rough figures for five years, in an optimized build on one core. The memory is the whole program's peak.

| Rules | Findings | Time | Memory |
|-|-:|-:|-:|
| 3,100, by product and by customer type | 0 | 0.02 s | 3 MB |
| 7,020, which add each route for each year | 2,352 | 0.05 s | 5 MB |
| 3,885, with exemptions that cover a general rule between them | 1 | 0.05 s | 4 MB |
| 9,791 of that kind | 1 | 0.2 s | 8 MB |
| 3,884, where customer types tie with routes | 78,400 | 0.1 s | 7 MB |
| 3,884, where products tie with routes | 2,352,000 | 1.5 s | 160 MB |
| A hundred drawn books of up to 10,000 | up to 310,000 | up to 0.3 s | up to 27 MB |
| A manufacturer's 10,000, most of which give several fields | 1,800 | 0.06 s | |
| The same, all with one priority | 570,000 | 0.5 s | |

An audit never tries the lines one by one. Each rule is a box in a grid of the scope's lines (grid.stet). A search finds the first point of a box that others leave uncovered, by skipping from the end of one cover to the next (search.stet). It looks covers up in an index (region_index.stet), and keeps what it learns for later searches (union.stet).

There's no limit on an audit's time or memory, and these can still make it slow or large:
- **Millions of conflicts.** Every one is listed, and takes about 64 bytes, so three million fill 200 MB, even in an ordinary book. Two million, beneath rules that lapse on most days, take 5 s. 10,000 open rules with one priority and two rates make 25 million, which take 7 s and 1.6 GB.
- **Many tied rules that overlap and disagree,** even if they're overridden there, since every such pair is searched. 23 million pairs take 3 s.
- **More rules.** The time can grow with the square of their number. A manufacturer's 50,000 take 1 s and 45 MB, and 200,000 take 12 s and 135 MB.
- **A patchwork** of rules that each give several fields, if it takes thousands of them to cover a rule or a route, and they change on most days. What's learned for one route or day may then be no use for the next. 10,000 rules with random fields take 0.1 s and 200,000 take 12 s, but a book that's built to be hard could take far longer.

## How it works, and how fast
A line packs into one 64-bit key, and a rule into a mask and a key (packing.stet). Rules with the same mask share a flat hash table, so there are at most 56 tables.
- A vectorized filter rules most tables out for a line, and bounds the priority that each of the rest could give it (filter.stet, marker.stet). `decide` probes the most promising table first, and skips those that can't win or tie (tuple_space.stet).
- The tables are hashed perfectly, so a probe reads one slot (perfect_hash.stet). The slot holds its key's dated versions (slots.stet, timeline.stet). If 32 attempts find no perfect hash, the rules whose keys collide go in a list that every lookup reads. The answers stay the same.
- `explain` keeps its matches in order as it finds them (shortlist.stet), and only allocates for a line that matches more than 16 rules.

bench/time_recheck.stet times a manufacturer's recheck of five million lines, and bench/time_lookups.stet times random lines against other books. These are rough times for a line, on one core of a Xeon server.

| Rules | `decide` | `explain` | A plain scan |
|-|-:|-:|-:|
| The recheck: 10,000, with some 4 overridden on each line | 35 ns | 60 ns | |
| 5 | 13 ns | 10 ns | 32 ns |
| 5,000, where more specific ones have higher priorities | 75 ns | 75 ns | 27 µs |
| 5,000, with all 56 masks and random priorities | 125 ns | 100 ns | 25 µs |
| 50,000, with some 40 overridden on each line | 150 ns | 700 ns | 500 µs |
| 3,650 dated versions of a single key | 1.4 µs | 1.8 µs | 8 µs |

Lookups slow down when many rules share one key. A slot has room for five versions that follow each other, and the rest are read a few at a time, or one at a time if their dates overlap. If all the rules in the last row overlapped, `decide` would take up to three or four times as long, and `explain` about six.

The recheck's book takes about 3 ms to build and 1.8 MB to hold, most of it for the rules themselves. Listing each rule three times makes it two or three times as slow to build (bench/time_repeats.stet), and lookups and audits never see the repeats.

## What's proved, and what's tested
These are proved of the code that runs, for every line and every list of up to `max_rules` rules. A rule *applies* to a line if it matches the line and is in force on its date.

Looking up a line:
- The winner is one of your rules that applies, and none that applies has a higher priority. Of tied rules that agree, it's the one that first appears in your list.
- A lookup never returns or lists a rule for a date before its first day or after its last.
- You get a conflict exactly when the highest-priority rules that apply differ in rate, and it names the lowest rate and the highest. You get "no rule" exactly when none applies. Otherwise you get a winner.
- `explain` makes the same decision as `decide`. It lists the rules that share the top priority and those that they overrode, once each, and no others.
- Reordering the rules changes no rate, and hides no conflict.
- `decide` never allocates memory.

Building a book:
- A book is built exactly when no two different rules have the same id, and no rule ends before it starts. A refusal names a rule that's at fault.
- Listing the same rule again, later in the list, changes no decision, explanation or audit, nor whether the book is built.
- An id is reported as repeated exactly when you listed it more than once. Each is given once, and they're sorted.

Auditing:
- An audit lists every conflicting pair, dead rule and route with a gap in the scope, once each, and no others. Each example is the first line in the scope that shows its finding.
- If an audit finds no conflict and no gap, every line in the scope gets a rate.
- Removing all the dead rules changes no decision in the scope.
- Reordering the rules changes nothing in an audit.
- A scope is refused exactly when it has no lines.

Reading text:
- `Prefix.read` accepts exactly the forms of prefix that are given above, and `Product.read` accepts any eight plain digits. What they return has just the digits that you wrote.
- A sheet of rules only loads if each of its headings is one of the nine columns or a comment that you listed.

Building a book, looking up a line and auditing are also proved to end, and never to panic. But nothing is proved about time, or about running out of memory. The proofs trust Stet's own libraries.

Only tested:
- **That a sheet's rows become the rules that you wrote.** The proofs about a book start from its list of rules, so they wouldn't catch a misread cell. Tests check that a good sheet loads, that each row's numbers, states, prefix and dates are read into the right fields, and that only an empty cell leaves a field open. They also check that two spellings load as the same rule, that a repeated heading is refused, that stray quotes make no row vanish, and which column a refusal names.
- Reading a sheet of invoice lines, accepting a line's code that has dots, and printing codes.
- The order of an audit's conflicts and dead rules, that states go alphabetically, and that ids are sorted byte by byte.
- The reason that's given for refusing a scope, which fault is named if a list of rules has several, which field is named if two rules differ, and the wording of refusals.
- That the proofs define "applies" and an audit's findings as the spec means them. Tests compare random books with a scan that was written separately, and random audits with one that explains every line in the scope.
- That a program doesn't compile if it puts a failed read into a rule, or decodes rules from CSV, JSON or bytes (test/misuse.sh).
- That adding the package warns of no unproved guard or loop (slow/add.sh, which the gate doesn't run).
- That an ordinary book is audited within ten seconds and 200 MB (bench/check_audit_limits.stet).
- What makes lookups fast: that a perfect hash is found, that the filter rules tables out, that weak tables are skipped, and that `explain` doesn't allocate for up to 16 matches.

To read the claims, start with proved.stet, which states rules 1 to 6 and 10 to 13 of NOTES.md. meaning.stet defines when a rule applies, and findings.stet what an audit has to find.
