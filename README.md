# taxrules

This Stet package finds the tax rate for each line of an invoice, quickly enough for millions of lines. You keep a sheet of rules for each tax. A rule may name an origin, a destination, a customer type and the start of a product's NCM code, or leave any of them open.

A line gets the highest-priority rule that matches it and is in force on its date. If the top rules give different rates, you get a conflict. If no rule matches, you get no rate.

## Finding an invoice's rates
Add the package with `stet add PATH/TO/THIS/FOLDER tax/taxrules`. This program loads a sheet of rules, builds a book from them, and decides each line of an invoice.

```stet
import csv
import tax/taxrules { Line, RuleBook, load_rules }

const rule_sheet = """
  id,priority,rate,origin,destination,customer,product,first_day,last_day,note
  leaving-sp,10,12,SP,,,,,,
  computers,30,4,,,,8471,2027-01-01,2027-12-31,a one-year incentive
  medicines,30,9.5,,,,3004,,,
  hospitals,30,0,,,3,,,,
  """

const invoice = """
  origin,destination,customer,product,date
  SP,BA,1,8471.30.12,2027-01-08
  SP,BA,1,7318.15.00,2027-01-08
  SP,RJ,3,3004.90.99,2027-01-08
  MG,RS,1,7318.15.00,2027-01-08
  """

fn main() {
  book = RuleBook(load_rules(rule_sheet, ',', comments: ["note"]))
  for line in csv.decode<Line>(invoice, ',') {
    answer = match book.decide(line) {
      :winner(rule) => "{rule.rate}% by {rule.id}"
      :conflict(low, high) => "{low.id} and {high.id} disagree"
      :no_rule => "no rule"
    }

    Console.print("{line.product}: {answer}")
  }
}
```

It prints this:

```text
8471.30.12: 4.0000% by computers
7318.15.00: 12.0000% by leaving-sp
3004.90.99: hospitals and medicines disagree
7318.15.00: no rule
```

To see why a line got its answer, call `book.explain(line)`. Its result has the same `decision()`, the `leaders()` that share the top priority, and the rules that were `overridden()`. The program in demo/ prints those too.

## What's proved, and what's only tested
These statements are proved of the code that runs, for every line and every list of rules that a book can hold. A rule *applies* to a line if it matches the line and is in force on its date.

- **The winner** is one of your rules that applies, and none that applies has a higher priority. Of tied rules that agree, it's the one that first appears in your list.
- **You get a conflict** exactly when the highest-priority rules that apply differ in rate, and it names the lowest rate and the highest. You get "no rule" exactly when none applies.
- **`explain`** makes the same decision as `decide`. It lists the leaders and the rules that they overrode, once each, and no others. Neither call ever returns a rule that's out of date.
- **A book is built** exactly when no two different rules have the same id, and no rule ends before it starts. A refusal names a rule that's at fault.
- **Reordering the rules** changes no rate or audit, and hides no conflict.
- **Listing a rule again,** later in the list, changes no decision, explanation or audit, nor whether the book is built. `repeated_ids` has just the ids that you listed more than once, sorted and once each.
- **An audit** lists every conflicting pair, dead rule and route with a gap in its scope, once each, and no others. Each example is the first line in the scope that shows its finding. A scope is refused exactly when it has no lines.
- **If an audit finds no conflict and no gap,** every line in its scope gets a rate. Removing all the dead rules changes no decision in the scope.
- **`Prefix.read`** accepts exactly the forms that are given below, and `Product.read` accepts any eight plain digits. What they return has just the digits that you wrote.
- **A sheet of rules only loads** if each heading is one of the nine columns or a comment that you listed.
- **Building, looking up and auditing** always end and never panic, and `decide` never allocates memory.

Nothing is proved about time, or about running out of memory, and the proofs trust Stet's own libraries. These things are only tested:

- Tests check **that a sheet's rows become the rules that you wrote.** The proofs start from the list of rules, so they wouldn't catch a misread cell. The tests cover spellings, empty cells, repeated headings and stray quotes, as well as sheets of invoice lines and reading and printing codes with dots.
- They check that the proofs define "applies" and an audit's findings as the spec means them, by comparing random books and audits with plain versions that were written separately.
- They check the order of conflicts, dead rules, states and ids. They also check each refusal's wording, and which fault, field or column it names.
- They check that a program doesn't compile if it decodes rules from CSV, JSON or bytes, or puts a failed read into a rule. slow/add.sh, which the gate doesn't run, checks that adding the package warns of no unproved guard or loop.
- They check an ordinary audit's time and memory, and that lookups find a perfect hash, skip tables and seldom allocate.

## Writing a sheet of rules
A sheet has to have all nine of these columns, in any order. In the last six, an empty cell leaves the field open, so that it matches every line.

| Column | What it holds |
|-|-|
| `id` | A name of your own. |
| `priority` | Any integer. The larger wins, and a rule gains nothing by being more specific. |
| `rate` | A percentage, from 0 up, with up to four exact decimal places. |
| `origin`, `destination` | A state in capitals, such as SP, or EX for abroad. |
| `customer` | Your own number for a type of customer, from 0 to 65535. |
| `product` | A prefix of an NCM code. An invoice line gives all eight digits. |
| `first_day`, `last_day` | Dates such as 2027-01-08. The rule is in force on both days. |

A prefix has two, four, six or eight digits, with or without dots between their pairs. Five or seven digits have to be written as in 8471.4 and 8471.30.1, with those dots and a last digit other than 0. Anything else is refused.

Any other column is refused, even an empty or unnamed one, unless you list its exact name in `comments`. Comments are ignored and may be absent, but one of the nine is always read. A row of empty cells is skipped, though a row with only a comment is refused. A sheet of invoice lines may have any other columns.

A refusal is a `csv.RecordError`, with the line and the column, or a `csv.ParseError` if the text isn't a well-formed table.

### Numbers and dates
For decimal commas, call `load_rules(text, ';', decimal_mark: :comma)`. Without that argument the mark is a point, but a rate such as 1.500 is refused between semicolons, where it may mean 1500. That refusal says to set `RecordOptions.decimal_mark`, which means this `decimal_mark` argument.

A cell accepts the odd spellings that other programs write, and a number may have spaces or tabs around it.

| Cell | Also accepted | Refused |
|-|-|-|
| A priority or a customer type | `+5`, `005`, `5.0`, `1e+05` | `5.000`, which may mean 5000; `1e5` and `1E+05`; `1.23456e+06` and `1e+15`, which may have been rounded |
| A rate | `+4`, `.5`, `4.`, `4.000000`, `1e-2` | `18%`, `7.00001`, `1.5E+2` |
| A date | Midnight, as in `2027-01-08T00:00:00` or `2027-01-08 00:00:00.000`; a time zone, which is ignored, as in `2027-01-08Z` or `2027-01-08-03:00` | Both together, as in `2027-01-08T00:00:00Z`; any other time; `08/01/2027` |

### Slips that load with no warning
Keep the product column as text. As numbers, 0401 can become 401 and 8471 can become 8471.0, which are refused. But not all damage can be seen:
- **8471 saved as 8471.00 is another prefix,** which covers fewer products. Likewise 8471.30 can become 8471.3, which covers more.
- **A row that starts with `#` or `//` is still a rule,** with those marks in its id. To take a rule out, delete its row.
- **A rate of 0.18 means 0.18%.** Write 18 for 18%, and don't let a spreadsheet save it as a fraction.
- **A stray quote can hide a row if either row is short of cells,** since the swallowed row can then look like any other note.

A bare `"` in each of two rows makes one cell of all that's between them. To catch that, no cell may hold both a line break and at least as many separators as the header has, which is nine for ten columns. A row of several lines is also refused if, ignoring its quotes, each line has exactly the header's number of separators. Other notes may have several lines.

### Joining sheets
To join sheets, write `RuleBook(sp_rules + mg_rules)`. A rule that's repeated keeps its first place, and `book.repeated_ids` lists such ids in order, byte by byte.

A repeat has to be the same rule in all nine fields, though its comments and its spelling may differ. Otherwise the order of the sheets would pick the rate, so the book fails with, for example, `:duplicate_id("general", :rate)`. That prints as "two rules with the id general differ in rate", and names the first field that differs, in the order of the table above.

A book also fails if a rule ends before it starts. It panics if you list more than `max_rules`, which is 2³¹ − 1.

### Rules that aren't in a sheet
You can write a rule in code, as in `Rule { id: "sp", priority: 10, rate: 7, origin: :given(:sp) }`. Each of the last six fields is `:given(value)` or `:open`, and is open if you leave it out. Its `value()` is none if it's open. A read that may fail, such as `Prefix.read`, `Date.read` or `State.from_name` (which wants lower case), doesn't compile there until you've dealt with its failure.

No format, such as JSON, can read or write a `Rule`, even inside your own data, since it would skip a misspelled field and leave it open. A program that tries gets an `unmet-trait` error, which doesn't name `Rule`. It names a part that ends in `As`, as in ``the part `rules.As` is a `tax/taxrules.…` ``. Ignore its advice to add a line, and have your settings hold a sheet's text or the name of its file.

## Auditing a book
A book is built even if it has conflicts or gaps, and an audit finds them before an invoice does. With `Scope` imported, and `Date` from `time`, this goes on from the first example:

```stet
scope = Scope {
  first_day: Date { year: 2027, month: 1, day: 1 },
  last_day: Date { year: 2027, month: 12, day: 31 },
  origins: :given([:sp]),
}

for pair in book.audit(scope).conflicts {
  Console.print("{pair.low.id} and {pair.high.id} disagree on {pair.example.product}")
}
```

The scope is every line that can be made from its days, including both ends, and its lists of `origins`, `destinations`, `customers` and `products`, which are whole codes. A list that's left out has every value, even codes that the NCM doesn't use. A last day before the first, or an empty list, fails with an `InvalidScope` that says which.

A rule *leads* a line if it applies, and none that applies has a higher priority. An audit has three lists:
- `conflicts` has each pair of rules with different rates that both lead some line. `low` has the lower rate.
- `dead_rules` has each rule that applies to some line, but leads none. A rule is only dead within the scope, so audit every line that you may invoice before you delete one.
- `gaps` has each origin and destination for which some line gets no rule.

Each finding's `example` is the first line that shows it, and you can pass that to `explain`. Lines are ordered by date, origin, destination, customer type and code, and states go by their two letters, with abroad last. Each list is in the order of its examples, and then of its rules' ids.

## Times and limits
These are rough figures, for an optimized build on one core of a Xeon server.

### Lookups
The first row is for a manufacturer's recheck of five million lines, and the rest are for random lines. Each time is for one line.

| Rules | `decide` | `explain` | A plain scan |
|-|-:|-:|-:|
| The recheck: 10,000, with some 4 overridden on each line | 35 ns | 60 ns | |
| 5 | 13 ns | 10 ns | 32 ns |
| 5,000, where more specific ones have higher priorities | 75 ns | 75 ns | 27 µs |
| 5,000, with all 56 masks and random priorities | 125 ns | 100 ns | 25 µs |
| 50,000, with some 40 overridden on each line | 150 ns | 700 ns | 500 µs |
| 3,650 dated versions of a single key | 1.4 µs | 1.8 µs | 8 µs |

Lookups slow down when many rules share one key, as they do beyond five dated versions or if their dates overlap. If all the rules in the last row overlapped, `decide` would take up to three or four times as long, and `explain` about six. `explain` only allocates for a line that matches more than 16 rules.

The recheck's book takes about 3 ms to build and 1.8 MB to hold. Listing each rule three times makes it two or three times as slow to build, but doesn't slow lookups or audits.

### Audits
An ordinary book has dated rules by product, by customer type and by route. With up to 10,000 rules and 100 customer types, it should be audited over five years within ten seconds and 200 MB, whichever lists you give, unless it has millions of conflicts. These audits cover five years, and the memory is the whole program's peak.

| Rules | Findings | Time | Memory |
|-|-:|-:|-:|
| 3,100, by product and by customer type | 0 | 0.02 s | 3 MB |
| 7,020, which add each route for each year | 2,352 | 0.05 s | 5 MB |
| 3,885, with exemptions that cover a general rule between them | 1 | 0.05 s | 4 MB |
| 9,791 of that kind | 1 | 0.2 s | 8 MB |
| 3,884, where customer types tie with routes | 78,400 | 0.1 s | 7 MB |
| 3,884, where products tie with routes | 2,352,000 | 1.5 s | 160 MB |
| A hundred drawn books of up to 10,000 | up to 310,000 | up to 0.3 s | up to 27 MB |
| A manufacturer's 10,000, most of which give several fields | 1,800 | 0.06 s | |
| The same, all with one priority | 570,000 | 0.5 s | |

An audit has no limit on its time or memory, and never cuts a list short. These can make it slow or large:
- **Millions of conflicts.** Every one is listed, and takes about 64 bytes, so three million fill 200 MB, even in an ordinary book. Two million, beneath rules that lapse on most days, take 5 s. 10,000 open rules with one priority and two rates make 25 million, which take 7 s and 1.6 GB.
- **Many tied rules that overlap and disagree,** even if they're overridden there, since every such pair is searched. 23 million pairs take 3 s.
- **More rules.** The time can grow with the square of their number. A manufacturer's 50,000 take 1 s and 45 MB, and 200,000 take 12 s and 135 MB.
- **A patchwork** of rules that each give several fields, if it takes thousands of them to cover a rule or a route, and they change on most days. What's learned for one route or day may then be no use for the next. 10,000 rules with random fields take 0.1 s and 200,000 take 12 s, but a book that's built to be hard could take far longer.

## Finding your way in the code
- taxrules.stet has all that a caller uses. sheet.stet loads a sheet, and rule_list.stet checks a list of rules.
- A rule packs into a mask and a key (packing.stet). Rules with one mask share a flat hash table, so a book has at most 56 tables, in seven rows of eight. A filter rules most of them out for a line (filter.stet), and `decide` skips those that can't win or tie (tuple_space.stet).
- A probe reads one slot (perfect_hash.stet). If 32 attempts find no perfect hash, every lookup also reads the rules that collide, and the answers stay the same.
- An audit makes each rule a box in a grid of lines (grid.stet), and searches for the first point that other boxes leave uncovered (search.stet).
- proved.stet states rules 1 to 6 and 10 to 13 of NOTES.md. meaning.stet defines when a rule applies, and findings.stet defines what an audit has to find.
- Each file at the top of bench/ is a program that measures what its name says, and test/full-size.sh runs them all.
