# taxrules

A Stet package that finds the tax rule for an invoice line. Rules are keyed by origin, destination, customer type and product code prefix, and may leave any of those open. The winner is the highest-priority rule that matches and is in force on the invoice date. If the top rules disagree you get a conflict, and if none matches you get no rate.

Add it with `stet add PATH/TO/THIS/FOLDER tax/taxrules`.

```stet
import time { Date }
import tax/taxrules { Line, Prefix, Product, Rule, RuleBook }

fn main() {
  computers = Prefix.read("8471") else panic("not a prefix")
  book = RuleBook([
    Rule { id: "sp-to-ba", priority: 10, rate: 7, origin: :sp, destination: :ba },
    Rule { id: "computers", priority: 20, rate: 4, product: computers },
  ])

  product = Product.read("8471.30.12") else panic("not a product code")
  date = Date { year: 2027, month: 1, day: 8 }
  line = Line { origin: :sp, destination: :ba, customer: 1, product, date }

  match book.decide(line) {
    :winner(rule) => Console.print("{rule.rate}% by {rule.id}")  // 4.0000% by computers
    :conflict(low, high) => Console.print("{low.id} and {high.id} disagree")
    :no_rule => Console.print("no rule")
  }

  explanation = book.explain(line)
  for rule in explanation.overridden() { Console.print("overrode {rule.id}") }  // overrode sp-to-ba
}
```

| Call | What it does |
|-|-|
| `RuleBook(rules)` | Indexes the rules for one tax. It fails on a repeated id, or a rule that ends before it starts. |
| `book.decide(line)` | Returns the winner, a conflict or no rule, and skips the tables that can't win. |
| `book.explain(line)` | Returns that `decision()`, the `leaders()` that share the top priority, and the rules `overridden()`. |

| A rule's field | What it holds |
|-|-|
| `id` | A name of your own. |
| `priority` | Any integer. The larger wins, and a rule gains nothing by being more specific. |
| `rate` | A percentage, from 0 up, with four exact decimal places. |
| `origin`, `destination` | A state, such as `:sp`, or `:ex` for abroad. |
| `customer` | Your own number for a type of customer, from 0 to 65535. |
| `product` | The first one to eight digits of an NCM code. A line gives all eight. |
| `first_day`, `last_day` | When it's in force, including both days. |

All but the first three may be left out. Handle a `Prefix.read` that returns none, as the example does: stored in a rule, none means every product.

To load a sheet, write `csv.decode<Rule>(text, ',')`, where an empty cell is an open field. demo/ does that, and explains each line of an invoice: `stet build demo/main.stet -o tmp/demo && tmp/demo`.

## How it works, and how fast
A line packs into one 64-bit key, and a rule into a mask and a key (packing.stet). Rules with the same mask share a flat hash table, so there are at most 72 tables. They're searched in order of their best priorities, until none is left that could win or tie (tuple_space.stet). A vectorized bit filter spares most of the probes that would miss (filter.stet).

bench/main.stet times two million random lines on one core. These are rough figures from a Xeon server.

| Rules | `decide` | `explain` | A plain scan |
|-|-:|-:|-:|
| 5,000, where more specific ones have higher priorities | 90 ns | 150 ns | 31 µs |
| 5,000, with all 72 masks and random priorities | 190 ns | 290 ns | 27 µs |
| 50,000, with some 40 overridden on each line | 200 ns | 1.1 µs | 500 µs |
| 3,650 dated versions of a single key | 3.5 µs | 3.1 µs | 9 µs |

The last row is the worst case: rules that differ only in dates or priority are read one by one.

## What's proved, and what's tested
Proved, for every rule and line:
- A rule's mask and key accept a line exactly when each state and customer type that the rule gives is the line's, and its prefix begins the line's product code.
- A rule's packed period has a date exactly when that date is neither before its first day nor after its last.
- `decide` never allocates memory.

The search itself is only tested: the hash tables, the filter, the skipping, and so the choice of winner, conflicts, overridden rules and "no rule". The tests compare it with a plain scan of random rule books, shuffle the rules, and check samples of the benchmark's answers. Reading codes and sheets is only tested too. Some of the tables' indexes are checked at run time.
