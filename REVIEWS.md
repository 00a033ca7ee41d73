# Reviews

## 2027-01-08, at 7a74552
One bug: a small book can take minutes to audit. No wrong answer or panic was seen.

### Bugs
**1. An audit of 3,100 rules takes three minutes.** The book has a dated rule for each product, and one for each of 100 customer types. Origin and destination are open in all of them.

- For each i from 0 to 2999, a rule for the code 84000000 + 100 × i. It starts on the first of the month that's i mod 24 months after January 2022:
  `p0,20,4,,,,84000000,2022-01-01,`, `p1,20,4,,,,84000100,2022-02-01,`, … `p2999,20,4,,,,84299900,2023-12-01,`
- For each k from 0 to 99, a rule for customer type k. It ends on the last of the month that's k mod 24 months after December 2024:
  `c0,30,7,,,0,,,2024-12-31`, `c1,30,7,,,1,,,2025-01-31`, … `c99,30,7,,,99,,,2025-03-31`
- The scope is 2022-01-01 to 2026-12-31, with those 3,000 codes and 100 types listed, and no list of origins or destinations.

*Right:* no findings, within seconds. "Audit a book before it's used" asked for a manufacturer's 10,000 rules over five years in ten seconds. README.md says that a wide scope isn't slow in itself. It does warn of patchworks, but gives 0.5 s for 10,000 rules, and minutes only for 200,000.

*Seen:* no findings, after **186 s**, in an optimized build. The same book takes 0.4 s for SP to BA alone, and 0.4 s for every route once `general,0,18,,,,,,` is added. With only six customer types it takes 5 s.

Two related books are slow too, over the same days:
- Add a rule for each of the 784 routes and each of the five years, such as `SP-BA-2022,10,12,SP,BA,,,2022-01-01,2022-12-31`. These 7,020 rules take **48 s** with just the codes listed, and 25 s with no lists.
- Take the 3,000 product rules with no first day, and have rule i end as customer type i's did. Add one rule for each route, such as `SP-BA,10,12,SP,BA,,,,`, and one for each type, such as `t0,10,7,,,0,,,`. With the codes and types listed, these 3,884 rules take **110 s** to give 78,400 conflicts.

### For the owner to decide
- **A prefix that a spreadsheet shows with two decimal places is accepted, and gives a wrong rate without warning.** With `general,10,18,,,,,,` and `pc,20,4,,,,8471.00,,`, which was 8471, the code 8471.30.12 gets 18% and not 4%. So it does when 84 becomes 84.00. README.md warns that not all damage can be seen, but only gives 8471.30 becoming 8471.3, after which 8471.39.00 gets 4% and not 18%. The rule for prefixes allows all three. Should a prefix be checked against the NCM's real codes, or against a list of your own?
- **Two different rules with one id are refused,** though the ticket says to keep the first. This is the open question in NOTES.md. For `general` at 18% and at 17%, the message is still "more than one rule has the id general". It doesn't say that they differ or where, though a plain repeat is now allowed. If the refusal stays, should it say so?
- **An audit has no limit on its time or its memory.** As README.md warns, 10,000 open rules with one priority and two rates took 7 s and 1.5 GB, and 200,000 random rules took 80 s. Should a caller be able to set a limit?

### What was tried
- 1,500 random books of up to 400 rules, loaded from sheets, against a scan written for this review. Their audits and repeated ids agreed, as did the decisions and explanations of 460,000 lines. They had shuffled repeats, ids beyond ASCII, the extreme priorities, rates, codes and customer types, up to 379 matches on a line, leap days, and the years 1 and 9999.
- About 95 odd numbers, dates and prefixes in cells, with the numbers under several separators and decimal marks. Also sheets that were pasted together or cut short, or had byte-order marks, blank rows or stray quotes. One small thing: the refusal of 1.500 between semicolons says to set `RecordOptions.decimal_mark`, but the argument of `load_rules` is just `decimal_mark`.
- 22 books with regular keys, such as every route for every customer type, of up to a million rules. The largest were built in about a second.
- Audits of 400 books of up to about 10,000 rules, in layers by route, customer type and product. Nine took over ten seconds, which led to bug 1. All nine had 100 or more customer types.
- README.md's first example, its joined sheets and its audit, from a program that added the package.
- Four slips, in a copy, all of which left every claim proved: listing conflicts and dead rules latest first, giving the wrong reason for an empty scope, reading a sheet's rates ten times too low, and cutting a sheet's prefixes to four digits. README.md now says that those jobs are only tested.

## 2027-01-08, a second review, at 6b996f1
Two more bugs: rules that are read from JSON can get a wrong rate, and a small audit can fill the machine's memory. The code hasn't changed, so the first review's bug and questions still stand.

### Bugs
**2. Rules can be loaded from JSON, which ignores a misspelled field and leaves it open.** `json.decode<List<Rule>>` doesn't compile, and nor does `csv.decode<Rule>`. But in a program that has added the package, this does:

```stet
data Config is Json { rules: List<Rule> }

book = RuleBook(json.decode<Config>(text).rules)
```

The text has `produto` for `product`. The line is for tyres, 4011.10.00, from MG to BA, for customer type 1, on 2027-01-08.

```json
{"rules":[{"id":"general","priority":10,"rate":18},
          {"id":"pc","priority":20,"rate":4,"produto":{"given":"8471"}}]}
```

*Right:* the program doesn't compile, or the text is refused. "Refuse a rule that came in wrong" says to "leave no way of loading rules that ignores a column unasked". A sheet with that heading is refused, and with `product` the tyres get 18%.

*Seen:* it loads, and the tyres get **4% by `pc`**, with no warning. So they do if the rule has `"lastDay":{"given":"2026-12-31"}` in that place, or `"origem":"SP","ncm":"8471"`. That ticket's own `bread`, with `"ex":"01"`, gives 0% to all of 1905.90.90.

The caller has to choose JSON, which README.md neither offers nor warns of. `json.decode_strict` refuses all four texts.

**3. An audit of 3,885 rules takes over 16 GB, to report one dead rule.** The book is `general,10,18,,,,,,` and three sets of dated exemptions, which share a priority and a rate, so none conflict.

- For each i from 0 to 2999, one for the code 84000000 + 100 × i. It starts on the first of the month that's i mod 24 months after January 2022:
  `p0,20,0,,,,84000000,2022-01-01,`, `p1,20,0,,,,84000100,2022-02-01,`, … `p2999,20,0,,,,84299900,2023-12-01,`
- For each k from 0 to 99, one for customer type k. It ends on the last of the month that's k mod 12 months after December 2023:
  `c0,20,0,,,0,,,2023-12-31`, `c1,20,0,,,1,,,2024-01-31`, … `c99,20,0,,,99,,,2024-03-31`
- For each n from 0 to 783, one for route n, in the audit's order of routes. It ends on the last of the month that's n mod 24 months after December 2024:
  `AC-AC,20,0,AC,AC,,,,2024-12-31`, `AC-AL,20,0,AC,AL,,,,2025-01-31`, … `EX-EX,20,0,EX,EX,,,,2026-03-31`
- The scope is 2022-01-01 to 2026-12-31, with those codes and types listed, and no list of origins or destinations.

*Right:* `general` is dead, since every product's exemption starts before any route's ends, and there's no other finding. It should take seconds, and modest memory. README.md says that nothing is proved about memory, but its only figure for an audit is 1.6 GB, to list 25 million conflicts.

*Seen:* an optimized build held **16 GB after 9 s**, with no answer. I stopped it there, since the machine has 24 GB. Bug 1 is about time, so check a fix against both. The smaller audits below did finish, and each found one dead rule and nothing else, except as noted.

| The book and scope above, but | Rules | Time | Peak memory |
|-|-:|-:|-:|
| 20 customer types | 3,805 | 15 s | 4.9 GB |
| 6 customer types | 3,791 | 7 s | 1.8 GB |
| **6 customer types and 9,000 codes** | 9,791 | **34 s** | **9.3 GB** |
| No list of customer types | 3,885 | 1.4 s | 0.4 GB |
| Only the origins SP, MG and AM | 3,885 | 0.3 s | 50 MB |
| Without `general`, so with no findings | 3,884 | 1 s | under 10 MB |

### For the owner to decide
- **Ditto marks in a comment column can swallow a rule.** In a sheet that's edited as text, with `note` as a comment, the rows `b,20,4,,,,8473,,,"` and `c,20,4,,,,8517,,,"` load as `b` alone, with no warning. That's valid CSV, in which `c`'s row is part of `b`'s note. With the quotes escaped, as a spreadsheet saves them, both load. Should a comment be refused if one of its lines reads as a rule?
- **A row that's been commented out is still a rule.** `#old,30,12,,,,8471,,,` loads with the id `#old`, and so does one that starts with `//`. Should such ids be refused?
- **A rate that's saved as a fraction is accepted.** A cell of `18%` is refused, but its plain value, 0.18, loads as 0.18%. Should README.md warn of that, as it does for codes?

### What was tried
- Other ways to load rules, from a program that added the package: JSON, a `Rule is Csv` line of the caller's own, and a CSV row with a flattened rule. The last two don't compile. JSON refuses a bad prefix, a negative rate and a null product. YAML and TOML aren't in this copy of Stet, so try them when bug 2 is fixed.
- The time and peak memory of 400 audits, of layered books with up to 10,500 rules and at most six customer types. Five took 10 to 17 s, running three at a time, and none took over 70 s or 5 GB. Bug 3's book was built by hand. These checked no findings against a scan.
- 200,000 lines against a manufacturer's 10,000 rules, on one core and on four that shared the book, in a development build and an optimized one, and under valgrind. Every decision and explanation was the same.
- A book as a constant, which works, and a decision that's kept after its book is replaced, which doesn't compile.
- Notes of several lines, a rule quoted in a note, a title row, blank ids, a `sep=` line, lone CRs, a closing Ctrl-Z and zero dates. Also 13 odd rows of invoice lines. Each was read rightly or refused.
- A sheet with a million blank rows, 10,000 rules listed 100 times, 10,000 versions of one key that each outrank the last, and a scope that lists every customer type and 500,000 codes. Each was loaded, built and audited in under a second.
