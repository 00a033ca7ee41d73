# Reviews

## 2027-01-08, at 7a74552
One bug: a small book can take minutes to audit. No wrong answer or panic was seen.

### Bugs
**1. An audit of 3,100 rules takes three minutes.** The book has a dated rule for each product, and one for each of 100 customer types. Origin and destination are open in all of them.

- For each i from 0 to 2999, a rule for the code 84000000 + 100 × i. It starts on the first of the month that's i mod 24 months after January 2022:
  `p0,20,4,,,,84000000,2022-01-01,`, `p1,20,4,,,,84000100,2022-02-01,`, … `p2999,20,4,,,,84299900,2023-12-01,`
- For each k from 0 to 99, a rule for customer type k. It ends on the last of the month that's k mod 24 months after December 2024:
  `c0,30,7,,,0,,,2024-12-31`, `c1,30,7,,,1,,,2025-01-31`, … `c99,30,7,,,99,,,2025-03-31`
- The scope is 2022-01-01 to 2026-12-31, with those 3,000 codes and 100 types listed, and no list of origins or destinations.

*Right:* no findings, within seconds. "Audit a book before it's used" asked for a manufacturer's 10,000 rules over five years in ten seconds. README.md says that a wide scope isn't slow in itself. It does warn of patchworks, but gives 0.5 s for 10,000 rules, and minutes only for 200,000.

*Seen:* no findings, after **186 s**, in an optimized build. The same book takes 0.4 s for SP to BA alone, and 0.4 s for every route once `general,0,18,,,,,,` is added. With only six customer types it takes 5 s.

Two related books are slow too, over the same days:
- Add a rule for each of the 784 routes and each of the five years, such as `SP-BA-2022,10,12,SP,BA,,,2022-01-01,2022-12-31`. These 7,020 rules take **48 s** with just the codes listed, and 25 s with no lists.
- Take the 3,000 product rules with no first day, and have rule i end as customer type i's did. Add one rule for each route, such as `SP-BA,10,12,SP,BA,,,,`, and one for each type, such as `t0,10,7,,,0,,,`. With the codes and types listed, these 3,884 rules take **110 s** to give 78,400 conflicts.

### For the owner to decide
- **A prefix that a spreadsheet shows with two decimal places is accepted, and gives a wrong rate without warning.** With `general,10,18,,,,,,` and `pc,20,4,,,,8471.00,,`, which was 8471, the code 8471.30.12 gets 18% and not 4%. So it does when 84 becomes 84.00. README.md warns that not all damage can be seen, but only gives 8471.30 becoming 8471.3, after which 8471.39.00 gets 4% and not 18%. The rule for prefixes allows all three. Should a prefix be checked against the NCM's real codes, or against a list of your own?
- **Two different rules with one id are refused,** though the ticket says to keep the first. This is the open question in NOTES.md. For `general` at 18% and at 17%, the message is still "more than one rule has the id general". It doesn't say that they differ or where, though a plain repeat is now allowed. If the refusal stays, should it say so?
- **An audit has no limit on its time or its memory.** As README.md warns, 10,000 open rules with one priority and two rates took 7 s and 1.5 GB, and 200,000 random rules took 80 s. Should a caller be able to set a limit?

### What was tried
- 1,500 random books of up to 400 rules, loaded from sheets, against a scan written for this review. Their audits and repeated ids agreed, as did the decisions and explanations of 460,000 lines. They had shuffled repeats, ids beyond ASCII, the extreme priorities, rates, codes and customer types, up to 379 matches on a line, leap days, and the years 1 and 9999.
- About 95 odd numbers, dates and prefixes in cells, with the numbers under several separators and decimal marks. Also sheets that were pasted together or cut short, or had byte-order marks, blank rows or stray quotes. One small thing: the refusal of 1.500 between semicolons says to set `RecordOptions.decimal_mark`, but the argument of `load_rules` is just `decimal_mark`.
- 22 books with regular keys, such as every route for every customer type, of up to a million rules. The largest were built in about a second.
- Audits of 400 books of up to about 10,000 rules, in layers by route, customer type and product. Nine took over ten seconds, which led to bug 1. All nine had 100 or more customer types.
- README.md's first example, its joined sheets and its audit, from a program that added the package.
- Four slips, in a copy, all of which left every claim proved: listing conflicts and dead rules latest first, giving the wrong reason for an empty scope, reading a sheet's rates ten times too low, and cutting a sheet's prefixes to four digits. README.md now says that those jobs are only tested.
