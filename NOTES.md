# Notes

## Rules that must always hold
1. My line gets the highest-priority rule that matches it, whichever tables were skipped.
2. A rule is never used on an invoice dated before its first day or after its last.
3. If the highest-priority rules for my line give different rates, I get a conflict and no rate.
4. If no rule matches my line, I get no rate: not zero, and not a near match's.
5. I'm shown every rule that the winner overrode, once each, and no others.
6. Reordering my rules never changes a rate, or hides a conflict.
7. A prefix is accepted exactly when it has one of these forms, and means just the digits that I wrote:
   - two, four, six or eight digits, with or without dots between their pairs;
   - five or seven digits, with a dot after the fourth, a dot just before the last, and a last digit other than 0.
8. However I load rules, no field that I wrote is ignored unless I called it a comment.
9. A field is open only if I left it out, left its cell empty or said that it's open.
10. If an audit finds no conflict and no gap, every line in my scope gets a rate.
11. Every finding is real: its example is in my scope and shows it, and removing all the dead rules changes no decision in my scope.
12. Reordering my rules never changes an audit.
13. Listing a rule again, later in my list, changes no decision, explanation or audit.
14. A book reports an id as repeated exactly when I listed it more than once.
15. A stray quote never makes a row of my rule sheet vanish: the row loads, or the sheet is refused.
16. An audit lists every finding once, with its first example, and no others.

## Other rules
- A product code is an eight-digit NCM code, with no "Ex".
- A disagreement that a higher rule overrides is no conflict. Both sides are listed as overridden.
- Rules disagree only about the rate, and each tax has its own book.
- The caller numbers the customer types.
- Tied rules that agree aren't a conflict. The one listed first wins, going by where each id first appears, and the rest are leaders, not overridden.
- A conflict names the tied rules with the lowest and the highest rate. `explain` lists all of them.
- A book is accepted even if it has conflicts, dead rules or gaps.
- `explain` lists rules by priority, highest first, then by rate, lowest first, and then as they were first listed.
- An open origin or destination matches abroad too.
- A code may have a dot after its second, fourth or sixth digit, as in 84.71 or 8471.30.1, and nowhere else. It's never padded with zeros.
- An id may be empty, and ids that differ only in case or spaces are different.
- Rules with the same id have to be equal in every field, however their cells were spelled. An open day isn't equal to any date, even 9999-12-31.
- Rules with different ids are all kept, even if they're alike in every other way.
- A list with several faults is refused for the first rule that's at fault. A rule that differs from an earlier one with its id is refused for that, whatever its days.
- A sheet has to have every column. It writes states in capitals, and dates as 2027-01-08.
- An extra column is reported before a missing one, so a misspelled heading is named as it was written.
- An unnamed column is reported by its number, as in "column 10". Listing "" as a comment allows every column whose heading is empty.
- A row that a stray quote may have swallowed is reported before the other faults of the row that holds it, even the wrong number of cells. A lone CR in a cell counts as a line break. A cell in the header, or beyond its columns, is reported by its number.
- A heading can't be repeated, even a comment's, unless it's empty.
- An audit's scope is every line that can be made from its days and its lists. Order and repeats in a list don't matter.
- A scope with several faults is refused for the first of them: days, origins, destinations, customer types, then codes.
- An audit cuts no list short, even to keep within its time and memory, and has no limit for a caller to set.
- Findings with the same example are in order of their rules' ids, byte by byte. A pair goes by its lower-rate rule, and then by the other.
