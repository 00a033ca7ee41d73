# Notes

## Rules that must always hold
1. My line gets the highest-priority rule that matches it, whichever tables were skipped.
2. A rule is never used on an invoice dated before its first day or after its last.
3. If the highest-priority rules for my line give different rates, I get a conflict and no rate.
4. If no rule matches my line, I get no rate: not zero, and not a near match's.
5. I'm shown every rule that the winner overrode, once each, and no others.
6. Reordering my rules never changes a rate or an audit, and never hides a conflict.
7. A prefix is accepted exactly when it has one of these forms, and means just the digits that I wrote:
   - two, four, six or eight digits, with or without dots between their pairs;
   - five or seven digits, with a dot after the fourth, a dot just before the last, and a last digit other than 0.
8. However I load rules, no field that I wrote is ignored unless I called it a comment.
9. A field is open only if I left it out, left its cell empty or said that it's open.
10. If an audit finds no conflict and no gap, every line in my scope gets a rate.
11. An audit lists every finding once, and no others. Each example is the first line in my scope that shows its finding, and removing all the dead rules changes no decision in my scope.
12. Listing a rule again, later in my list, changes no decision, explanation or audit.
13. A book reports an id as repeated exactly when I listed it more than once.
14. A stray quote never makes a row of my rule sheet vanish, so long as no row is short of cells: the row loads, or the sheet is refused. A swallowed row that was itself short of cells can look like any other note, and so vanish, as can one that a short row swallowed.

## Other rules
Looking up a line:
- A product code has no "Ex", and is never padded with zeros. A line's code may have a dot after its second, fourth or sixth digit, and nowhere else.
- An open origin or destination matches abroad too.
- `explain` lists rules by priority, highest first, then by rate, lowest first, and then as they were first listed.

Building a book:
- An id may be empty, and ids that differ only in case or spaces are different. Rules with different ids are all kept, even if they're alike in every other way.
- When rules with one id are compared, an open day isn't equal to any date, even 9999-12-31.
- A list with several faults is refused for the first rule that's at fault. A rule that differs from an earlier one with its id is refused for that, whatever its days.

Loading a sheet:
- A heading can't be repeated, even a comment's, unless it's empty. Listing "" as a comment allows every column whose heading is empty.
- An extra column is reported before a missing one, so a misspelled heading is named as it was written.
- A row that a stray quote may have swallowed is reported before the other faults of the row that holds it, even the wrong number of cells. A lone CR in a cell counts as a line break.
- Of a row's bad cells, the leftmost is reported.
- An unnamed column is reported by its number, as in "column 10". So is a cell that may have swallowed a row, if it's in the header or beyond the header's columns.

Auditing:
- Order and repeats in a scope's lists don't matter.
- A scope with several faults is refused for the first of them: days, origins, destinations, customer types, then codes.
- Findings with the same example go by their rules' ids byte by byte, and a pair goes by its lower-rate rule before the other.
