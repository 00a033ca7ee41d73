// Loads rules from a sheet. Rule has no line for Csv, since a caller could then load rules with the
// csv library alone, which ignores any column that it doesn't know.

import csv { Csv, DecimalMark, ParseError, RecordError, RecordOptions, Separator }
import time { Date }
import ./product { Prefix }
import ./rule { Condition, CustomerType, Rate, Rule, State }

// A field is none only if its cell is empty, since a cell that can't be read fails the whole sheet.
data Row is Csv {
  id: Text,
  priority: Int,
  rate: Rate,
  origin: State?,
  destination: State?,
  customer: CustomerType?,
  product: Prefix?,
  first_day: Date?,
  last_day: Date?,
}

const columns: List<Text> = csv.column_names<Row>()

pub fn load_rules(
  text: Str,
  separator: Separator,
  comments: [Str],
  decimal_mark: DecimalMark?,
) -> List<Rule> fails ParseError | RecordError {
  claim if succeeds {
    every name in headings(text, separator) {
      columns.any(column => column.bytes == name) or comments.any(comment => comment.bytes == name)
    }
  }

  var header = csv.reader(text, separator)
  if header.next() { check_header(header.row, header.line, comments) }
  csv.decode<Row>(text, separator, RecordOptions { decimal_mark }).map(row => row.rule())
}

// The cells of a sheet's first row.
pub spec fn headings(text: Str, separator: Separator) -> List<List<u8>> {
  csv.table_of(csv.without_bom(text, true), separator).first() else []
}

// Any other column may have been meant to narrow a rule.
fn check_header(names: [Text], line: Size, comments: [Str]) fails RecordError {
  claim if succeeds {
    every name in names { columns.has(name) or comments.has(name) }
  }

  for at, name in names {
    is_extra = if columns.has(name) { names[..at].has(name) } else { not comments.has(name) }
    if is_extra {
      column = if name.is_blank() { "column {at + 1}" } else { name }
      fail RecordError {
        column,
        line,
        message: "is beyond a rule's nine columns, and isn't a comment",
      }
    }
  }
}

fn Row.rule(self) -> Rule {
  Rule {
    id: @id,
    priority: @priority,
    rate: @rate,
    origin: condition(@origin),
    destination: condition(@destination),
    customer: condition(@customer),
    product: condition(@product),
    first_day: condition(@first_day),
    last_day: condition(@last_day),
  }
}

fn condition<T: Copy>(cell: T?) -> Condition<T> { :given(cell else return :open) }
