// Loads rules from a sheet. No format can read a Rule (rule.stet), so this is the only way to.
//
// It doesn't use `csv.decode` on a record of its own either. That has a guard which only the prover
// of claims can rule out, so `stet add` would warn every caller of it.

import csv { DecimalMark, ParseError, Reader, RecordError, Separator }
import ./cell { BadCell }
import ./rule { Condition, Field, Rule }

const columns: List<Text> = Field.all.map(field => Text(field.name))

pub fn load_rules(
  text: Str,
  separator: Separator,
  comments: [Str],
  decimal_mark: DecimalMark?,
) -> List<Rule> fails ParseError | RecordError {
  claim if succeeds {
    every name in headings(text, separator) {
      columns.any(column => column.bytes == name) or comments.any(comment => comment.bytes == name)
    }
  }

  // A named reader would refuse a row of the wrong length before we could look for its cause.
  var reader = csv.reader(text, separator), rules = List<Rule>()
  if reader.next() {
    check_for_swallowed_rows(reader, List.filled(reader.row.size, Text("")), separator)
    check_header(reader.row, reader.line, comments)
  }

  header = csv.named_reader(text, separator)
  check_for_missing_columns(header.names, header.line)
  layout = header.names.map(name => Field.from_name(name))

  // A sheet with semicolons often has decimal commas, so its mark stays unknown unless it's given.
  mark: DecimalMark? = if decimal_mark is none and separator != ';' { :point } else { decimal_mark }
  while reader.next() {
    check_for_swallowed_rows(reader, header.names, separator)
    if reader.row.size != layout.size {
      fail ParseError { line: reader.line, kind: :wrong_cell_count }
    }

    // A spreadsheet saves a blank row as a row of empty cells.
    if reader.row.any(each => not each.is_empty()) { rules.push(read_rule(reader, layout, mark)) }
  }

  rules
}

// The cells of a sheet's first row.
pub spec fn headings(text: Str, separator: Separator) -> List<List<u8>> {
  csv.table_of(csv.without_bom(text, true), separator).first() else []
}

// Any other column may have been meant to narrow a rule.
fn check_header(names: [Text], line: Size, comments: [Str]) fails RecordError {
  claim if succeeds {
    every name in names { columns.has(name) or comments.has(name) }
  }

  for at, name in names {
    is_extra = if columns.has(name) { names[..at].has(name) } else { not comments.has(name) }
    if is_extra {
      fail RecordError {
        column: column_name(names, at),
        line,
        message: "is beyond a rule's nine columns, and isn't a comment",
      }
    }
  }
}

fn column_name(names: [Text], at: Size) -> Text {
  if names.get(at) is some(name) and not name.is_blank() { name } else { "column {at + 1}" }
}

fn check_for_swallowed_rows(reader: Reader, names: [Text], separator: Separator) fails RecordError {
  at = find_swallowing_cell(reader.row, names.size, separator) else return
  fail RecordError {
    column: column_name(names, at),
    line: reader.line,
    message: "has a line break and many separators, so a stray quote may have swallowed a row",
  }
}

// Bare quotes in the same column of two rows make one cell of all that's between them, which is
// well-formed CSV. That cell has the end of one row and the start of the other.
fn find_swallowing_cell(row: [Text], column_count: Size, separator: Separator) -> Int? {
  first = try row.find_where(text => has_line_break(text))
  whole = row.find_where(text => has_line_break(text) and parts_in(text, separator) >= column_count)
  if whole is not none { return whole }

  // More quotes can share those separators among several cells, but each line is still a whole row.
  unquoted = row.join("{Char(separator)}")
  lines = unquoted.lines().filter(line => not line.is_empty())
  are_rows = lines.size > 1 and lines.all(line => parts_in(line, separator) == column_count)
  if are_rows { first } else { none }
}

fn has_line_break(text: Str) -> Bool { text.has('\n') or text.has('\r') }

fn parts_in(text: Str, separator: Separator) -> Int {
  text.bytes.count(byte => byte == separator) + 1
}

fn check_for_missing_columns(names: [Text], line: Size) fails RecordError {
  column = columns.first_where(each => not names.has(each)) else return

  // One of the comments may have been meant as this column, so the first few are shown.
  comments = names.filter(name => not columns.has(name)).map(name => "'{name.first_bytes(40)}'")
  var hint = ""
  if comments.size > 0 {
    hint = "no field matches {comments.first_items(3).join(" or ")}"
  }

  if comments.size > 3 { hint += " or some more" }
  fail RecordError { column, line, message: "there's no column with this name", hint }
}

// The layout has each cell's column, or none for a comment. It has all nine, so every field is set.
fn read_rule(reader: Reader, layout: [Field?], mark: DecimalMark?) -> Rule fails RecordError {
  require reader.row.size <= layout.size

  var rule = Rule { id: "", priority: 0, rate: 0 }
  for at, text in reader.row {
    column = layout[at] else continue
    fill(edit rule, column, text, mark) catch bad {
      fail RecordError {
        column: column.name,
        line: reader.line,
        message: bad.message,
        hint: bad.hint,
      }
    }
  }

  rule
}

fn fill(edit rule: Rule, column: Field, text: Str, mark: DecimalMark?) fails BadCell {
  match column {
    :id => rule.id = text
    :priority => rule.priority = cell.whole_number(text, mark)
    :rate => rule.rate = cell.rate(text, mark)
    :origin => rule.origin = condition(text, () => cell.state(text))
    :destination => rule.destination = condition(text, () => cell.state(text))
    :customer => rule.customer = condition(text, () => cell.customer(text, mark))
    :product => rule.product = condition(text, () => cell.prefix(text))
    :first_day => rule.first_day = condition(text, () => cell.date(text))
    :last_day => rule.last_day = condition(text, () => cell.date(text))
  }
}

// A field is open only if its cell is empty, since a cell that can't be read fails the whole sheet.
fn condition<T>(text: Str, value: fn() -> T fails BadCell) -> Condition<T> fails BadCell {
  if text.is_empty() { :open } else { :given(value()) }
}
