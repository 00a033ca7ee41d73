// Loads rules from a sheet. No format can read a Rule (rule.stet), so this is the only way to.
//
// It doesn't use `csv.decode` on a record of its own either. That has a guard which only the prover
// of claims can rule out, so `stet add` would warn every caller of it.

import csv { DecimalMark, ParseError, Reader, RecordError, Separator }
import ./cell { BadCell }
import ./rule { Condition, Field, Rule }

const columns: List<Text> = Field.all.map(field => Text(field.name))

// A sheet's first row. A sheet with no rows has no names, and so lacks every column.
data Header { names: List<Text>, line: Size }

// A sheet is refused for the first fault that's found, so the order of the checks is part of its
// behavior. Before a row is checked, `next` refuses it if it isn't well-formed CSV.
pub fn load_rules(
  text: Str,
  separator: Separator,
  comments: [Str],
  decimal_mark: DecimalMark?,
) -> List<Rule> fails ParseError | RecordError {
  claim if succeeds {
    every name in headings(text, separator) {
      columns.any(column => column.bytes == name) or comments.any(comment => comment.bytes == name)
    }
  }

  // A named reader would refuse a row of the wrong length before we could look for its cause.
  var reader = csv.reader(text, separator)
  names: List<Text> = if reader.next() { reader.row } else { [] }
  header = Header { names, line: reader.line }

  check_header_for_swallowed_rows(header, separator)
  check_for_extra_columns(header, comments)
  check_for_repeated_headings(header)
  check_for_missing_columns(header)

  layout = header.names.map(name => Field.from_name(name))

  // A sheet with semicolons often has decimal commas, so its mark stays unknown unless it's given.
  mark: DecimalMark? = if decimal_mark is none and separator != ';' { :point } else { decimal_mark }
  var rules = List<Rule>()
  while reader.next() {
    check_row_for_swallowed_rows(reader, header, separator)
    if reader.row.size != layout.size {
      fail ParseError { line: reader.line, kind: :wrong_cell_count }
    }

    // A spreadsheet saves a blank row as a row of empty cells.
    if reader.row.all(each => each.is_empty()) { continue }
    rules.push(read_rule(reader, layout, mark))
  }

  rules
}

// The cells of a sheet's first row.
pub spec fn headings(text: Str, separator: Separator) -> List<List<u8>> {
  csv.table_of(csv.without_bom(text, true), separator).first() else []
}

// The column is given by its number, since its name would be the text that was swallowed.
fn check_header_for_swallowed_rows(header: Header, separator: Separator) fails RecordError {
  at = find_swallowing_cell(header.names, header.names.size, separator) else return
  fail swallowed_row_error(column_number(at), header.line)
}

// Any other column may have been meant to narrow a rule. So may a second one with a field's name.
fn check_for_extra_columns(header: Header, comments: [Str]) fails RecordError {
  claim if succeeds {
    every name in header.names { columns.has(name) or comments.has(name) }
  }

  for at, name in header.names {
    is_extra = if columns.has(name) { header.names[..at].has(name) } else { not comments.has(name) }
    if is_extra {
      fail RecordError {
        column: header.column_name(at),
        line: header.line,
        message: "is beyond a rule's nine columns, and isn't a comment",
      }
    }
  }
}

// The csv library refuses a sheet of lines in the same way.
fn check_for_repeated_headings(header: Header) fails ParseError {
  named = header.names.filter(name => not name.is_empty())
  if Set.of(named).size < named.size {
    fail ParseError { line: header.line, kind: :duplicate_column }
  }
}

fn check_for_missing_columns(header: Header) fails RecordError {
  column = columns.first_where(each => not header.names.has(each)) else return

  // One of the comments may have been meant as this column, so the first few are shown.
  comments =
    header.names.filter(name => not columns.has(name)).map(name => "'{name.first_bytes(40)}'")
  var hint = ""
  if comments.size > 0 {
    hint = "no field matches {comments.first_items(3).join(" or ")}"
  }

  if comments.size > 3 { hint += " or some more" }
  fail RecordError { column, line: header.line, message: "there's no column with this name", hint }
}

fn check_row_for_swallowed_rows(reader: Reader, header: Header, separator: Separator)
    fails RecordError {
  at = find_swallowing_cell(reader.row, header.names.size, separator) else return
  fail swallowed_row_error(header.column_name(at), reader.line)
}

fn swallowed_row_error(column: Text, line: Size) -> RecordError {
  RecordError {
    column,
    line,
    message: "has a line break and many separators, so a stray quote may have swallowed a row",
  }
}

// Bare quotes in the same column of two rows make one cell of all that's between them, which is
// well-formed CSV. That cell has the end of one row and the start of the other.
//
// It's inline because it runs for every row.
inline fn find_swallowing_cell(row: [Text], column_count: Size, separator: Separator) -> Int? {
  first = try row.find_where(text => has_line_break(text))
  whole = row.find_where(text => has_line_break(text) and parts_in(text, separator) >= column_count)
  if whole is not none { return whole }

  // More quotes can share those separators among several cells, but each line is still a whole row.
  unquoted = row.join("{Char(separator)}")
  lines = unquoted.lines().filter(line => not line.is_empty())
  are_rows = lines.size > 1 and lines.all(line => parts_in(line, separator) == column_count)
  if are_rows { first } else { none }
}

fn has_line_break(text: Str) -> Bool { text.has('\n') or text.has('\r') }

fn parts_in(text: Str, separator: Separator) -> Int {
  text.bytes.count(byte => byte == separator) + 1
}

fn Header.column_name(self, at: Size) -> Text {
  if @names.get(at) is some(name) and not name.is_blank() { name } else { column_number(at) }
}

fn column_number(at: Size) -> Text { "column {at + 1}" }

// The layout has each cell's column, or none for a comment. It has all nine, so every field is set.
fn read_rule(reader: Reader, layout: [Field?], mark: DecimalMark?) -> Rule fails RecordError {
  require reader.row.size <= layout.size

  var rule = Rule { id: "", priority: 0, rate: 0 }
  for at, text in reader.row {
    column = layout[at] else continue
    fill(edit rule, column, text, mark) catch bad {
      fail RecordError {
        column: column.name,
        line: reader.line,
        message: bad.message,
        hint: bad.hint,
      }
    }
  }

  rule
}

fn fill(edit rule: Rule, column: Field, text: Str, mark: DecimalMark?) fails BadCell {
  match column {
    :id => rule.id = text
    :priority => rule.priority = cell.whole_number(text, mark)
    :rate => rule.rate = cell.rate(text, mark)
    :origin => rule.origin = condition(text, () => cell.state(text))
    :destination => rule.destination = condition(text, () => cell.state(text))
    :customer => rule.customer = condition(text, () => cell.customer(text, mark))
    :product => rule.product = condition(text, () => cell.prefix(text))
    :first_day => rule.first_day = condition(text, () => cell.date(text))
    :last_day => rule.last_day = condition(text, () => cell.date(text))
  }
}

// A field is open only if its cell is empty, since a cell that can't be read fails the whole sheet.
fn condition<T>(text: Str, value: fn() -> T fails BadCell) -> Condition<T> fails BadCell {
  if text.is_empty() { :open } else { :given(value()) }
}
