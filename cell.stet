// Reads the cells of a rule sheet. They're spelled as the csv library spells a record's fields, so
// that a sheet of rules can be written in the same way as a sheet of lines.

import csv { DecimalMark }
import decimal
import error
import scalars
import time { Date }
import ./product { Prefix }
import ./rule { CustomerType, Rate, State }

pub data BadCell { message: error.Sentence, hint: Text = "" }

const state_names: List<Text> = State.all.map(each => each.name.upper_ascii())
const signs = ascii_set("+-")
const spaces = ascii_set(" \t")

pub fn whole_number(cell: Str, mark: DecimalMark?) -> Int fails BadCell {
  if cell.is_empty() {
    fail BadCell { message: "is empty, but must be a whole number" }
  }

  text = cell.trim_chars(spaces)
  number = if mark is :comma { scalars.int(text.replace(",", ".")) } else { scalars.int(text) }
  number else fail BadCell { message: "must be a whole number" }
}

// If the sheet's decimal mark isn't known, a point is only accepted where it can't mark thousands.
pub fn rate(cell: Str, mark: DecimalMark?) -> Rate fails BadCell {
  if cell.is_empty() {
    fail BadCell { message: "is empty, but must be a number with at most 4 decimal places" }
  }

  text = cell.trim_chars(spaces)
  if mark is :comma and text.has('.') {
    fail BadCell { message: "has a point, but its decimal mark should be a comma" }
  }

  if mark is none and may_mark_thousands(text) {
    fail BadCell {
      message: "has a point that may mark thousands, so set RecordOptions.decimal_mark",
    }
  }

  number = if mark is :comma { rate_units(text.replace(",", ".")) } else { rate_units(text) }
  units = number else fail BadCell { message: "must be a number with at most 4 decimal places" }
  if units < 0 { fail BadCell { message: "must be at least 0" } }
  Rate.units(units)
}

fn may_mark_thousands(text: Str) -> Bool {
  (whole, fraction) = text.trim_chars(signs).cut('.')
  1 <= whole.size <= 3 and whole[0] is '1'..='9' and fraction?.size == 3
}

// A spreadsheet writes a number such as 1.5E+2 when it has rounded it to fit, so that's refused.
fn rate_units(text: Str) -> Int? {
  has_exponent = text.has('e') or text.has('E')
  if has_exponent and not text.contains("e-") and not text.contains("E-") { return none }
  decimal.read(text, 4)
}

pub fn state(cell: Str) -> State fails BadCell {
  for at, name in state_names {
    if name == cell { return State.all[at] }
  }

  fail BadCell { message: "must be one of the allowed values", hint: state_names.join(", ") }
}

pub fn customer(cell: Str, mark: DecimalMark?) -> CustomerType fails BadCell {
  CustomerType.of(whole_number(cell, mark)) else fail BadCell { message: "must be from 0 to 65535" }
}

pub fn prefix(cell: Str) -> Prefix fails BadCell {
  Prefix.read(cell) else fail BadCell {
    message: "must be an NCM level, such as 0401 or 8471.4, and a spreadsheet may have changed the code",
  }
}

pub fn date(cell: Str) -> Date fails BadCell {
  scalars.date(cell) else fail BadCell { message: "must be a date, such as 2026-01-02" }
}
