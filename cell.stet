// Reads the cells of a rule sheet. They're spelled as the csv library spells a record's fields, so
// that a sheet of rules can be written in the same way as a sheet of lines.

import csv { DecimalMark }
import decimal
import error
import time { Date }
import ./product { Prefix, prefix_misfit }
import ./rule { CustomerType, Rate, State }

pub data BadCell { message: error.Sentence, hint: Text = "" }

const state_names: List<Text> = State.all.map(each => each.name.upper_ascii())
const signs = ascii_set("+-")
const spaces = ascii_set(" \t")

// A number that has been through a float may have lost any digits after its first 15.
const float_limit = 1_000_000_000_000_000

pub fn whole_number(cell: Str, mark: DecimalMark?) -> Int fails BadCell {
  if cell.is_empty() {
    fail BadCell { message: "is empty, but must be a whole number" }
  }

  text = cell.trim_chars(spaces)
  number = if mark is :comma { integer(text.replace(",", ".")) } else { integer(text) }
  number else fail BadCell { message: "must be a whole number" }
}

// Reads 5, 5.0 or 1e+05, but not what may have been rounded, or 5.000, which may mean 5000.
fn integer(text: Str) -> Int? {
  if text.to_int() is some(number) { return number }

  (digits, exponent) = text.cut_text("e+")
  places = digits.cut('.').1?.size else 0
  is_exact = if exponent is some(power) {
    power.size <= 3 and places is not 4 | 5
  } else {
    places is not 0 | 3 and not has_exponent(text)
  }

  number = try decimal.read(text, 0)
  if is_exact and -float_limit < number < float_limit { number } else { none }
}

fn has_exponent(text: Str) -> Bool { text.has('e') or text.has('E') }

// If the sheet's decimal mark isn't known, a point is only accepted where it can't mark thousands.
pub fn rate(cell: Str, mark: DecimalMark?) -> Rate fails BadCell {
  if cell.is_empty() {
    fail BadCell { message: "is empty, but must be a number with at most 4 decimal places" }
  }

  text = cell.trim_chars(spaces)
  if mark is :comma and text.has('.') {
    fail BadCell { message: "has a point, but its decimal mark should be a comma" }
  }

  if mark is none and may_mark_thousands(text) {
    fail BadCell {
      message: "has a point that may mark thousands, so set RecordOptions.decimal_mark",
    }
  }

  number = if mark is :comma { rate_units(text.replace(",", ".")) } else { rate_units(text) }
  units = number else fail BadCell { message: "must be a number with at most 4 decimal places" }
  if units < 0 { fail BadCell { message: "must be at least 0" } }
  Rate.units(units)
}

fn may_mark_thousands(text: Str) -> Bool {
  (whole, fraction) = text.trim_chars(signs).cut('.')
  1 <= whole.size <= 3 and whole[0] is '1'..='9' and fraction?.size == 3
}

// A spreadsheet writes a number such as 1.5E+2 when it has rounded it to fit, so that's refused.
fn rate_units(text: Str) -> Int? {
  if has_exponent(text) and not text.contains("e-") and not text.contains("E-") { return none }
  decimal.read(text, 4)
}

pub fn state(cell: Str) -> State fails BadCell {
  for at, name in state_names {
    if name == cell { return State.all[at] }
  }

  fail BadCell { message: "must be one of the allowed values", hint: state_names.join(", ") }
}

pub fn customer(cell: Str, mark: DecimalMark?) -> CustomerType fails BadCell {
  CustomerType.of(whole_number(cell, mark)) else fail BadCell { message: "must be from 0 to 65535" }
}

pub fn prefix(cell: Str) -> Prefix fails BadCell {
  Prefix.read(cell) else fail BadCell { message: prefix_misfit }
}

pub fn date(cell: Str) -> Date fails BadCell {
  day = cell.first_bytes(10)
  if Date.read(day) is some(found) and keeps_the_day(cell.trim_prefix(day)) { return found }
  fail BadCell { message: "must be a date, such as 2026-01-02" }
}

// A date may be followed by midnight or by a time zone, but not both, since that's a moment.
fn keeps_the_day(suffix: Str) -> Bool {
  if (suffix.strip_prefix(" ") else suffix.strip_prefix("T")) is some(clock) {
    (seconds, fraction) = clock.cut('.')
    return seconds == "00:00:00" and (fraction else "").trim_chars("0").is_empty()
  }

  if (suffix.strip_prefix("+") else suffix.strip_prefix("-")) is some(offset) {
    (hours, minutes) = offset.cut(':')
    return is_two_digits_below(hours, 24) and is_two_digits_below(minutes else "", 60)
  }

  suffix.is_empty() or suffix == "Z"
}

fn is_two_digits_below(text: Str, limit: Int) -> Bool {
  text.size == 2 and text.parse_digits(10) is some(number) and number < limit
}
