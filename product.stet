// Product codes and their prefixes, in the NCM (Nomenclatura Comum do Mercosul).
//
// Each digit takes four bits, with the first digit highest. A prefix of the digits is then a prefix
// of the bits, which a mask can select.

import ./meaning { starts_with }

pub const code_size = 8
pub const code_count = 100_000_000

pub type PrefixSize = Int where 0 <= it <= code_size

// A whole code, such as 8471.30.12.
pub type Product { internal readonly digits: u32 }
  claim is_decimal(@digits, code_size)

// The first digits of a code, such as 8471. The places after them hold zeros.
pub type Prefix { internal readonly digits: u32, pub readonly size: PrefixSize }
  claim is_decimal(@digits, @size)
  claim @size is 2 | 4..=8  // These are the NCM's levels.

pub spec fn digit(digits: u32, place: Int) -> u32 {
  require 0 <= place < 8

  (digits >> (28 - 4 * place)) & 15
}

// The first `size` places hold decimal digits, and the rest hold zeros.
spec fn is_decimal(digits: u32, size: PrefixSize) -> Bool {
  every place in 0..8 {
    digit(digits, place) <= if place < size { 9 } else { 0 }
  }
}

// The first `size` digits are those of the text, less its dots, and the rest are zeros.
pub spec fn spells(text: [u8], digits: u32, size: PrefixSize) -> Bool {
  written = text.filter(byte => byte != '.')
  written.size == size and every place in 0..8 {
    Int(digit(digits, place)) == if place < size { Int(written[place]) - '0' } else { 0 }
  }
}

// The text is one of the NCM's levels. Five or seven digits could be six or eight that have lost a
// zero, or four or six that have gained one, so those have to be written as the NCM writes them.
pub spec fn is_level(text: [u8]) -> Bool {
  size = digit_count(text)
  has_dots_between_pairs(text) and match size {
    2 | 4 | 6 | 8 => true
    5 | 7 => has_dot_after(text, 4) and has_dot_after(text, size - 1) and text[text.size - 1] != '0'
    else => false
  }
}

// Anything that isn't a digit is a single dot, after a pair of digits and before another digit.
spec fn has_dots_between_pairs(text: [u8]) -> Bool {
  every at in 0..text.size {
    text[at].is_digit() or (is_dot_after_pair(text, at) and at < text.size - 1)
  }
}

spec fn is_dot_after_pair(text: [u8], at: Int) -> Bool {
  0 < at < text.size
    and text[at] == '.'
    and text[at - 1].is_digit()
    and digit_count(text[..at]) % 2 == 0
}

spec fn has_dot_after(text: [u8], count: Int) -> Bool {
  any at in 0..text.size { text[at] == '.' and digit_count(text[..at]) == count }
}

spec fn digit_count(text: [u8]) -> Int { text.filter(byte => byte != '.').size }

Product is Equal
Prefix is Equal

Product is Shown {
  fn text(self) -> Text { dotted(@digits, code_size) }
}

Prefix is Shown {
  fn text(self) -> Text { dotted(@digits, @size) }
}

pub Product is FromText {
  misfit = "must be an NCM code of eight digits"

  // Reads 84713012 or 8471.30.12. A shorter code is refused, since it may have lost a leading zero
  // in a spreadsheet, and would then match the rules of another chapter.
  fn read(text: Str) -> Product? {
    claim if result is some(product) { spells(text.bytes, product.digits, 8) }
    claim if text.size == 8 and text.bytes.all(byte => byte.is_digit()) { result is not none }

    prefix = try Prefix.read(text)
    if prefix.size == code_size { Product { digits: prefix.digits } } else { none }
  }
}

// A sheet of rules refuses a prefix in the same words as any format does.
pub const prefix_misfit =
  "must be an NCM level, such as 0401 or 8471.4, and a spreadsheet may have changed the code"

pub Prefix is FromText {
  misfit = prefix_misfit

  // Reads two, four, six or eight digits, or five or seven in the forms 8471.4 and 8471.30.1. A dot
  // may only stand between pairs of digits, since 101.21 is what a spreadsheet makes of 0101.21.
  fn read(text: Str) -> Prefix? {
    claim (result is not none) == is_level(text.bytes)
    claim if result is some(prefix) {
      prefix.size > 0 and spells(text.bytes, prefix.digits, prefix.size)
    }

    claim if text.size is 2 | 4 | 6 | 8 and text.bytes.all(byte => byte.is_digit()) {
      result is not none
    }

    var digits: u32 = 0, size: PrefixSize = 0, needs_digit = true
    var has_heading_dot = false, has_subheading_dot = false
    for at, byte in text.bytes {
      invariant spells(text.bytes[..at], digits, size) and size <= at
      invariant if at > 0 { needs_digit == (text.bytes[at - 1] == '.') }
      invariant every k in 0..at { text.bytes[k].is_digit() or is_dot_after_pair(text.bytes, k) }
      invariant has_heading_dot == has_dot_after(text.bytes[..at], 4)
      invariant has_subheading_dot == has_dot_after(text.bytes[..at], 6)

      if byte == '.' {
        if needs_digit or size % 2 != 0 { return none }
        if size == 4 { has_heading_dot = true }
        if size == 6 { has_subheading_dot = true }
        needs_digit = true
      } else {
        if size == code_size { return none }
        digits = with_digit(digits, size, u32(try byte.to_digit(10)))
        size += 1
        needs_digit = false
      }
    }

    if needs_digit { return none }
    if size % 2 == 0 { return Prefix { digits, size } }

    has_its_dots = has_heading_dot and (size == 5 or has_subheading_dot)
    if has_its_dots and text.bytes.last() != '0' { Prefix { digits, size } } else { none }
  }
}

// A code as a number, such as 84713012. Unlike their digits' bits, these follow on without gaps.
pub fn code_number(product: Product) -> Int {
  claim 0 <= result < code_count

  decimal_value(product.digits)
}

pub proof fn numbers_tell_codes_apart(a: Product, b: Product) {
  claim (code_number(a) == code_number(b)) == (a == b)

  prove if code_number(a) == code_number(b) {
    every place in 0..8 { digit(a.digits, place) == digit(b.digits, place) }
  }
}

pub fn code_numbered(number: Int) -> Product {
  require 0 <= number < code_count
  claim code_number(result) == number

  var digits: u32 = 0, rest = number
  for place in reverse 0..code_size {
    invariant is_decimal(digits, code_size) and every k in 0..place { digit(digits, k) == 0 }
    invariant rest >= 0 and rest * codes_in_prefix[place] + value_of(digits) == number

    digits = with_digit(digits, place, u32(rest % 10))
    rest /= 10
  }

  Product { digits }
}

// Returns the numbers of the first and the last code that have this prefix.
pub fn code_range(prefix: Prefix) -> (Int, Int) {
  claim 0 <= result.0 <= result.1 < code_count
  claim every product: Product {
    (result.0 <= code_number(product) <= result.1) == starts_with(product, prefix)
  } by {
    cases prefix.size
  }

  first = decimal_value(prefix.digits)
  (first, first + codes_in_prefix[prefix.size] - 1)
}

// How many codes have a prefix, for each of its sizes.
const codes_in_prefix: [Int; code_size + 1] = [
  100_000_000,
  10_000_000,
  1_000_000,
  100_000,
  10_000,
  1_000,
  100,
  10,
  1,
]

spec fn value_of(digits: u32) -> Int {
  10_000_000 * Int(digit(digits, 0))
    + 1_000_000 * Int(digit(digits, 1))
    + 100_000 * Int(digit(digits, 2))
    + 10_000 * Int(digit(digits, 3))
    + 1_000 * Int(digit(digits, 4))
    + 100 * Int(digit(digits, 5))
    + 10 * Int(digit(digits, 6))
    + Int(digit(digits, 7))
}

fn decimal_value(digits: u32) -> Int {
  claim result == value_of(digits)

  var value = 0
  for place in 0..code_size { value = value * 10 + Int((digits >> (28 - 4 * place)) & 15) }

  value
}

fn with_digit(digits: u32, place: Int, value: u32) -> u32 {
  require 0 <= place < code_size, value < 10
  claim every k in 0..8 {
    if k != place { digit(result, k) == digit(digits, k) }
  }

  claim if digit(digits, place) == 0 { digit(result, place) == value }

  digits | (value << (28 - 4 * place))
}

fn dotted(digits: u32, size: PrefixSize) -> Text {
  var text = ""
  for place in 0..size {
    if place is 4 | 6 { text.push('.') }
    text.add_int((digits >> (28 - 4 * place)) & 15)
  }

  text
}
