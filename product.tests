fn reprinted(text: Str) -> Text? { Prefix.read(text).map(prefix => "{prefix}") }

test reprinted {
  "04"          => "04"
  "84"          => "84"
  "84.71"       => "8471"
  "8470"        => "8470"
  "0401.1"      => "0401.1"
  "8471.4"      => "8471.4"
  "84.71.4"     => "8471.4"
  "0101.21"     => "0101.21"
  "847130"      => "8471.30"
  "8471.30"     => "8471.30"
  "84713012"    => "8471.30.12"
  "8471.30.00"  => "8471.30.00"
  "84.71.30.1"  => "8471.30.1"
  "847130.12"   => "8471.30.12"
  "8471.30.1"   => "8471.30.1"
  "84.71.30.12" => "8471.30.12"
  "99999999"    => "9999.99.99"
}

test "a malformed prefix is refused" {
  text =
    each("", ".", ".84", "84.", "84..71", "101.21", "847130120", "84a1", " 84", "84*", "-1", "８")
  expect Prefix.read(text) is none
}

test "so is one that isn't a level of the NCM, or isn't written as the NCM writes it" {
  texts = [
    "0", "4", "847", "40110", "84713", "84714", "4011010", "8471301", "8471.0", "8471.30.0",
    "8471.301", "84.714", "84.7", "847130.1", "84.7130.1", "401.10",
  ]
  expect Prefix.read(each(texts)) is none
}

test "a code that has lost its leading zero is refused" {
  expect Product.read("01012100") is not none
  expect Product.read(each("1012100", "101.21.00", "0101.21")) is none
}

test "trailing zeros are part of a prefix" { expect Prefix.read("84") != Prefix.read("8400") }

type Number = Int where 0 <= it <= 99_999_999

test "every code reads back from what it prints" (number: Number) {
  plain = number.zero_pad(8)
  product = try Product.read(plain)
  expect "{product}" == "{plain[..4]}.{plain[4..6]}.{plain[6..]}"
  expect Product.read("{product}") == product
}

test "so does every prefix" (number: Number) {
  plain = number.zero_pad(8)
  last = 1 + number % 9
  text = each(plain[..each(2, 4, 6, 8)], "{plain[..4]}.{last}", "{plain[..4]}.{plain[4..6]}.{last}")
  prefix = try Prefix.read(text)
  expect Prefix.read("{prefix}") == prefix
}

// What a cell that holds a number is saved as: 0101.20 as 101.2, and 84 as 84.0.
fn saved_as_decimal(cell: Str) -> Text {
  (whole, fraction) = cell.cut('.')
  places = (fraction else "").trim_end_chars("0")
  "{whole.trim_start_chars("0")}.{if places.is_empty() { "0" } else { places }}"
}

// The NCM has no chapter 00.
type Code = Int where 1_000_000 <= it <= 99_999_999

test "a prefix that's saved as a decimal is never read as another" (code: Code) {
  digits = code.zero_pad(8)
  heading = "{digits[..2]}.{digits[2..4]}"
  cell = each(heading, digits[..each(1..=8)], "{digits[..4]}.{digits[4..each(5, 6)]}")
  saved = saved_as_decimal(cell)

  // The NCM writes its own five-digit prefixes like this, so those can't be refused.
  if saved.size == 6 and saved.find('.') == 4 and not saved.ends_with("0") { return }
  expect Prefix.read(saved) is none or Prefix.read(saved) == Prefix.read(cell)
}

test "a level that's saved as a number is refused, or keeps its meaning" (code: Code) {
  digits = code.zero_pad(8)[..each(2, 4, 6, 8)]
  saved = each(Text(digits.trim_start_chars("0")), saved_as_decimal(digits))
  expect Prefix.read(saved) is none or Prefix.read(saved) == Prefix.read(digits)
}
