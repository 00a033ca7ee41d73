fn reprinted(text: Str) -> Text? { Prefix.read(text).map(prefix => "{prefix}") }

test reprinted {
  "0"           => "0"
  "84"          => "84"
  "84.71"       => "8471"
  "84713"       => "8471.3"
  "0101.21"     => "0101.21"
  "8471.30.1"   => "8471.30.1"
  "84.71.30.12" => "8471.30.12"
  "99999999"    => "9999.99.99"
}

test "a malformed prefix is refused" {
  text =
    each("", ".", ".84", "84.", "84..71", "101.21", "847130120", "84a1", " 84", "84*", "-1", "８")
  expect Prefix.read(text) is none
}

test "a code that has lost its leading zero is refused" {
  expect Product.read("01012100") is not none
  expect Product.read(each("1012100", "101.21.00", "0101.21")) is none
}

test "trailing zeros are part of a prefix" { expect Prefix.read("84") != Prefix.read("8400") }

type Number = Int where 0 <= it <= 99_999_999

test "every code reads back from what it prints" (number: Number) {
  plain = number.zero_pad(8)
  product = try Product.read(plain)
  expect "{product}" == "{plain[..4]}.{plain[4..6]}.{plain[6..]}"
  expect Product.read("{product}") == product
}
