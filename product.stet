// Product codes and their prefixes, in the NCM (Nomenclatura Comum do Mercosul).
//
// Each digit takes four bits, with the first digit highest. A prefix of the digits is then a prefix
// of the bits, which a mask can select.

pub const code_size = 8

pub type PrefixSize = Int where 0 <= it <= code_size

// A whole code, such as 8471.30.12.
pub type Product { internal readonly digits: u32 }

// The first digits of a code, such as 8471. The places after them hold zeros.
pub type Prefix { internal readonly digits: u32, pub readonly size: PrefixSize }

Product is Equal
Prefix is Equal

Product is Shown {
  fn text(self) -> Text { dotted(@digits, code_size) }
}

Prefix is Shown {
  fn text(self) -> Text { dotted(@digits, @size) }
}

pub Product is FromText {
  misfit = "must be an NCM code of eight digits"

  // Reads 84713012 or 8471.30.12. A shorter code is refused, since it may have lost a leading zero
  // in a spreadsheet, and would then match the rules of another chapter.
  fn read(text: Str) -> Product? {
    prefix = try Prefix.read(text)
    if prefix.size == code_size { Product { digits: prefix.digits } } else { none }
  }
}

pub Prefix is FromText {
  misfit = "must be the first digits of an NCM code"

  // Reads one to eight digits. A dot may stand between pairs of digits, as in 84.71 or 8471.30.1.
  // Anywhere else it's refused, since 101.21 is what a spreadsheet makes of 0101.21.
  fn read(text: Str) -> Prefix? {
    var digits: u32 = 0, size: PrefixSize = 0, needs_digit = true
    for byte in text.bytes {
      if byte == '.' {
        if needs_digit or size % 2 != 0 { return none }
        needs_digit = true
      } else {
        if size == code_size { return none }
        digits |= u32(try byte.to_digit(10)) << (28 - 4 * size)
        size += 1
        needs_digit = false
      }
    }

    if needs_digit { none } else { Prefix { digits, size } }
  }
}

fn dotted(digits: u32, size: PrefixSize) -> Text {
  var text = ""
  for place in 0..size {
    if place is 4 | 6 { text.push('.') }
    text.add_int((digits >> (28 - 4 * place)) & 15)
  }

  text
}
