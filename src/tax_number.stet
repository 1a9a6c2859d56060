// Taxpayer identification numbers. They're sealed, so other modules can't print or compare one.

const digit_count = 9

sealed Hidden

// A number as it was written on a return, without its spaces and hyphens. It may not be valid.
pub type TaxNumber { characters: Hidden<Text> }

pub fn TaxNumber.new(written: Str) -> TaxNumber {
  TaxNumber { characters: Hidden(written.replace("-", "").replace(" ", "")) }
}

pub fn TaxNumber.passes_check(self) -> Bool { has_check_digit(reveal @characters.bytes) }

// The Luhn check: every second digit is doubled, and the digits of the results add up to a
// multiple of ten.
fn has_check_digit(characters: [u8]) -> Bool {
  if characters.size != digit_count { return false }

  var sum = 0
  for at, character in characters {
    if not character.is_digit() { return false }
    digit = Int(character) - '0'
    weighted = if at % 2 == 1 { 2 * digit } else { digit }
    sum += if weighted > 9 { weighted - 9 } else { weighted }
  }

  sum % 10 == 0
}
