// Taxpayer identification numbers. They're sealed, so other modules can't print or compare one.
// Everywhere else a taxpayer is a TaxpayerId, which says nothing about their number.
import server/store

const digit_count = 9

sealed Hidden

// A number as it was written on a return, without its spaces and hyphens. It may not be valid.
pub type TaxNumber { characters: Hidden<Text> }

pub fn TaxNumber.new(written: Str) -> TaxNumber {
  TaxNumber { characters: Hidden(written.replace("-", "").replace(" ", "")) }
}

pub fn TaxNumber.passes_check(self) -> Bool { has_check_digit(reveal @characters.bytes) }

// This is the only way to read a number. package.stet says which module may call it.
pub fn TaxNumber.disclose(self) -> Text { reveal @characters }

// The Luhn check: every second digit is doubled, and the digits of the results add up to a
// multiple of ten.
fn has_check_digit(characters: [u8]) -> Bool {
  if characters.size != digit_count { return false }

  var sum = 0
  for at, character in characters {
    if not character.is_digit() { return false }
    digit = Int(character) - '0'
    weighted = if at % 2 == 1 { 2 * digit } else { digit }
    sum += if weighted > 9 { weighted - 9 } else { weighted }
  }

  sum % 10 == 0
}

// ## The register

pub type TaxpayerId = distinct Int

// The store can't save a seal, so the register's tables are private instead.
pub type Register {
  ids: store.Table<Text, TaxpayerId> = store.Table(),
  numbers: store.Table<TaxpayerId, Text> = store.Table(),
}

pub Register is store.Tables

pub fn Register.new() -> Register { Register {} }

// Returns the id of the taxpayer with this number, and adds them if they're new.
pub fn Register.enroll(edit self, number: TaxNumber) -> TaxpayerId {
  characters = number.disclose()
  if @ids.get(characters) is some(known) { return known }

  id = TaxpayerId(@numbers.size() + 1)
  @numbers.insert(id, characters)
  @ids.insert(characters, id)
  id
}

pub fn Register.number_of(self, id: TaxpayerId) -> TaxNumber {
  TaxNumber { characters: Hidden(@numbers.get(id) else panic("no taxpayer is ever removed")) }
}
