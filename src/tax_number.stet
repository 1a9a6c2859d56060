// Taxpayer identification numbers. They're sealed, so other modules can't print or compare one.
// Everywhere else a taxpayer is a TaxpayerId, which says nothing about their number.
import server/store

const digit_count = 9

sealed Hidden

// A number as it was written on a return, without its spaces and hyphens. It may not be valid.
pub type TaxNumber { characters: Hidden<Text> }

pub fn TaxNumber.new(written: Str) -> TaxNumber {
  claim result.disclose().bytes == written.bytes.filter(c => c != '-' and c != ' ')

  proof dropping_is_filtering(written.bytes, '-')
  proof dropping_is_filtering(written.replace("-", "").bytes, ' ')
  proof two_filters_are_one(written.bytes)
  TaxNumber { characters: Hidden(written.replace("-", "").replace(" ", "")) }
}

pub fn TaxNumber.passes_check(self) -> Bool {
  claim result == @is_valid()

  has_check_digit(reveal @characters.bytes)
}

pub type ValidNumber = TaxNumber where it.passes_check()

// This is the only way to read a number. package.stet says which module may call it.
pub fn TaxNumber.disclose(self) -> Text { reveal @characters }

// The Luhn check: every second digit is doubled, and the digits of the results add up to a
// multiple of ten.
fn has_check_digit(characters: [u8]) -> Bool {
  claim result == is_valid_number(characters)

  if characters.size != digit_count { return false }

  var sum = 0
  for at, character in characters {
    if not character.is_digit() { return false }
    digit = Int(character) - '0'
    weighted = if at % 2 == 1 { 2 * digit } else { digit }
    sum += if weighted > 9 { weighted - 9 } else { weighted }
  }

  sum % 10 == 0
}

// ## What a valid number is

pub spec fn TaxNumber.is_valid(self) -> Bool { is_valid_number(@disclose().bytes) }

pub spec fn TaxNumber.is_same_as(self, other: TaxNumber) -> Bool { @disclose() == other.disclose() }

// The last of nine digits is what the others' sum needs to reach a multiple of ten.
spec fn is_valid_number(n: [u8]) -> Bool {
  if n.size != 9 or not (every c in n { '0' <= c <= '9' }) { return false }
  others = plain(n[0])
    + doubled(n[1])
    + plain(n[2])
    + doubled(n[3])
    + plain(n[4])
    + doubled(n[5])
    + plain(n[6])
    + doubled(n[7])
  plain(n[8]) == (10 - others % 10) % 10
}

spec fn plain(c: u8) -> Int { Int(c) - '0' }

spec fn doubled(c: u8) -> Int { 2 * plain(c) / 10 + 2 * plain(c) % 10 }

// A slip of one character never turns a valid number into another taxpayer's.
pub proof fn one_typo_is_caught(right: [u8], typed: [u8], at: Size) {
  require is_valid_number(right), typed.size == 9, at < 9, typed[at] != right[at]
  require every i in 0..9 { i == at or typed[i] == right[i] }
  claim not is_valid_number(typed)
}

// ## Dropping spaces and hyphens

proof fn dropping_is_filtering(text: [u8], dropped: u8) {
  decreases text.size
  claim text.replace([dropped], []) == text.filter(c => c != dropped)

  if text.find_bytes([dropped]) is some(at) {
    dropping_is_filtering(text[at + 1..], dropped)
    prove text[..at].filter(c => c != dropped) == text[..at]
  }
}

proof fn two_filters_are_one(text: [u8]) {
  claim text.filter(c => c != '-').filter(c => c != ' ') == text.filter(c => c != '-' and c != ' ')
}

// ## The register

pub type TaxpayerId = distinct Int

// The store can't save a seal, so the register's tables are private instead.
pub type Register {
  ids: store.Table<Text, TaxpayerId> = store.Table(),
  numbers: store.Table<TaxpayerId, Text> = store.Table(),
}

pub Register is store.Tables

pub fn Register.new() -> Register { Register {} }

pub fn Register.find(self, number: TaxNumber) -> TaxpayerId? {
  claim result == @id_of(number)

  @ids.get(number.disclose())
}

// Returns the id of the taxpayer with this number, and adds them if they're new.
pub fn Register.enroll(edit self, number: TaxNumber) -> TaxpayerId {
  claim @id_of(number) == result
  claim result == (old self).id_for(number)
  claim @keeps(old self)
  claim if (old self).is_one_to_one() { @is_one_to_one() and @knows(result) }
  claim if (old self).id_of(number) is none { not (old self).knows(result) }
  claim every id: TaxpayerId {
    if (old self).knows(id) { @knows(id) }
  }

  characters = number.disclose()
  if @ids.get(characters) is some(known) { return known }

  id = TaxpayerId(@numbers.size() + 1)
  @numbers.insert(id, characters)
  @ids.insert(characters, id)
  id
}

pub fn Register.number_of(self, id: TaxpayerId) -> TaxNumber {
  claim every number: TaxNumber {
    if @is_one_to_one() and @id_of(number) == id { result.disclose() == number.disclose() }
  }

  TaxNumber { characters: Hidden(@numbers.get(id) else panic("no taxpayer is ever removed")) }
}

pub spec fn Register.id_of(self, number: TaxNumber) -> TaxpayerId? { @ids.row(number.disclose()) }

// A new number gets the next id, whatever its digits are.
pub spec fn Register.id_for(self, number: TaxNumber) -> TaxpayerId {
  @id_of(number) else TaxpayerId(@numbers.size() + 1)
}

pub spec fn Register.knows(self, id: TaxpayerId) -> Bool { @numbers.row(id) is not none }

// The id is that of a number that passes the check.
pub spec fn Register.is_valid_id(self, id: TaxpayerId) -> Bool {
  any number: Text { @ids.row(number) == id and is_valid_number(number.bytes) }
}

// Every number that `before` knew still belongs to the same taxpayer.
pub spec fn Register.keeps(self, before: Register) -> Bool {
  every number: Text {
    if before.ids.row(number) is some(id) { @ids.row(number) == id }
  }
}

// No two numbers have the same id.
pub spec fn Register.is_one_to_one(self) -> Bool {
  every number: Text {
    if @ids.row(number) is some(id) { @numbers.row(id) == number }
  }
}
