expect TaxNumber("046454286").passes_check()
expect TaxNumber("046-454 286").passes_check()
expect not TaxNumber("046454287").passes_check()

test "only nine digits can pass" {
  // All but the blank one have a Luhn sum that's a multiple of ten, if ':' counts as ten.
  expect not TaxNumber(each("", "46454286", "0046454286", "0464542860", ":46454286")).passes_check()
}

test "any one mistyped digit fails the check" {
  number = each("046454286", "130692544", "999999998")
  expect TaxNumber(number).passes_check()
  for at in 0..9 {
    for digit in 0..10 {
      typed = "{number[..at]}{digit}{number[at + 1..]}"
      expect TaxNumber(typed).passes_check() == (typed == number)
    }
  }
}

test "a number is one taxpayer's, however it's punctuated" {
  var register = Register()
  first = register.enroll(TaxNumber("046-454-286"))
  expect register.enroll(TaxNumber("046454287")) != first
  expect register.enroll(TaxNumber(" 046 454 286")) == first
  expect register.number_of(first).disclose() == "046454286"
}
