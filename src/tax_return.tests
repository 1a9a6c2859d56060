fn clean_return() -> TaxReturn {
  TaxReturn {
    reference: "a",
    number: TaxNumber("046454286"),
    total: 70,
    lines: [100, -30],
    required: ["A", "C"],
    attached: ["C", "B", "A"],
  }
}

expect clean_return().validate().list() == []

test "each fault is flagged for its own reason" {
  expect TaxReturn { ..clean_return(), number: TaxNumber("046454287") }.validate().list()
    == [:bad_number]
  expect TaxReturn { ..clean_return(), total: each(69, 71) }.validate().list()
    == [:mismatched_totals]
  expect TaxReturn { ..clean_return(), attached: ["A", "A", "c"] }.validate().list()
    == [:missing_schedule]
}

test "huge amounts add up exactly" {
  most = Int.max_value()
  expect TaxReturn { ..clean_return(), total: most, lines: [most, most, -most] }.validate().list()
    == []
  expect TaxReturn { ..clean_return(), total: -2, lines: [most, most] }.validate().list()
    == [:mismatched_totals]
}
