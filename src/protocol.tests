test "a malformed return is refused" {
  fields = each(
    `"reference":"a","total":0,"lines":[]`,
    `"reference":"","number":"1","total":0,"lines":[]`,
    `"reference":"a","number":"1","total":0.5,"lines":[]`,
    `"reference":"a","number":"1","total":0,"lines":[],"requires":["A"]`,
  )
  expect parse("SUBMIT \{{fields}}") fails :bad
}

test "no line makes the parser panic" (line: List<u8>) {
  _ = parse(line) catch _ { return }
}
