test "a malformed return is refused" {
  fields = each(
    `"reference":"a","total":0,"lines":[]`,
    `"reference":"","number":"1","total":0,"lines":[]`,
    `"reference":"a","number":"1","total":0.5,"lines":[]`,
    `"reference":"a","number":"1","total":0,"lines":[],"requires":["A"]`,
  )
  expect parse("SUBMIT \{{fields}}") fails :bad
}

test "a malformed suspension is refused" {
  fields = each(
    `"seconds":1,"note":"x"`,
    `"case":1,"note":"x"`,
    `"case":1,"seconds":1`,
    `"case":-1,"seconds":1,"note":"x"`,
    `"case":"1","seconds":1,"note":"x"`,
    `"case":1,"seconds":-1,"note":"x"`,
    `"case":1,"seconds":1.5,"note":"x"`,
    `"case":1,"seconds":99999999999999999999,"note":"x"`,
    `"case":1,"seconds":1,"note":"x","days":1`,
  )
  expect parse("SUSPEND \{{fields}}") fails :bad
}

test "a malformed reply is refused" {
  expect parse(`REPLY {"reference":"a","note":"` + "é".repeat(250) + `"}`) is :reply(_, _)
  fields = each<Text>(
    `"reference":"a"`,
    `"note":"x"`,
    `"reference":"","note":"x"`,
    `"reference":"a","note":""`,
    `"reference":"a","note":null`,
    `"reference":"a","note":"x` + "é".repeat(250) + `"`,
    `"reference":"a","note":"x","case":1`,
  )
  expect parse("REPLY \{{fields}}") fails :bad
}

test "a malformed correction is refused" {
  padded = "046454286".pad_end(max_number_size)
  expect parse(`CORRECT {"case":1,"number":"` + padded + `"}`) is :correct(_, _)
  fields = each<Text>(
    `"case":1`,
    `"number":"046454286"`,
    `"case":-1,"number":"046454286"`,
    `"case":1,"number":130692544`,
    `"case":1,"number":null`,
    `"case":1,"number":"46454286"`,
    `"case":1,"number":"046.454.286"`,
    `"case":1,"number":"-` + padded + `"`,
    `"case":1,"number":"046454286","note":"x"`,
  )
  expect parse("CORRECT \{{fields}}") fails :bad
}

test "no line makes the parser panic" (line: List<u8>) {
  _ = parse(line) catch _ { return }
}

// Only an unknown command closes the connection.
test "a line is unknown just when its first word isn't a command" (
  other: List<u8>,
  rest: List<u8>,
) {
  commands: List<Text> = [
    "SUBMIT", "NEXT", "RESOLVE", "ESCALATE", "HANDBACK", "SUSPEND", "REPLY", "NOTES", "CORRECT",
    "BACKLOG",
  ]
  for command in commands {
    _ = parse(concat([command, " ", rest])) catch reason {
      expect reason == :bad
      continue
    }
  }

  word = other.cut(' ').0
  if not commands.any(command => command.bytes == word) {
    expect parse(concat([word, " ", rest])) fails :unknown
  }
}
