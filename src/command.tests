test "case and spacing don't matter" { expect parse("  JOIN  Shed\tAnn ") == :join("shed", "ann") }

test "a line that can't be read says why" {
  expect parse("") fails :unknown_command
  expect parse("dance") fails :unknown_command
  expect parse("join shed") fails :misused(:join)
  expect parse("quit now") fails :misused(:quit)
}

test "a name is short and plain" {
  expect parse("join shed {"a".repeat(16)}") is :join(_, _)
  expect parse("join shed {each("a".repeat(17), "ann:", "\u{1b}[2J", "é")}") fails :bad_name
}

test "any line is read or refused" (line: Text) {
  _ = parse(line) catch _ { return }
}
