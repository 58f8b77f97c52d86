import ./fixtures { point }

test "case and spacing don't matter" { expect parse("  JOIN  Shed\tAnn ") == :join("shed", "ann") }

test "a line that can't be read says why" {
  expect parse("") fails :unknown_command
  expect parse("dance") fails :unknown_command
  expect parse("join shed") fails :misused(:join)
  expect parse("quit now") fails :misused(:quit)
}

test "a name is short and plain" {
  expect parse("join shed {"a".repeat(16)}") is :join(_, _)
  expect parse("join shed {each("a".repeat(17), "ann:", "\u{1b}[2J", "é")}") fails :bad_name
}

test "a name has only letters, digits, - and _" {
  allowed = "abcdefghijklmnopqrstuvwxyz0123456789-_"
  for byte in 0..128 { expect is_name_byte(u8(byte)) == allowed.bytes.has(u8(byte)) }
}

test "any line is read or refused" (line: Text) {
  _ = parse(line) catch _ { return }
}

test "moves name their points, and a swing may name its ladder" {
  (a, b, c) = (point("a1"), point("e1"), point("c4"))
  expect parse("plant A1 e1 c4") == :play(:plant(a, b, c))
  expect parse("swing a1 e1") == :play(:swing(none, a, b))
  ladder = each(1, 2, 3)
  expect parse("swing {ladder} a1 e1") == :play(:swing(ladder, a, b))
  expect parse("plant a1 e1") fails :misused(:plant)
  expect parse("swing a1 e1 c4") fails :misused(:swing)
  expect parse("plant a1 e1 m4") fails :bad_point
}

test "an orchard's number has to be in range" {
  expect parse("start 999999") == :start(999_999)
  expect parse("start {each("1000000", "-1", "x", "9".repeat(30))}") fails :bad_orchard
}

test "only a plant or a swing can be tested" {
  expect parse("test swing a1 e1") == :test(:swing(none, point("a1"), point("e1")))
  expect parse(each("test", "test pass")) fails :misused(:test)
}

test "the line for a move is read back as that move" (move: Move) {
  expect parse(line_for(move)) == :play(move)
}
