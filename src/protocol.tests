test "sizes are checked as they come in" {
  expect parse_machine_line("screens 1x1000000")
    == :screens([Extent { width: 1, height: 1_000_000 }])
  expect parse_machine_line("screens") == :screens([])

  bad = each("0x5", "5x0", "5x", "x5", "5", "-5x5", "5x5x5", "1000001x5", "99999999999999999999x5")
  expect parse_machine_line("screens 5x5 {bad}") is none
  expect parse_hello("machine token {bad}") is none
}

test "distances are checked as they come in" {
  expect parse_desk_line("move -1000000 1000000") == :input(:move(-1_000_000, 1_000_000))
  expect parse_desk_line(each("move 1", "move 1 2 3", "move 1.5 2", "move 0 -1000001")) is none
}

test "a key's name is checked as it comes in, since it's written to another machine" {
  longest = "x".repeat(32)
  expect parse_desk_line("down {longest}") == :input(:down(longest))
  expect Key.of(each("", "{longest}x", "X", "a b", "a\nclipboard", "a\r", "é")) is none
}

test "no line makes a parser panic" (line: List<u8>) {
  _ = parse_hello(line)
  _ = parse_desk_line(line)
  _ = parse_machine_line(line)
}

test "copied text is a JSON string" (text: Text) {
  expect parse_machine_line("copied {json.quote(text)}") == :copied(text)
  expect parse_machine_line(each("copied", "copied plain", `copied "a" "b"`, "copied 5")) is none
}

test "only a line of copied text may be long" {
  expect parse_machine_line("screens" + " 1x1".repeat(300)) is none
}
