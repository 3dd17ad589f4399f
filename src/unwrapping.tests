test unwrap_lines {
  "a\nb\r\nc\r\r\nd\r" => "a b  c   d "
  "> a\n> > b"         => "> a     b"
  "a\n \t\nb"          => "a\n \t b"
}

test "every offset stays the same" (lines: List<Text>) {
  text = lines.join(each("\n", "\r\n", "\n>"))
  expect unwrap_lines(text).size == text.size
}
