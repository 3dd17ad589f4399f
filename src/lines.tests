test count_line_breaks {
  "a b"                => 0
  "a\nb\rc\r\nd\r\r\n" => 4
  "\r\r"               => 2
  "\n\r"               => 2
  "\r\r\r\n"           => 2
}

test "nothing is skipped where no line ends" { expect skip_line_break(each("a", "ab\n"), 1) == 1 }
