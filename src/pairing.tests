import ./attach { attach_clues }
import ./tokens { leads_on, read_run }

// The text's pairs in angle brackets, and "crowd" for each crowd.
fn groups_of(text: Str) -> Text {
  var at = 0, grouper = Grouper(3), groups = List<Group>()
  while at < text.size {
    run = read_run(text, edit at)
    groups.append(grouper.add(attach_clues(run), leads_on(run) and at < text.size))
  }

  groups
    .map(found => match found {
      :pair(pair) => "<{text[pair.first.start()..pair.second.end()]}>"
      :crowd(_, _) => "crowd"
    })
    .join(" ")
}

test "two figures pair across a separator" {
  text = each("1.5, 2.5", "1.5 2.5", "1.5/2.5", "1.5; 2.5", "1.5,\n2.5", "1N and 2W", "1N\n- 2W")
  expect groups_of(text) == "<{text}>"
}

test "ranges, columns and whole numbers don't pair" {
  text = each("1.5 to 2.5", "1.5 - 2.5", "1.5 and 2.5", "1.5\n2.5", "40, 74", "30°, 60°", "S01E05")
  expect groups_of(text) == ""
}

test groups_of {
  "1.111,2.222 3.333,4.444"        => "<1.111,2.222> <3.333,4.444>"
  "1.111 2.222, 3.333 4.444"       => "<1.111 2.222> <3.333 4.444>"
  "1.111, 2.222 to 3.333, 4.444"   => "<1.111, 2.222> <3.333, 4.444>"
  "(1.111, 2.222), (3.333, 4.444)" => "<1.111, 2.222> <3.333, 4.444>"
  "5, 1.111, 2.222, 12"            => "<1.111, 2.222>"
  "1.111, 2.222, 3.333"            => "crowd"
  "1.111, 2.222, 3.333, 4.444"     => "crowd"
  "4.5 1.111, 2.222 10.5"          => "crowd"
  "1.111 to 2.222, 3.333 to 4.444" => "crowd"
  "1.5, 2.5, 3.5"                  => ""
  "1N, 2W 3N, 4W"                  => "<1N, 2W> <3N, 4W>"
  "12.5 1N 2W 10.5"                => "<1N 2W>"
  "1N to 2N, 3W to 4W"             => "crowd"
  "9N, 1N 2W"                      => "crowd"
  "1.111N, 2.222, 3.333"           => "crowd"
  "9W\n1N 2W\n3N 4W"               => "<1N 2W> <3N 4W>"
  "1N\n2W\n3N\n4W"                 => "<1N\n2W> <3N\n4W>"
}
