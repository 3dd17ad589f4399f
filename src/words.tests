fn after_word(text: Str) -> Text { text[skip_word(text, 0)..] }

test after_word {
  "Bob's 40.7"                           => " 40.7"
  "v1.2.3, next"                         => ", next"
  "2024-05-01T10:30 40.7"                => " 40.7"
  "Zürich:47.3"                          => ":47.3"
  "Paris,48.8"                           => ",48.8"
  "camp\u{2014}40.7"                     => "\u{2014}40.7"
  "https://example.com/@40.7,-74.0 next" => " next"
  "example.com/maps?q=40.7,-74.0\nnext"  => "\nnext"
  "example.com?q=40.7,-74.0"             => ""
  "geo:40.7,-74.0"                       => ""
  "Geo: 40.7, -74.0"                     => ": 40.7, -74.0"
}
