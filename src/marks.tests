// The unit of the mark at the start of the text, and what's left after it.
fn marked(text: Str) -> Text {
  mark = read_mark(text, 0) else return "none"
  "{mark.unit.name}|{text[mark.end..]}"
}

test marked {
  "°N"               => "degrees|N"
  "\u{a0}Â°N"        => "degrees|N"
  " DEG N"           => "degrees| N"
  " degradation"     => "none"
  "\u{2019}46"       => "minutes|46"
  "â€™46"            => "minutes|46"
  " minutes"         => "minutes|"
  "''N"              => "seconds|N"
  "\u{2032}\u{2032}" => "seconds|"
  "â€³N"             => "seconds|N"
  "â€N"              => "seconds|N"
  "&quot;N"          => "seconds|N"
  `\"N`              => "seconds|N"
  `""N`              => "seconds|N"
  `"" Now`           => `seconds|" Now`
  ` "camp"`          => "none"
  ""                 => "none"
}
