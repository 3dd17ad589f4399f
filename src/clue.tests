// The clue at the start of the text, and what's left after it.
fn clue_in(text: Str) -> Text {
  clue = read_clue(text, 0) else return "none"
  "{clue.kind.name} {if clue.is_negative { "-" } else { "" }}{clue.axis.name}|{text[clue.end..]}"
}

test clue_in {
  "N40.7"      => "compass latitude|40.7"
  "W: the bay" => "compass -longitude|: the bay"
  "South."     => "compass -latitude|."
  "N/74"       => "compass latitude|/74"
  "Lat. 40"    => "label latitude| 40"
  "LNG = -74"  => "label longitude| -74"
  "lat1"       => "none"
  "later"      => "none"
  "N/A"        => "none"
  "E-mail"     => "none"
  "north-east" => "none"
  "E+5"        => "none"
}
