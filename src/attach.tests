import ./tokens { read_run }

// Each figure of the first run with its letter, then its label's axis, and ? if it's unclear.
fn halves_of(text: Str) -> Text {
  var at = 0
  attach_clues(read_run(text, edit at)).filter_map(token => describe(text, token)).join(" | ")
}

fn describe(text: Str, token: Token) -> Text? {
  :half(half) = token else return none
  label = if half.label is some(clue) { " {clue.axis.name}" } else { "" }
  "{text[half.start()..half.end()]}{label}{if half.is_unclear() { "?" } else { "" }}"
}

test halves_of {
  "N 40.7 W 74.0"                   => "N 40.7 | W 74.0"
  "40.7 N 74.0 W"                   => "40.7 N | 74.0 W"
  "40.7N74.0W"                      => "40.7N | 74.0W"
  "1.5 N40.7 W74.0"                 => "1.5 | N40.7 | W74.0"
  "3 N 40.7 W 74.0"                 => "3 | N 40.7 | W 74.0"
  "12:30 N 40.7, W 74.0"            => "12:30 | N 40.7 | W 74.0"
  "40.7 N 74.0 W 90°"               => "40.7 N | 74.0 W | 90°"
  "north 40.7 S 74.0 W"             => "40.7 S | 74.0 W"
  "40.7 N 74.0 W 12.5"              => "40.7? | 74.0? | 12.5?"
  "40.7 N 74.0"                     => "40.7? | 74.0?"
  "1.5 lon: -74 lat: 40"            => "1.5 | -74 longitude | 40 latitude"
  "40° north lat 74° west long"     => "40° north latitude | 74° west longitude"
  "lat 40.7 lon -74.0 long ago"     => "40.7 latitude | -74.0 longitude"
  "south latitude 40, longitude 74" => "40 latitude? | 74 longitude"
}
