// Rules that hold for any text, tried on jumbles of the pieces that coordinates are made of.

import mapcoords { Found, Order, Style, find, format, rewrite }
import random

const pieces: List<Text> = [
  "40.7128",
  "-74.0060",
  "122.4194",
  "0.500",
  "12",
  "7.5",
  "48,85",
  "40°",
  "33.865°",
  "74°00'",
  `40°42'46"`,
  "0° 07.656",
  "12:30",
  "N",
  "S",
  "E",
  "W",
  "s",
  "north",
  "west",
  "lat",
  "lat:",
  "lon",
  "long",
  "lon/lat",
  "lat;lon",
  "(°S)",
  "[west]",
  "(WGS84)",
  `"at": [`,
  "]",
  "and",
  "to",
  "café",
  "km",
  "40.7N",
  "74.1W",
  "S33.9",
  "E151.2",
]

const glue: List<Text> = [
  " ",
  " ",
  " ",
  " ",
  " ",
  " ",
  ", ",
  ", ",
  ", ",
  ",",
  "",
  "\n",
  "; ",
  "/",
  "-",
  ". ",
  "(",
  ")",
  "\t",
  "\u{2014}",
  "\"",
]

fn jumble(edit rng: random.Rng) -> Text {
  var text = ""
  for _ in 0..2 + rng.below(7) {
    text.add(pieces[rng.below(pieces.size)])
    text.add(glue[rng.below(glue.size)])
  }

  text
}

fn positions(text: Str, convention: Order?) -> List<Found> {
  find(text, convention).filter(found => found.reading is :position(_, _, _))
}

// Whether the text around the positions is all in the result, in order and at both ends.
fn keeps_surroundings(text: Str, rewritten: Str, finds: [Found]) -> Bool {
  var rest = rewritten, at = 0
  for found in finds {
    if at == 0 and not rest.starts_with(text[..found.start]) { return false }
    rest = rest.cut_text(text[at..found.start]).1 else return false
    at = found.end
  }

  if finds.is_empty() { rewritten == text } else { rest.ends_with(text[at..]) }
}

test "only positions are changed, and what's listed is still there" (seed: u32, style: Style) {
  var rng = random.new(seed)
  for _ in 0..20 {
    text = jumble(edit rng)
    result = rewrite(text, style)
    expect keeps_surroundings(text, result.text, positions(text, none))
    expect result.ambiguous.all(pair => result.text.contains(text[pair.start..pair.end]))
    expect result.refused.all(pair => result.text.contains(text[pair.start..pair.end]))
  }
}

test "a convention changes only the pairs that were ambiguous" (seed: u32, convention: Order) {
  var rng = random.new(seed)
  for _ in 0..20 {
    text = jumble(edit rng)
    without = find(text)
    followed = find(text, convention)
    expect followed.size == without.size
    for index, found in without {
      expect found.reading is :ambiguous(_, _) or followed[index] == found
    }
  }
}

// A second pass may find a pair that was stuck to a number the first time, so it can change others.
test "rewriting a text again doesn't break up a position" (seed: u32, convention: Order?) {
  var rng = random.new(seed)
  for _ in 0..20 {
    text = jumble(edit rng)
    once = rewrite(text, :degrees_minutes_seconds, convention).text
    twice = rewrite(once, :degrees_minutes_seconds, convention).text
    for found in positions(text, convention) {
      :position(position, _, _) = found.reading else continue
      written = format(position, :degrees_minutes_seconds)
      expect twice.count(written) >= once.count(written)
    }
  }
}
