// Rules that hold for any text, tried on jumbles of the pieces that coordinates are made of.

import mapcoords { Ambiguous, Found, Order, Reading, Refused, Style, find, format, rewrite }
import random

const pieces: List<Text> = [
  "40.7128",
  "-74.0060",
  "122.4194",
  "0.500",
  "12",
  "7.5",
  "48,85",
  "40°",
  "33.865°",
  "74°00'",
  `40°42'46"`,
  "0° 07.656",
  "0°07'.6",
  "12:30",
  "N",
  "S",
  "E",
  "W",
  "s",
  "north",
  "west",
  "lat",
  "lat:",
  "lon",
  "long",
  "lon/lat",
  "lat;lon",
  "(°S)",
  "[west]",
  "(WGS84)",
  `"at": [`,
  "]",
  "and",
  "to",
  "café",
  "km",
  "40.7N",
  "74.1W",
  "S33.9",
  "E151.2",
]

const glue: List<Text> = [
  " ",
  " ",
  " ",
  " ",
  " ",
  " ",
  ", ",
  ", ",
  ", ",
  ",",
  "",
  "\n",
  "; ",
  "/",
  "-",
  ". ",
  "(",
  ")",
  "\t",
  "\u{2014}",
  "\"",
]

// Few jumbles of single pieces hold a position, and hardly any hold two or a labeled one.
const halves: List<Text> = [
  "40.7N",
  "S 33.9",
  "12°30'S",
  "lat: -0.25",
  "7.5 north lat",
  "74.1 W",
  "E151.2",
  "lon -122.4",
  "long: 2°17'E",
  "-151.2093",
]

fn jumble(edit rng: random.Rng) -> Text {
  var text = ""
  share_of_halves = rng.below(3)
  for _ in 0..2 + rng.below(7) {
    choices = if rng.below(3) < share_of_halves { halves } else { pieces }
    text.add(choices[rng.below(choices.size)])
    text.add(glue[rng.below(glue.size)])
  }

  text
}

fn positions(text: Str, convention: Order?) -> List<Found> {
  find(text, convention).filter(found => found.reading is :position(_, _, _))
}

// The text of a pair, in the five parts that a rewrite treats differently.
data Parts { lead: Str, first: Str, between: Str, second: Str, trail: Str }

const labels: List<Text> = ["lat", "long", "lon"]
const compass_words: List<Text> = ["north", "west", "N", "S", "E", "W", "s"]

fn without(text: Str, words: [Text]) -> Text {
  var rest = Text(text)
  for word in words { rest = rest.replace(word, "") }
  rest
}

fn has_only(text: Str, allowed: Str) -> Bool { text.chars.all(c => allowed.char_list().has(c)) }

fn is_label_or_empty(text: Str) -> Bool {
  text.is_empty()
    or (labels.any(label => text.contains(label)) and has_only(without(text, labels), " \t.:"))
}

// One number with its sign and marks, and at most one compass word.
fn is_angle(text: Str) -> Bool {
  is_number(text) or compass_words.any(word => {
    is_number(text.trim_prefix(word).trim_start()) or is_number(text.trim_suffix(word).trim_end())
  })
}

fn is_number(text: Str) -> Bool {
  digits = text.trim_prefix("-").trim_prefix("\u{2014}")
  has_only(digits, "0123456789.,:°'\" ")
    and digits.get(0) is some('0'..='9')
    and digits.chars.last() is some('0'..='9' | '°' | '\'' | '"')
    and not digits.contains(", ")
}

fn is_separator(text: Str) -> Bool {
  has_only(without(text, labels + ["and"]), " \t\n,;/.:-\u{2014}")
}

// Tries each way to cut a pair's text, and returns those that give two angles and their labels.
fn ways_to_part(pair: Str) -> List<Parts> {
  cuts = List.filled_by(pair.size + 1, at => at).filter(at => pair.is_boundary(at))
  var ways = List<Parts>()
  for start in cuts.filter(at => is_label_or_empty(pair[..at])) {
    for end in cuts.filter(at => at > start and is_label_or_empty(pair[at..])) {
      for left in cuts.filter(at => start < at < end and is_angle(pair[start..at])) {
        for right in cuts.filter(at => left <= at < end and is_separator(pair[left..at])) {
          if not is_angle(pair[right..end]) { continue }
          ways.push(Parts {
            lead: pair[..start],
            first: pair[start..left],
            between: pair[left..right],
            second: pair[right..end],
            trail: pair[end..],
          })
        }
      }
    }
  }

  ways
}

// Only a heading leaves a choice: it keeps a semicolon, and its own order over the style's.
fn rewritings_of(pair: Str, reading: Reading, style: Style, may_have_heading: Bool) -> List<Text> {
  :position(position, order, _) = reading else return [Text(pair)]
  usual_order: Order = if style is :signed(chosen) { chosen } else { :latitude_first }
  usual = format(position, style).split_text(", ").map(half => Text(half))
  as_read = if order == usual_order { copy usual } else { usual.reversed() }
  is_labeled = labels.any(label => pair.contains(label))

  var allowed = List<Text>()
  for parts in ways_to_part(pair) {
    is_kept = (labels + ["\t", "\n"]).any(word => parts.between.contains(word))
    between = if is_kept { parts.between } else { ", " }
    angles = if is_labeled { as_read } else { usual }
    allowed.push("{parts.lead}{angles[0]}{between}{angles[1]}{parts.trail}")
    if may_have_heading {
      between_cells = if parts.between.has(';') { parts.between } else { between }
      allowed.push("{parts.lead}{as_read[0]}{between_cells}{as_read[1]}{parts.trail}")
    }
  }

  allowed
}

// Accounts for every byte of the result, from its start to its end.
fn is_rewriting_of(rewritten: Str, text: Str, finds: [Found], style: Style) -> Bool {
  var ends = [0].map(at => at), at = 0
  for found in finds {
    around = "{text[..found.start]}{text[found.end..]}"
    may_have_heading = around.contains("lat") and around.contains("lon")
    pieces_here = rewritings_of(
      text[found.start..found.end],
      found.reading,
      style,
      may_have_heading,
    ).map(pair => "{text[at..found.start]}{pair}")

    ends = ends.flat_map(end => {
      pieces_here
        .filter(piece => rewritten[end..].starts_with(piece))
        .map(piece => end + piece.size)
    })

    at = found.end
  }

  ends.any(end => rewritten[end..] == text[at..])
}

test "nothing is added, lost or changed but a position's angles and its plain separator" (
  seed: u32,
  style: Style,
  convention: Order?,
) {
  var rng = random.new(seed)
  for _ in 0..20 {
    text = jumble(edit rng)
    rewritten = rewrite(text, style, convention).text
    is_right = is_rewriting_of(rewritten, text, find(text, convention), style)
    expect (text, rewritten, is_right) == (text, rewritten, true)
  }
}

test "no tab is removed" (seed: u32, style: Style, convention: Order?) {
  var rng = random.new(seed)
  for _ in 0..20 {
    text = jumble(edit rng).replace(" ", "\t")
    expect (text, rewrite(text, style, convention).text.count("\t")) == (text, text.count("\t"))
  }
}

test "the check of a rewritten text notices what's added, lost or moved" {
  text = "A lat: 1N; lon: 2E, 3N\t4E. B"
  finds = find(text)
  right = "A lat: 1°N; lon: 2°E, 3°N\t4°E. B"
  expect is_rewriting_of(right, text, finds, :decimal_degrees)

  (part, slip) = each(
    ("E, 3", "E,  3"),
    ("E, 3", "E, , 3"),
    ("lat: ", ""),
    ("lon: ", "lon "),
    ("; ", ", "),
    ("\t", ", "),
    ("1°N; lon: 2°E", "2°E; lon: 1°N"),
    (". B", ".. B"),
  )

  expect not is_rewriting_of(right.replace(part, slip), text, finds, :decimal_degrees)
}

test "just what's found and left alone is listed, with its own text and reading" (
  seed: u32,
  style: Style,
  convention: Order?,
) {
  var rng = random.new(seed)
  for _ in 0..20 {
    text = jumble(edit rng)
    var ambiguous = List<Ambiguous>(), refused = List<Refused>()
    for found in find(text, convention) {
      Found { start, end, reading } = found
      pair = Text(text[start..end])
      match reading {
        :position(_, _, _) => {}
        :ambiguous(latitude_first, longitude_first) => {
          ambiguous.push(Ambiguous { text: pair, start, end, latitude_first, longitude_first })
        }
        :refused(problem) => refused.push(Refused { text: pair, start, end, problem })
      }
    }

    result = rewrite(text, style, convention)
    expect result.ambiguous == ambiguous and result.refused == refused
  }
}

test "a convention changes only the pairs that were ambiguous" (seed: u32, convention: Order) {
  var rng = random.new(seed)
  for _ in 0..20 {
    text = jumble(edit rng)
    without = find(text)
    followed = find(text, convention)
    expect followed.size == without.size
    for index, found in without {
      // A doubtful pair keeps a problem of its own, but only an order shows that it's too short.
      is_short_too = found.reading == :refused(:unclear_grouping)
        and followed[index] == Found { ..found, reading: :refused(:too_few_places) }
      expect found.reading is :ambiguous(_, _) or followed[index] == found or is_short_too
    }
  }
}

test "a text is read alike however its lines end" (seed: u32, convention: Order?) {
  var rng = random.new(seed)
  line_break = each("\r\n", "\r", "\r\r\n")
  for _ in 0..20 {
    text = List.filled_by(3, _ => jumble(edit rng)).join("\n")
    readings = find(text, convention).map(found => found.reading)
    others = find(text.replace("\n", line_break), convention).map(found => found.reading)
    expect (text, others == readings) == (text, true)
  }
}

// A second pass may find a pair that was stuck to a number the first time, so it can change others.
test "rewriting a text again doesn't break up a position" (seed: u32, convention: Order?) {
  var rng = random.new(seed)
  for _ in 0..20 {
    text = jumble(edit rng)
    once = rewrite(text, :degrees_minutes_seconds, convention).text
    twice = rewrite(once, :degrees_minutes_seconds, convention).text
    for found in positions(text, convention) {
      :position(position, _, _) = found.reading else continue
      written = format(position, :degrees_minutes_seconds)
      expect twice.count(written) >= once.count(written)
    }
  }
}
