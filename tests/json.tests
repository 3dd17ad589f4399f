// JSON arrays under a key, which are left alone.

import mapcoords { Order, Style, find, rewrite }
import random
import ./helpers/outcomes { is_passed_over, outcome }

test "a GeoJSON point is left alone, and isn't listed" {
  text = `{"type":"Point","coordinates":[-122.4194,37.7749]}`
  expect outcome(text) == text
  expect outcome(text, :latitude_first, :signed(:latitude_first)) == text
}

test "an array may be nested and spread over lines, and the text after it is read" {
  json = `{"coordinates": [[-122.4194, 37.7749],` + "\n" + `[2.2945, 48.8584]]}`
  expect outcome("{json} Camp [-122.4194, 37.7749]") == "{json} Camp [37.7749°N, 122.4194°W]"
}

// Each is valid between double quotes, and several look like the start or end of something.
const strings: List<Text> = [
  "coordinates",
  "",
  "lat:",
  "]",
  "[",
  ": [",
  "], ",
  `\"`,
  `\\`,
  `a\": [`,
  `\"]`,
  "Zürich",
  "https://maps.example/a",
  "40.7128N 74.0060W",
  `40°42'46\"N 74°00'22\"W`,
]

const scalars: List<Text> = ["-122.4194", "37.7749", "2.2945", "12.5", "0", "1e-3", "null"]
const spaces: List<Text> = ["", "", " ", " ", "\n  ", "\r\n\t", "\n\n"]

fn pick(edit rng: random.Rng, choices: [Text]) -> Text { copy choices[rng.below(choices.size)] }

fn key(edit rng: random.Rng, names: [Text]) -> Text {
  "\"{pick(edit rng, names)}\"{pick(edit rng, spaces)}:{pick(edit rng, spaces)}"
}

fn array(edit rng: random.Rng, depth: Int) -> Text {
  var items = List<Text>()
  for _ in 0..rng.below(5) {
    item = match rng.below(if depth < 3 { 7 } else { 4 }) {
      0..=2 => pick(edit rng, scalars)
      3 => "\"{pick(edit rng, strings)}\""
      4 => "\{{key(edit rng, strings)}{array(edit rng, depth + 1)}}"
      else => array(edit rng, depth + 1)
    }

    items.push("{pick(edit rng, spaces)}{item}")
  }

  "[{items.join(",")}{pick(edit rng, spaces)}]"
}

test "any array under a key comes back byte for byte, between pairs that are read" (
  seed: u32,
  style: Style,
  convention: Order?,
) {
  var rng = random.new(seed)
  camp = "[-122.4194, 37.7749]"
  new_camp = rewrite(camp, style).text
  plain_strings = strings.filter(text => not text.contains("40"))
  for _ in 0..20 {
    lead = pick(edit rng, ["", `"broken": [1, `, `6" nails, `, "] "])
    note = "{key(edit rng, plain_strings)}\"{pick(edit rng, plain_strings)}\""
    json = "{lead}\{{note},{key(edit rng, plain_strings)}{array(edit rng, 0)}}"
    expect outcome("{camp} {json} {camp}", convention, style) == "{new_camp} {json} {new_camp}"
    expect find("{camp} {json} {camp}", convention).size == 2
  }
}

test "a pair in square brackets is read if there's no key, or if its array never closes" {
  top = each("", "camp: ", `"camp" `, `size 6": `, `'camp': `, `"camp": x `, `"track": [`)
  expect outcome("{top}[-122.4194, 37.7749]") == "{top}[37.7749°N, 122.4194°W]"
  expect outcome(`"camp": [-122.4194, 37.7749`) == `"camp": [37.7749°N, 122.4194°W`
}

test "a link just before the key doesn't hide it" {
  text = `{"url":"https://maps.example/a","point":[ -122.4194, 37.7749 ]}`
  expect outcome(text) == text
}

test "an array under a key is left alone even if it isn't good JSON" {
  text = each(`"camp": [40°42'46"N, 74°W]`, `"camp": [40°42'46"N 74°00'22"W]`)
  expect outcome("{text} 1N 2E") == "{text} 1°N, 2°E"
}

test "a pair in a string outside any array is still rewritten" {
  expect outcome(`{"camp": "1N 2E"}`) == `{"camp": "1°N, 2°E"}`
}

test "a stray quote before the JSON doesn't hide its keys" {
  text = each(`6" nails, {"]":"]","]": [1.111, 2.222]}`, `He said, "use {":at": [1.111, 2.222]}`)
  expect outcome(text) == text
}

test "a key ends at its colon" {
  expect outcome(`"camp"x: [-122.4194, 37.7749]`) == `"camp"x: [37.7749°N, 122.4194°W]`
}

test "an inch mark or an escaped quote doesn't open a string that hides an array" {
  json = each(`6" {":a": [1.111, 2.222], ":b": 1}`, `\" {":": [1.111, 2.222], ":b": 1}`)
  expect is_passed_over(json)
}
