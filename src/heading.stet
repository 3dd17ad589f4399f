// Two labels together, such as "lat/lon", which give the order of the pairs that they head.

import ./chars { match_any, skip_spaces }
import ./clue { after_colon, meaning }
import ./position { Axis, Order }
import ./words { ascii_letters, continues_word }

// One that ends with a colon or the like introduces what follows it.
pub data Heading { order: Order, end: Int, introduces: Bool }

const links: List<Text> = [",", "/", "-", "_", "&", "and"]
const latitude_first_words: List<Text> = ["latlon", "latlong", "latlng"]
const longitude_first_words: List<Text> = ["lonlat", "longlat", "lnglat"]

pub fn read_heading(text: Str, start: Int) -> Heading? {
  if text.get(start) is not some('l' | 'L') { return none }
  (order, end) = try read_labels(text, start)
  if continues_word(text, end) { return none }

  colon = after_colon(text, if text.get(end) is some(')' | ']') { end + 1 } else { end })
  Heading { order, end: colon else end, introduces: colon is not none }
}

fn read_labels(text: Str, start: Int) -> (Order, Int)? {
  if match_any(text, start, latitude_first_words) is some(end) { return (:latitude_first, end) }
  if match_any(text, start, longitude_first_words) is some(end) { return (:longitude_first, end) }

  (first, first_end) = try read_label(text, start)
  link = skip_spaces(text, first_end)
  (second, end) = try read_label(text, skip_spaces(text, match_any(text, link, links) else link))
  if first == second { return none }
  (if first == :latitude { :latitude_first } else { :longitude_first }, end)
}

fn read_label(text: Str, start: Int) -> (Axis, Int)? {
  end = text.bytes.skip(start, ascii_letters)
  (kind, axis, _) = try meaning(text[start..end].lower_ascii())
  if kind != :label { return none }
  (axis, if text.get(end) == '.' { end + 1 } else { end })
}
