// Decides which groups of figures are finds, which are all that's rewritten or listed.

import ./json_arrays { JsonArray, find_json_arrays, is_inside }
import ./pairing { Group }
import ./position { Order }
import ./reading { Pair, Reading }

// `start` and `end` are byte offsets into the text, and take in the pair's letters and labels.
pub data Found { start: Int, end: Int, reading: Reading }

pub type Reader { text: Str, arrays: List<JsonArray>, convention: Order?, min_plain_places: Size }

pub fn Reader.new(text: Str, convention: Order?, min_plain_places: Size) -> Reader {
  Reader { text, arrays: find_json_arrays(text), convention, min_plain_places }
}

// Nothing is found in a JSON array, and since a bracket parts figures, no find is half in one.
pub fn Reader.read(self, group: Group) -> Found? {
  match group {
    :crowd(start, end) => {
      if is_inside(@arrays, start) { return none }
      Found { start, end, reading: :refused(:unclear_grouping) }
    }
    :pair(pair) => {
      start = pair.first.start_with_label()
      if is_inside(@arrays, start) { return none }
      reading = try pair.read(@text, @convention, @min_plain_places)
      Found { start, end: pair.second.end_with_label(), reading }
    }
  }
}

// Reads a pair that was a find, now that more is known against it.
pub fn Reader.read_again(self, pair: Pair) -> Reading {
  pair.read(@text, @convention, @min_plain_places)
    else panic("the text around a pair never gets it passed over")
}
