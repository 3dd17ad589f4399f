// Puts rewritten pairs back into their text.

import ./position { Order, Position }
import ./reading { Pair, Problem }
import ./search { search }
import ./style { Style, write_both }

// A pair that was left alone because it works in either order. The offsets are in bytes, and are
// into the original text.
pub data Ambiguous {
  text: Text,
  start: Int,
  end: Int,
  latitude_first: Position,
  longitude_first: Position,
}

// Something like a pair that was left alone for another reason.
pub data Refused { text: Text, start: Int, end: Int, problem: Problem }

pub data Rewritten { text: Text, ambiguous: List<Ambiguous>, refused: List<Refused> }

pub fn rewrite(
  text: Str,
  style: Style,
  convention: Order?,
  max_places: Size?,
  min_plain_places: Size,
) -> Rewritten {
  var out = Rewritten { text: "", ambiguous: [], refused: [] }, copied = 0
  search(text, convention, min_plain_places, (found, halves) => {
    start = found.start
    end = found.end
    match found.reading {
      :position(position, order, _) => {
        pair = halves else panic("a position comes from a pair")
        out.text.add(text[copied..pair.first.start()])
        copied = pair.second.end()

        // Labels and headings stay where they are, so their numbers have to as well.
        new_order = if pair.is_labeled() or pair.is_under_heading() { order } else { style.order() }
        (first, second) = write_both(position, new_order, style, max_places)
        out.text.add("{first}{separator(text, pair)}{second}")
      }
      :ambiguous(latitude_first, longitude_first) => out.ambiguous.push(Ambiguous {
        text: text[start..end],
        start,
        end,
        latitude_first,
        longitude_first,
      })
      :refused(problem) => out.refused.push(Refused { text: text[start..end], start, end, problem })
    }
  })

  out.text.add(text[copied..])
  out
}

// What's between the numbers becomes a comma, unless it has a label or is part of the layout.
fn separator(text: Str, pair: Pair) -> Str {
  from text

  between = text[pair.first.end()..pair.second.start()]
  has_label = pair.first.end_with_label() > pair.first.end()
    or pair.second.start_with_label() < pair.second.start()

  is_layout = between.bytes.any(byte => byte is '\t' | '\r' | '\n')
    or (pair.is_under_heading() and between.has(';'))

  if has_label or is_layout { between } else { ", " }
}
