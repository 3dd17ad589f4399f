// Puts rewritten pairs back into their text.

import ./angle { Angle }
import ./finds { Found }
import ./half { Half }
import ./position { Axis, Order, Position }
import ./reading { Pair, Problem }
import ./search { search }
import ./style { Style, is_written, write_both }

// A pair that was left alone because it works in either order. The offsets are in bytes, and are
// into the original text.
pub data Ambiguous {
  text: Text,
  start: Int,
  end: Int,
  latitude_first: Position,
  longitude_first: Position,
}

// Something like a pair that was left alone for another reason.
pub data Refused { text: Text, start: Int, end: Int, problem: Problem }

pub data Rewritten { text: Text, ambiguous: List<Ambiguous>, refused: List<Refused> }

pub fn rewrite(
  text: Str,
  style: Style,
  convention: Order?,
  max_places: Size?,
  min_plain_places: Size,
) -> Rewritten {
  var draft = Draft { original: text, style, max_places }
  search(text, convention, min_plain_places, (found, halves) => draft.add(found, halves))
  draft.finish()
}

// A result that's been built as far as `copied`, which is an offset into the original.
type Draft {
  original: Str,
  style: Style,
  max_places: Size?,
  out: Rewritten = Rewritten { text: "", ambiguous: [], refused: [] },
  copied: Int = 0,
}

fn Draft.add(edit self, found: Found, halves: Pair?) {
  spec before = old @out

  // Only a position changes the text, and all that comes before its first half is copied.
  claim if found.reading is :position(position, order, _) and halves is some(pair) {
    (first, second) = write_halves(pair, position, order, @style, @max_places)
    @out.text
        == before.text
          + @original[old @copied..pair.first.start()]
          + first
          + separator(@original, pair)
          + second
      and @copied == pair.second.end()
  } else {
    @out.text == before.text and @copied == old @copied
  }

  // Anything else is listed once, with its own text.
  claim @out.ambiguous
    == if found.reading is :ambiguous(one, other) {
      before.ambiguous + [
        Ambiguous {
          text: @original[found.start..found.end],
          start: found.start,
          end: found.end,
          latitude_first: one,
          longitude_first: other,
        },
      ]
    } else {
      before.ambiguous
    }

  claim @out.refused
    == if found.reading is :refused(problem) {
      before.refused + [
        Refused {
          text: @original[found.start..found.end],
          start: found.start,
          end: found.end,
          problem,
        },
      ]
    } else {
      before.refused
    }

  claim @original == old @original and @style == old @style and @max_places == old @max_places

  text = @original
  start = found.start
  end = found.end
  match found.reading {
    :position(position, order, _) => {
      pair = halves else panic("a position comes from a pair")
      (first, second) = write_halves(pair, position, order, @style, @max_places)
      @out.text.add(text[@copied..pair.first.start()])
      @out.text.add("{first}{separator(text, pair)}{second}")
      @copied = pair.second.end()
    }
    :ambiguous(latitude_first, longitude_first) => @out.ambiguous.push(Ambiguous {
      text: text[start..end],
      start,
      end,
      latitude_first,
      longitude_first,
    })
    :refused(problem) => @out.refused.push(Refused { text: text[start..end], start, end, problem })
  }
}

fn Draft.finish(take self) -> Rewritten {
  spec before = old self

  claim result.text == before.out.text + before.original[before.copied..]
  claim result.ambiguous == before.out.ambiguous and result.refused == before.out.refused

  @out.text.add(@original[@copied..])
  take @out
}

// Returns what takes the place of each half. `order` is the one that the pair was read in.
fn write_halves(
  pair: Pair,
  position: Position,
  order: Order,
  style: Style,
  max_places: Size?,
) -> (Text, Text) {
  spec has_label = pair.first.label is not none or pair.second.label is not none
  spec heading = pair.first.heading else pair.second.heading else pair.first.heading_above
  spec is_longitude_first = if has_label or heading is not none {
    order == :longitude_first
  } else {
    style is :signed(:longitude_first)
  }

  claim is_written(
    if is_longitude_first { result.1 } else { result.0 },
    position.latitude,
    :latitude,
    style,
    max_places,
    :point,
  )
  claim is_written(
    if is_longitude_first { result.0 } else { result.1 },
    position.longitude,
    :longitude,
    style,
    max_places,
    :point,
  )

  // Labels and headings stay where they are, so their numbers have to as well.
  new_order = if pair.is_labeled() or pair.is_under_heading() { order } else { style.order() }
  write_both(position, new_order, style, max_places, :point)
}

// What's between the numbers becomes a comma, unless it has a label or is part of the layout.
fn separator(text: Str, pair: Pair) -> Str {
  from text
  spec gap = text[pair.first.end()..pair.second.start()]

  claim result == gap or result == ", "

  // No label is deleted, and no line or column is lost.
  claim if gap.has('\t') or gap.has('\n') or gap.has('\r') { result == gap }
  claim if pair.first.label is some(label) and label.end > pair.first.end() { result == gap }
  claim if pair.second.label is some(label) and label.start < pair.second.start() { result == gap }

  between = text[pair.first.end()..pair.second.start()]
  has_label = pair.first.end_with_label() > pair.first.end()
    or pair.second.start_with_label() < pair.second.start()

  is_layout = between.bytes.any(byte => byte is '\t' | '\r' | '\n')
    or (pair.is_under_heading() and between.has(';'))

  if has_label or is_layout { between } else { ", " }
}

// From reading to writing: under a label, a heading or column names, each number is written where
// it was, with its own digits and sign, and on the axis that they give it.
pub proof fn numbers_keep_their_places(
  text: Str,
  pair: Pair,
  style: Style,
  convention: Order?,
  max_places: Size?,
  min_plain_places: Size,
) {
  claim if pair.read(text, convention, min_plain_places) returns some(:position(position, order, _))
      and write_halves(pair, position, order, style, max_places) returns (first, second)
      and expected_first(pair) is some(axis) {
    is_rewriting_of(first, pair.first, axis, style, max_places)
      and is_rewriting_of(
        second,
        pair.second,
        if axis == :latitude { :longitude } else { :latitude },
        style,
        max_places,
      )
  }
}

// From reading to writing: of the text that a position replaces, only what's between its angles can
// have a tab, and that's then kept.
pub proof fn no_tab_is_removed(text: Str, pair: Pair, convention: Order?, min_plain_places: Size) {
  claim if pair.read(text, convention, min_plain_places) returns some(:position(_, _, _))
      and separator(text, pair) returns between {
    every at in pair.first.start()..pair.second.end() {
      if text.get(at) == '\t' {
        pair.first.end() <= at < pair.second.start()
          and between == text[pair.first.end()..pair.second.start()]
      }
    }
  }
}

// The axis that a reader expects first, from the words that a rewrite leaves where they are.
spec fn expected_first(pair: Pair) -> Axis? {
  if pair.first.label is some(label) {
    return if label.says_latitude() { :latitude } else { :longitude }
  }

  if pair.second.label is some(label) {
    return if label.says_latitude() { :longitude } else { :latitude }
  }

  match pair.first.heading else pair.second.heading else pair.first.heading_above {
    some(:latitude_first) => :latitude
    some(:longitude_first) => :longitude
    none => none
  }
}

spec fn is_rewriting_of(
  text: [u8],
  half: Half,
  axis: Axis,
  style: Style,
  max_places: Size?,
) -> Bool {
  any angle: Angle {
    half.means(angle) and is_written(text, angle, axis, style, max_places, :point)
  }
}
