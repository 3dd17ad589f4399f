# Notes

## Rules that must always hold
README.md's limits give the known cases where one of these fails.

1. My location doesn't move: what's written is the nearest value that its digits can show.
2. I don't lose precision unless I ask to, and I don't get digits that the original can't support.
3. Minutes and seconds never print as sixty.
4. South stays south and west stays west, even less than one degree from zero.
5. Latitude and longitude are never swapped by a guess. A pair that works in either order follows
   my convention, or is left alone and listed.
6. No latitude is written beyond 90°, and no longitude beyond 180°.
7. The rest of my text is untouched, byte for byte, and so is a JSON array under a key. Rewriting
   ordinary text never removes a tab.
8. A pair with no labels of its own is never read or written in the opposite order to a heading or
   column names above it, whatever words come between, or to a heading in brackets right after it.
   Those above count up to a blank line or a heading that starts afresh. Column names never cancel
   an order, south or west from earlier in their paragraph.
9. A pair that brackets mark as south or west is never written as north or east. Nor is one with no
   labels of its own, under a heading's notes, column names or units that say south or west.
10. A row's position is never passed over unlisted just because the cell before it ends in a digit.
11. A pair is never made from halves of two positions, or put on the wrong axes, just because a line
    was wrapped between two angles or inside a heading. There are two exceptions: a list that's
    wrapped after a bare whole number, such as `37,`, and one that mixes `37.7749, 122.4194W` with
    pairs that have both letters.

These are for a table that's rewritten by its columns. It has rule 13 in place of rule 9's refusals
under names and units.

12. A table reads back with the same rows and cells, and every byte outside its two columns is
    untouched.
13. No angle leaves its column, and its south or west is never lost or flipped. So a number with no
    letter is never written as north or east below a cell of its column that says that axis's south
    or west, and isn't an angle, even a mistyped one.
14. A number isn't made south or west just because its column's name mentions that side.
15. Every row is rewritten whole, listed, or of a kind that's skipped.
16. Asking for a decimal comma never changes an angle's digits or its side.

## Other rules
- Numbers with no letter, label or minutes are rewritten only if both have three decimal places.
  Shorter ones, such as `120.50, 13.75`, are left alone and listed. The caller can change the three.
- Labels survive a rewrite, and the numbers stay in their labels' order. No word is deleted, except
  that a compass word becomes a letter or a sign, and an "and" with no label between the same two
  numbers becomes the comma.
- Exactly sixty minutes or seconds, as in `40°59'60"`, is read and carried. Any more is refused, and
  so are three digits, as in `48°51'050`.
- Brackets of compass words get the pair beside them refused even if its letters agree, as in
  `37.7749 N, 122.4194 W (west)`. A heading's own notes are the exception, so
  `Lon (E), Lat (N): 2.5, 48.5` is rewritten.
- A tie rounds away from zero. A sign is kept even if every digit is 0, as in `-0.00`.
- Two equal numbers with no clue count as ambiguous, like any pair that works either way.
- A pair with letters but no labels or heading is put in the style's order, with a comma between its
  numbers. A tab or a line break between them is kept, and under a heading so is a semicolon.
- With no colon, a heading that directly follows a pair covers that pair. It gives later ones no
  order and cancels nothing, though notes of south or west still count for them. Between two pairs
  on one line, it gets both refused, and counts for later pairs as if other words had come between.
- If such a heading has no brackets and opposes the one that gave its pair an order, it may also be
  about the next line. So later pairs are refused, as where column names oppose an order.
- A heading in brackets with a colon or the like covers the pair before it and still gives later
  ones their order. A semicolon or "and" before its brackets parts it from that pair, and so does a
  pair inside them, as in `(lon/lat: 2.5, 48.5)`.
- A heading anywhere in the brackets right after a pair cancels no south or west, unless they hold
  something that's rewritten or listed. If it doesn't only cover the pair, it still starts the order
  afresh.
- A pair's own heading frees it from opposed orders, so `48.5, 2.5 (lat, lon)` is rewritten there.
- A heading before two whole numbers makes a pair of them, as in `lat/lon: 40, 74`. One after them
  doesn't.
- A pair is refused if one heading gives it an order and a heading right after it has the other. The
  second one counts if it's in brackets, or has no colon and no pair after it on its line.
- A heading's note closes on its own line, unless the heading is wrapped, and its brackets nest no
  more than two deep. Brackets that hold a pair, a heading or just a value, as in `Lat (40.7128)`,
  aren't a note. `(0.5 grid)` is one.
- A wrapped heading may have a mail's `>` at the start of a line, but no blank line. If its second
  label is a pair's only one, the pair is refused, even with a number in the note between them.
- A heading in brackets that open right after a pair counts for it even if they close on a later
  line.
- Labels that a semicolon, a note or a line break parts aren't a heading if the second is plainly
  something else's, as in `it was long; lat 40.7, lon -74.0`.
- A line holds a pair, and so has no column names, if anything that's rewritten or listed ends on
  it. A line of prose can have column names, as in `a long day, at this latitude`.
- A line ends with LF, CR, CR LF or CR CR LF. One of only spaces or tabs is blank.
- A pair that's refused by a heading with words between, by a heading's notes, by column names, by
  units or by compass words in brackets has the problem `:unclear_grouping`.
- In brackets and column names, compass words include single letters, `southwest`, `SW` and
  `southern`, but not the `(s)` of a plural. A capital `(S)` is south, and so is the note in the
  heading `Lat (s), Lon`.
- Units may have "and" between their words, and a mangled degree sign such as `º` or `Â°`. With a
  number among them, as in `(10 degrees west)`, they aren't units.
- Brackets are beside a pair on its line, across other brackets, a colon or a heading. After the
  pair, they also reach it across a comma or a dash.
- `-74 W` is west. `-40 N` and `+74 W` are refused. So are longitudes from 180 to 360.
- A pair is refused if a dash touches the front of either half's letter, as in `-N40.7`, since it
  would become a minus sign. One that only joins the halves, as in `N40.7-W74.0`, doesn't count.
- A pair is refused after a mangled minus sign, as in `&minus;33.8688`, `âˆ’33.8688` or `?33.8688`,
  after a lookalike such as `－`, after a dash that only invisible characters part from it, or after
  `−` and a space, mangled or not. Any other dash with a space after it is a bullet or punctuation,
  so `- 33.8688` is north.
- A letter or a label on just one number settles the order, unless it may be part of the sentence,
  as in `74.006 south entrance`. Then the pair is refused.
- A lone direction isn't part of the sentence if either label stands between them, as in
  `at lat S 33.8, lon 151.2`.
- Between two labels, the digits of a word such as `WGS84`, of an HTML entity or of a tag aren't a
  number. A heading that starts with "long" may be prose, so its labels count against a lone one.
- A pair is refused if a letter is near a number but not clearly its own, as in `74.006 (W side)` or
  `N 40.712W 74.006`, or if `O` follows it, which is west in some languages and east in others.
- A loose S, W, south or west is one that's the next word before or after a pair, past any
  punctuation, HTML and other compass words, but not in brackets or in another pair. The pair is
  refused if it would be north or east on that axis with no letter of its own.
- A loose direction has to be on the pair's line, and a capital or a word that's not in a phrase. So
  `W. Smith` counts, but `south of the bridge`, `Key West,` and `U.S.` don't. If only the other half
  has a letter on that side, small letters and phrases count too, and so does the neighboring line.
- Three or more decimals in a row are refused together, unless their letters or their separators
  show which are pairs. Whole numbers beside a pair are ignored, unless they may be part of it.
- A whole number that's the first after a heading on its line counts as one of those decimals, if
  two plain ones follow and all are parted alike, as in `lat/lon: 37, 22.4194, 10.5`.
- A pair is refused if one angle has fewer fields than the other, and a number beside it could be
  the missing one, as in `40°, 42.767 N, 74°00.360' W`. That reaches across punctuation and one line
  break, but not across a word or into brackets.
- So is a pair that ends with a whole number, if a fraction follows, or a number with a smaller
  unit's mark, or digits after what could be a decimal point, as in `W 74·006`.
- With no letter or label after it, a pair is refused if its end may be other text: a mark that the
  first angle goes without, like the closing quote of `'N 40° 42.767 W 74° 00.360'`, or an extra
  field with a space before it and an odd mark, like the `5 min` of `N 40°42' W 74°30' 5 min`.
- A doubled quote, as in a CSV cell, is one seconds mark if a compass letter or decimals follow it,
  or if the first angle's mark is doubled too. A mark that's written is never doubled.
- A pair is refused, in every style, if a number could join what's beside it once its letter moves
  or goes. That's after a full stop, as in `).N 5 W 74`, or before a comma, point or colon and a
  digit if either angle is in whole degrees, as in `40.7N 74W,5`.
- The digits after the comma in `1,150.50` count as one of those decimals, unless they're too large
  for a coordinate, as in `1,250.50`.
- A pair that only a comma parts from a digit has the problem `:unclear_grouping`, unless it has one
  of its own. In `1,40°42'N,74°00'W` the `1,40` is read as degrees, so that's `:malformed`.
- A pair may span two lines if both halves have clues, or if the first ends with a comma.
- An angle at the end of a line isn't left over for the next line's first number if both name one
  axis, or if it's plain and too large to go with that number.
- Where the two couldn't be a pair on two lines, as after a `/` or before a mail's `>`, the lines
  below are refused only as far as one that starts with another lone angle. The same goes for a
  height above a lettered pair. So the rows between two that each lack a number are refused too.
- A pair with a comma or a semicolon before each letter is listed only if it's on one line, and its
  letters name both axes. So flags and rows, as in `12,N,5,N`, or `1,N` above `2,E`, aren't.
- A pair with a mark before a decimal point is listed if it has a letter, a label or a heading.
- These aren't pairs, and aren't listed: whole numbers with no clue (`40, 74`), a letter stuck to
  the front of a whole number (`S01E05`), numbers with a currency or a common unit, and plain
  numbers that fit in neither order.
- Nor are notations that run together or look like ranges: `40-42-46N`, `40d42m46sN` and
  `+40.71-074.00/`. A receiver's `4042.767N 07400.360W` is refused.

## Other rules for tables
- Blank lines, and rows of dashes with `|`, are skipped wherever they are: above the header, and
  below a second one. Any other row below a cell that names the other axis is refused, even if its
  two cells are empty.
- A quote after a space opens no cell. Spaces may follow a closing quote. Anything else there gets
  the row refused, whatever its column, since a lost quote may have joined two rows.
- Every `|` with no backslash before it parts two cells, even at either end of a line. So a row has
  to have the same outer bars as its header.
- A row with more or fewer cells than the header is refused even if it looks empty or has units.
  Units and names in the two columns' places still count for later rows.
- A given name is compared, in its own case, with what's inside a cell's quotes. Spaces around
  either don't count. In the other column, it names the other axis, unless it's an angle.
- A cell with a label beside its angle, as in `lat 40.7`, is refused.
- A name or units give a bare number a side only if their last word is that axis's south or west,
  right after a degree sign or word, and they have no other direction. The sign may be mangled, the
  word may be in any case, as in `latDegS`, and the side may come twice, as in `west_lon (°W)`.
- A name and its units are judged apart. If either has a south or west that gives no side, only
  lettered angles are read, as under `lon_W` with `degrees_west` below it.
- Units name the other axis if they have a direction, and each one is that axis's, as in `°N/S`
  under `lon`. `°NE` and `°SW` are neither axis's.
- With commas between cells, a bare cell that gets a decimal comma is quoted whole.
- `-122.5W` is read under `Lon (°W)`, since it has that letter. `+122.5` is refused.
- A bare label is units, so a second `lat,lon` is skipped. Any other cell that names its own axis is
  refused. If it has a south or west, or opposes one, only lettered angles are read below it, even
  if it just repeats the header.
- A cell's `SW` says both south and west, and `NW` and `SE` each say one.
- A cell is a mistyped angle if its only word is its direction, and the rest is a number with only
  points, commas, colons, spaces and plain marks in it, as in `122.41.94W`. `0-360 W` isn't one.
- A neighboring south or west may be in either case, or be `southern` or `western`, and may have
  punctuation or units with it, as in `W.` or `°W`.
- A refused row's text and offsets leave out its line's end.
