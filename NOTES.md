# Notes

## Rules that must always hold
README.md's limits give the known cases where one of these fails.

1. My location doesn't move: what's written is the nearest value that its digits can show.
2. I don't lose precision unless I ask to, and I don't get digits that the original can't support.
3. Minutes and seconds never print as sixty.
4. South stays south and west stays west, even less than one degree from zero.
5. Latitude and longitude are never swapped by a guess. A pair that works in either order follows
   my convention, or is left alone and listed.
6. No latitude is written beyond 90°, and no longitude beyond 180°.
7. The rest of my text is untouched, byte for byte, and so is a JSON array under a key. Rewriting
   ordinary text never removes a tab.
8. A pair with no labels of its own is never read or written in the opposite order to a heading or
   column names above it, whatever words come between, or to a heading in brackets right after it.
   Those above count up to a blank line or a heading that starts afresh. Column names never cancel
   an order, south or west from earlier in their paragraph.
9. A pair that brackets or a heading's notes mark as south or west is never written as north or
   east. Nor is one with no labels of its own, under column names or units that say south or west.
10. A row's position is never passed over unlisted just because the cell before it ends in a digit.
11. A pair is never made from halves of two positions, or put on the wrong axes, just because a line
    was wrapped between two angles or inside a heading. There are two exceptions: a list that's
    wrapped after a bare whole number, such as `37,`, and one that mixes `37.7749, 122.4194W` with
    pairs that have both letters.

These are for a table that's rewritten by its columns. It has rule 13 in place of rule 9's refusals
under names and units.

12. A table reads back with the same rows and cells, and every byte outside its two columns is
    untouched.
13. No angle leaves its column, and its south or west is never lost or flipped. So a number with no
    letter is never written as north or east below a cell of its column that says that axis's south
    or west, and isn't an angle, even a mistyped one.
14. A number isn't made south or west just because its column's name mentions that side.
15. Every row is rewritten whole, listed, or of a kind that's skipped.
16. Asking for a decimal comma never changes an angle's digits or its side.

## Other rules for ordinary text
A pair that's *refused* is left alone and listed. If that's for a heading with words between, a
heading's notes, column names, units or compass words in brackets, its problem is
`:unclear_grouping`.

### Angles
- Numbers with no letter, label or minutes are refused unless both have `min_plain_places`.
- Exactly sixty minutes or seconds, as in `40°59'60"`, is read and carried. Any more is refused, and
  so are three digits, as in `48°51'050`.
- `-74 W` is west. `-40 N` and `+74 W` are refused. So are longitudes from 180 to 360.
- Two equal numbers with no clue count as ambiguous, like any pair that works either way.
- A doubled quote, as in a CSV cell, is one seconds mark if a compass letter or decimals follow it,
  or if the first angle's mark is doubled too.
- These aren't pairs, and aren't listed: whole numbers with no clue, a letter stuck to the front of
  a whole number (`S01E05`), numbers with a currency or a common unit, and plain numbers that fit in
  neither order.
- Nor are notations that run together or look like ranges: `40-42-46N`, `40d42m46sN` and
  `+40.71-074.00/`. A receiver's `4042.767N 07400.360W` is refused.

### What's written
- Labels survive a rewrite, and the numbers stay in their labels' order. No word is deleted, except
  that a compass word becomes a letter or a sign, and an "and" with no label between the same two
  numbers becomes the comma.
- A pair with no labels or heading is put in the style's order, with a comma between its numbers. A
  tab or a line break between them is kept, and under a heading so is a semicolon.
- A pair is refused if an angle would take in a compass letter or word, a mark, minutes or seconds
  from beyond a tab, as in `52.5200\t13.4050\tW`. A tab between the angles or after a label is fine.
- A pair is refused, in every style, if a number could join what's beside it once its letter moves
  or goes. That's after a full stop, as in `).N 5 W 74`, or before a comma, point or colon and a
  digit if either angle is in whole degrees, as in `40.7N 74W,5`.
- With no letter or label after it, a pair is refused if its end may be other text: a mark that the
  first angle goes without, like the closing quote of `'N 40° 42.767 W 74° 00.360'`, or an extra
  field with a space before it and an odd mark, like the `5 min` of `N 40°42' W 74°30' 5 min`.

### Minus signs
- A pair is refused if a dash touches the front of either half's letter, as in `-N40.7`, since it
  would become a minus sign. One that only joins the halves, as in `N40.7-W74.0`, doesn't count.
- A pair is refused after a mangled minus sign, as in `&minus;33.8688`, `âˆ’33.8688` or `?33.8688`,
  after a lookalike such as `－`, after a dash that only invisible characters part from it, or after
  `−` and a space, mangled or not. Any other dash with a space after it is a bullet or punctuation,
  so `- 33.8688` is north.

### Headings
- A heading is two labels together, such as `lat/lon`, `lon;lat` or `Lon (°E), Lat (°N)`. Labels
  that a semicolon, a note or a line break parts aren't one if the second is plainly something
  else's, as in `it was long; lat 40.7, lon -74.0`.
- Either label may have a note in brackets. It closes on its own line, unless the heading is
  wrapped, and nests no more than two deep. Brackets that hold a pair, a heading or just a value, as
  in `Lat (40.7128)`, aren't a note. `(0.5 grid)` is one.
- A heading gives the order of the pairs right after it, and makes a pair of two whole numbers, as
  in `lat/lon: 40, 74`. One after them doesn't.
- Once other words come between, a pair with no labels is read without the heading. If that gives
  the heading's order, it's written in that order in every style. If it gives the other, the pair is
  refused. If it's ambiguous, it stays so.
- If its notes say south or west, each later pair with no labels is refused.
- A blank line starts afresh, and so does a heading, unless it only covers the pair before it.
- A wrapped heading counts as column names do, for later pairs and for one right before it. It may
  have a mail's `>` at the start of a line, but no blank line. If its second label is a pair's only
  one, the pair is refused, even with a number in the note between them.

### A heading after a pair
- With no colon, a heading that directly follows a pair only covers that pair, and frees it from
  opposed orders above. It gives later ones no order and cancels nothing, though notes of south or
  west still count for them.
- Between two pairs on one line, it gets both refused, and counts for later pairs as if other words
  had come between.
- A pair is refused if one heading gives it an order and a heading right after it has the other. The
  second one counts if it's in brackets, or has no colon and no pair after it on its line. Without
  brackets it may also be about the next line, so later pairs are refused too.
- A heading in brackets with a colon, "is" or the like covers the pair before it, and still gives
  later ones their order. If another pair comes straight after on the line, both are refused. A
  semicolon or "and" before its brackets parts it from the first pair, and so does a pair inside
  them, as in `(lon/lat: 2.5, 48.5)`.
- The brackets right after a pair are its *aside*, unless they hold something that's rewritten or
  listed. A heading further inside one, as in `(in lon, lat order)`, counts for the pair as column
  names do, even if the brackets close on a later line.
- No heading in an aside cancels a south or west. If it doesn't only cover the pair, it still starts
  the order afresh.

### Column names
- A line on which nothing that's rewritten or listed ends is parted into cells at tabs, commas,
  semicolons and `|`. Its column names are the first two neighboring cells that name different axes,
  as in `"lon","lat"`, `gps_lon,gps_lat` or even `a long day, at this latitude`.
- A cell names an axis if one of its words is a label of that axis, and none is a label of the
  other. Words are parted by anything but a letter, and where a capital follows a small letter.
- Column names never supply an order, so a row that works either way needs their order as the
  convention.
- If they oppose an earlier order, each later pair with no labels or heading of its own is refused.
  The same goes if their own line's heading opposes them, as `Lat,Long` does in
  `Start Lon,Start Lat,Long Name`. But the heading wins if each of its labels is, notes apart, the
  only word in its cell, as in `long_name,lat,lon`.
- A south or west among the words of either name, as in `lat_N,lon_W`, counts as a heading's note
  does, even if the line has a heading.

### Directions in brackets, and units
- A pair is refused if round or square brackets beside it hold only compass words, even if its
  letters agree, as in `37.7749 N, 122.4194 W (west)`. `(south entrance)` doesn't count, and nor do
  a heading's own notes, so `Lon (E), Lat (N): 2.5, 48.5` is rewritten.
- Brackets are beside a pair on its line, across other brackets, a colon or a heading. After the
  pair, they also reach it across a comma or a dash.
- In brackets and names, compass words include single letters, `southwest`, `SW` and `southern`, but
  not the s of `(s)` or `'s`. A capital `(S)` is south, and so is the note in `Lat (s), Lon`.
- Units are labels, `deg`, `degree`, `degrees` or a degree sign, even a mangled one, with only
  compass words and "and" beside them. `(10 degrees west)` has a number, so it isn't units.
- Units with a south or west get a pair refused beside them in brackets, as in `(lat N, lon W)`. In
  a cell of a line with no pair, as in `Site,°N,°W`, they count for later pairs as a heading's notes
  do, and cancel nothing.

### One direction or one label
- A letter or a label on just one number settles the order, unless it may be part of the sentence.
  Then the pair is refused.
- With or without labels, a lone direction may be part of the sentence if it's a small letter, as in
  `lon 2.2945 w/ Sam`, or is between the pair and a word, as in `115.8613 West Perth`.
- It isn't if either label stands between it and the sentence, as in `at lat S 33.8, lon 151.2`.
  With labels, nor is a letter that touches its number. Without them, that takes a capital, and
  before a word also a sign on the other number, as in `-40.7128, 74.0060W today`.
- A label on just the first number may end a heading that isn't known, as in
  `Latitude &amp; Longitude: 48.8584, 2.2945`. So the pair is refused if a label of the other axis
  comes earlier in the paragraph, with no number between them.
- There, the digits of a word such as `WGS84`, of an HTML entity or of a tag aren't a number. The
  labels of a known heading don't count, unless it starts with "long", which may be prose.
- The pair is also refused if that label is the whole word "latitude" or "longitude" and a full stop
  follows, as in `I fixed the longitude. 48.8584, 2.2945`. `Lat. 48.8584, 2.2945` is read.

### Loose letters and split angles
- A pair is refused if a letter is near a number but not clearly its own, as in `74.006 (W side)` or
  `N 40.712W 74.006`, or if `O` follows it, which is west in some languages and east in others.
- A loose S, W, south or west is one that's the next word before or after a pair, past any
  punctuation, HTML and other compass words, but not in brackets or in another pair. The pair is
  refused if it would be north or east on that axis with no letter of its own.
- A loose direction has to be on the pair's line, and a capital or a word that's not in a phrase. So
  `W. Smith` counts, but `south of the bridge`, `Key West,` and `U.S.` don't. If only the other half
  has a letter on that side, small letters and phrases count too, and so does the neighboring line.
- A pair is refused if one angle has fewer fields than the other, and a number beside it could be
  the missing one, as in `40°, 42.767 N, 74°00.360' W`. That reaches across punctuation and one line
  break, but not across a word or into brackets.
- So is a pair that ends with a whole number, if a fraction follows, or a number with a smaller
  unit's mark, or digits after what could be a decimal point, as in `W 74·006`.
- A pair with a comma or a semicolon before each letter, as in `37.7749,N,122.4194,W`, is refused.
  It's listed only if it's on one line, and its letters name both axes. So flags and rows, as in
  `12,N,5,N`, or `1,N` above `2,E`, aren't.
- A pair with a mark before a decimal point, as in `51°30'.5N 0°07'.6W`, is refused if it has a
  letter, a label or a heading.

### Three numbers, and numbered rows
- Three or more decimals in a row are refused together, unless their letters or their separators
  show which are pairs. Whole numbers beside a pair are ignored, unless they may be part of it.
- A whole number that's the first after a heading on its line counts as one of those decimals, if
  two plain ones follow and all are parted alike, as in `lat/lon: 37, 22.4194, 10.5`. So do the
  digits after the comma in `1,150.50`, unless they're too large for a coordinate, as in `1,250.50`.
- A pair that only a comma parts from a digit, as in `WP2,48.8584,2.2945`, is refused. A space after
  that comma, or a tab or a semicolon in its place, lets it be read.
- Its problem is `:unclear_grouping`, unless it has one of its own. A decimal comma comes first, so
  `1,40°42'N,74°00'W` is `:malformed`. Plain numbers that fit in neither order still aren't listed,
  as in `1,250.750, 13.750`, and nor is a list of short decimals.

### Lines and wrapped lists
- A line ends with LF, CR, CR LF or CR CR LF. One of only spaces or tabs is blank.
- A pair may span two lines if both halves have clues, or if the first ends with a comma.
- A pair that starts a line is refused if its first number could instead finish a pair with an angle
  that's left over at the end of the line above, as in `37.7749,\n-122.4194; 34.0522,\n-118.2437`.
  So are the pairs that directly follow it, and those of each later line that's wrapped that way.
- An angle isn't left over for that number if both name one axis, or if it's plain and too large to
  go with it.
- Where the two couldn't be a pair on two lines, as with no comma, after a `/` or before a mail's
  `>`, the lines below are refused only as far as one that starts with another lone angle. The same
  goes for a height above a lettered pair. So `Scale 0.5` above whole pairs changes nothing, but the
  rows between two that each lack a number are refused.

### JSON
- An array that follows a key in double quotes and a colon isn't listed, however it's nested or
  spread over lines.
- The rest of JSON is read like any other text. That includes an array with no key, an array that
  never closes, and any string that isn't inside an array under a key, even one with escaped JSON.

## Other rules for tables

### Cells and columns
- Except with bars, a cell that starts with a double quote runs to its closing one, and may hold
  separators, line breaks and doubled quotes. A quote after a space opens no cell.
- Spaces may follow a closing quote. Anything else there gets the row refused, whatever its column,
  since a lost quote may have joined two rows.
- Every `|` with no backslash before it parts two cells, even at either end of a line. So a row has
  to have the same outer bars as its header.
- The two columns are the header's cells that name an axis, as column names do in ordinary text.
  They needn't be neighbors.
- A given name is compared, in its own case, with what's inside a cell's quotes. Spaces around
  either don't count.

### Angles
- Each cell holds one angle, in any notation that's read after a label, so `40`, `48,85` and
  `40 42 46` count. One with a label beside its angle, as in `lat 40.7`, is refused.
- An angle is written in its own cell, whatever the style's order, with the spaces and quotes that
  were around it. In quotes, a seconds mark is doubled. With commas or semicolons, a bare cell that
  gets one is quoted whole.
- With `decimal_mark: :comma`, each rewritten angle has a comma where its point would be, whichever
  mark it had before. If commas also part the cells, a bare cell that gets one is quoted whole.

### South and west
- A name gives a side if its last word is its axis's south or west, and it has no other direction.
  That word has to come right after a degree sign, `deg`, `degree` or `degrees`, with at most spaces
  or underscores between, as in `Lon (°W)` or `lon_deg_west`. The sign may be mangled, the word may
  be in any case, as in `latDegS`, and the side may come twice, as in `west_lon (°W)`.
- A number with no sign or letter is then on that side. One with that letter is read too, even
  `-122.5W`. The rest are refused, even `+122.5`.
- Under any other name with a south or west, only lettered angles are read. That includes
  `Lat (N/S)`, `west_lon`, `lon_W` and `Lon (negative is west)`.
- Under either, the signed style refuses every row.
- Units in either column, such as `degrees_west`, are judged by the same rules, and count for later
  rows. They're judged apart from the name, so only lettered angles are read under `lon_W` with
  `degrees_west` below it.
- A *remark* is a cell in either column that's neither units nor an angle. Its row is refused,
  unless the other cell is units. If it has that axis's south or west among its words, as
  `decimal degrees west` or `W` does, only lettered angles are read below it in that column. `SW`
  says both south and west, and `NW` and `SE` each say one.
- The same goes for a remark that names its own axis and has a south or west, or opposes one, even
  if it just repeats the header.
- A mistyped angle affects only its own row. That's a cell whose only word is its direction, and
  whose number has only points, commas, colons, spaces and plain marks in it, as in `122°61'W` or
  `122.41.94W`. `0-360 W` isn't one.
- An angle with no letter that would be north or east is refused if a neighboring cell holds only
  that axis's south or west, as in `33.5,S`. That may be in either case, or be `southern` or
  `western`, and may have punctuation or units with it, as in `W.` or `°W`.

### Rows
- Blank lines are skipped, and with bars so are rows of only dashes, colons, bars and spaces. That
  holds wherever they are, even above the header.
- Rows whose two cells are both empty are skipped, and so are rows with units in either. A bare
  label is units.
- Any other row that can't be read is refused, and its angles are never swapped to make it fit. Its
  text and offsets leave out its line's end.
- A row with more or fewer cells than the header is refused even if it looks empty or has units.
  Units and names in the two columns' places still count for later rows.
- Once a cell in either column names the other axis, that row and all below are refused, even if
  their two cells are empty. The other column's given name does that, unless it's an angle.
- So do units that have a direction, if each one is the other axis's, as `°N/S` is under `lon`.
  `°NE` and `°SW` are neither axis's.
