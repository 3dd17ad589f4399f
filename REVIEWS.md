# Reviews

## 2027-01-09, of 6cd0032

**Three bugs, and each puts a place in the wrong hemisphere.** Results are in decimal degrees with
no convention, unless one is given. `\n` is a line feed and `\t` a tab.

### What I tried

All of it went through the public calls, from a caller that isn't committed.

- About 350 texts and tables written by hand: prose, markup, mangled marks, units rows, second
  headers, missing cells, and most of the limits that README.md and NOTES.md name.
- 200,000 tables built from known angles, with commas, semicolons and tabs, in every style and with
  either decimal mark. Another CSV reader read them back, and exact fractions checked each angle's
  rounding, precision and side. None was wrong.
- 34 million jumbled texts and tables gave no panic, and none of 17,000 repeated patterns of 100 KB
  was slow. A million rows took 1.3 s, and an angle with a million places 0.3 s.

### Bugs

**1. A word after a labeled pair is taken for its direction, and deleted.** Nothing is listed.

| Input | What `rewrite` returned |
|-|-|
| `Lat: -31.9523 Lon: 115.8613 West Perth` | `Lat: 31.9523°S Lon: 115.8613°W Perth` |
| `lat 48.8584, lon 2.2945 w/ Sam` | `lat 48.8584°N, lon 2.2945°W/ Sam` |
| `lon 2.2945, lat 48.8584 south of the river` | `lon 2.2945°E, lat 48.8584°S of the river` |

Each should be refused, or be written east and north with its words intact, by rules 1 and 7.
NOTES.md refuses a lone letter that "may be part of the sentence, as in `74.006 south entrance`",
and `-31.9523, 115.8613 West Perth` is refused. In the signed style the first becomes
`Lat: -31.9523 Lon: -115.8613 Perth`, so Perth is in the Pacific and nothing shows why.

**2. In ordinary text, a cell beyond a tab is taken into an angle, and its row loses that cell.**
Nothing is listed.

| Input | What `rewrite` made of the row |
|-|-|
| `lat\tlon\twind\tkn\n52.5200\t13.4050\tW\t12` | `52.5200°N\t13.4050°W\t12` |
| `site\tlat\tlon\nSouth\t35.6762\t139.6503` | `35.6762°S\t139.6503°E` |
| `lat\tns\tlon\tew\th\n33.8688\tS\t70.6693\tW\t520` | `33.8688°S\t70.6693°W\t520` |

Each should be refused, or keep all of its cells, by rules 1 and 7. Berlin goes west and Tokyo
south, the wind and the site's name are lost, and later cells slide under the wrong names. In the
third the place is right, but the height is now under `lon`. `lat,lon,wind\n52.5200,13.4050,W` is
refused, and `rewrite_table` refuses the same row with tabs.

**3. A table is written east under a units row that says west, if that row has any other word.**

- Input, with commas: `lat,lon\ndecimal degrees north,decimal degrees west\n37.7749,122.4194`.
- `rewrite_table` wrote `37.7749°N,122.4194°E`, and listed only line 2, as `:not_an_angle`. It did
  the same with `°N (WGS84),°W (WGS84)` or `N,W` as line 2.
- Line 3 should be west, or be refused, since by rule 17 a west is never lost. The same words in the
  header, `Lon (decimal degrees west)`, give west. These rows aren't units as README.md defines
  them, but no limit warns of it, and a user who sees a units row listed has no cause to doubt the
  rows below.

### For the owner to decide

README.md or NOTES.md allows each of these, but each can hurt, and nothing is listed.

In tables:

- **A bare label is units, so a second header is skipped.** In
  `lat,Lon (°W)\n37.7749,122.4194\nlat,lon\n48.8584,2.2945`, Paris becomes `2.2945°W`. In
  `lat,lon,depth\n48.5,2.5,10\nlat,depth,lon\n48.5,10,2.5`, the last depth becomes `10°E`.
- **Units in one cell skip a row.** `37.5,°W` is neither rewritten nor listed, and a later
  `48.5,2.5` becomes `2.5°W`.
- **A side two cells away is ignored.** Under `lat,lon,ns,ew`, `33.5,70.5,S,W` becomes
  `33.5°N,70.5°E,S,W`. Under `Lat,Min,Sec,NS,Lon,Min,Sec,EW`, `33,51,35,S,70,40,10,W` gets `33°N`
  and `70°E`.
- **The two open questions.** `2.5` is west under `Lon (negative is degrees west)`, and under the
  header `Lat (°E),Lon (°N)`, `2.5,48.5` becomes `2.5°N,48.5°E`.
- **Other words in a name are ignored.** `122.5` is east under `LON (DEGW)`, and `0.85` is `0.85°N`
  under `Lat (radians)`. `name,lat,long_name` has `long_name` taken for its longitude.

In ordinary text:

- **A missing or whole number shifts a pair.** `lat,lon\n40.7128,\n41.5000,` makes the second
  latitude `41.5000°E`. With latitude first, the height becomes `10.500°E` in
  `lat\tlon\talt\n37.5000\t\t10.500` and in `lat, lon, alt\n37, 22.4194, 10.500`.
- **A west with other words is written as east.** That's `122.4194` before `(decimal degrees west)`,
  `(west positive)`, `<sup>o</sup>W` or `NW`, or under `Site\tNorth\tWest`, and `3.7 oeste`.
- **Labels, or a second heading, lift a south and west.** Under `Lat (°S), Lon (°W)`, both
  `lat 33.8688, lon 70.6693` and `lat,lon\n33.8688,120.6693` are written north and east.
- **An order that isn't found is overruled.** With latitude first, `2.2945, 48.8584` gets `2.2945°N`
  under `lon,name,lat`, and before `lon/lat is the tower`.
- **`40 42.767 N, 74.5 W`** becomes `40 42.767°N, 74.5°W`, two degrees too far north.
- **Other formats are broken.** `POINT(151.2093 -33.8688)` and `[[151.2093, -33.8688]]` are swapped
  and lettered, and a seconds mark ends the JSON string of `{"at": "33.8688S 151.2093E"}`.

## 2027-01-09, a second review, of 8de0124

**Six more bugs, all in `rewrite`, and nothing is listed for any example below.** The first four
give a wrong place. Results are written as in the review above.

### What I tried

I looked where that review didn't, again through the public calls from a caller that isn't
committed.

- About 240 texts and tables written by hand: wrapped lines, headings with odd links, tolerances,
  ranges, links, lettered lists, surveys and one format inside another.
- 30,000 lists of known positions in eight notations, each on one line and wrapped at 60 to 80
  columns. About 1,700 of the wrapped ones gained a place that isn't in the list. That's bug 2.
- 200,000 notes rewritten twice, in the lettered styles. In eight, the second pass rewrote a pair
  that the first had refused, and did so correctly. No other text changed.
- 100,000 JSON documents with awkward strings. Each array under a key came back whole, except in
  nine that had both a stray opening quote and keys such as `":"`.
- 3,000 large texts, each of two or three repeated patterns, gave no panic. The slowest was 20,000
  pairs in one row and then 20,000 lines of `lat,lon`. It took 13 s, and doubling it takes four
  times as long, but I know of no real text like it.

### Bugs

**1. The second label of a heading is given to the first number, so the axes are swapped.** It
happens with either convention, or none.

| Input | What `rewrite` made of the pair |
|-|-|
| `at a latitude and\nlongitude of 48.8584, 2.2945` | `48.8584°E, 2.2945°N` |
| `Latitude &amp; Longitude: 48.8584, 2.2945` | the same |
| `Latitude – Longitude: 48.8584, 2.2945` | the same |
| `Lat \| Lon: 48.8584, 2.2945` | the same |
| `Longitude &amp; Latitude: 2.2945, 48.8584` | `2.2945°N, 48.8584°E` |
| `I fixed the longitude. 48.8584, 2.2945 is right.` | `48.8584°E, 2.2945°N` |

Each should be 48.8584°N and 2.2945°E, or be left alone and listed, by rule 5. Paris lands in the
Indian Ocean, against both the text and the caller's convention. The first three come out right
with a space, `&` and `-`. In the last, the label ends another sentence, and NOTES.md refuses a lone
label that "may be part of the sentence".

**2. In a wrapped list, one position's longitude is paired with the next one's latitude.**

| Input | What `rewrite` returned |
|-|-|
| `Marks: 37.7749,\n-122.4194; 34.0522,\n-118.2437` | `Marks: 37.7749,\n34.0522°N, 122.4194°W,\n-118.2437` |
| `Marks: 41°30'N\n73°00'W, 42°10'N\n72°15'W` | `Marks: 41°30'N\n42.17°N, 73.00°W\n72°15'W` |

Each should keep its two positions, or be refused, by rules 1 and 7. NOTES.md lets a pair span two
lines in both of these ways. San Francisco and Los Angeles become one point in the Pacific, and the
numbers change places, so the text no longer shows what was meant. It takes only a line that starts
and ends inside a pair, and then every pair on that line is wrong. In longer lists, the lines above
and below were usually listed, but not the one that was spoiled.

**3. A tolerance is taken for the latitude.**

- Input: `-33.8688 ± 0.0005, 151.2093 ± 0.0005`.
- `rewrite` returned `-33.8688 ± 0.0005°N, 151.2093°E ± 0.0005`, which puts Sydney on the equator.
  With latitude first, it did likewise with `+/-`, and after `lat/lon:`.
- It should be 33.8688°S or be left alone, by rules 1 and 4. With no spaces around `±`, it's left
  alone.

**4. A minus sign at the end of a line is lost.**

- Input: `Sydney is at −\n33.8688, 151.2093`, where the sign is U+2212.
- `rewrite` returned `Sydney is at −\n33.8688°N, 151.2093°E`. With latitude first, it did likewise
  with `-\n` and `(-\n`.
- It should be south or be refused, by rule 4. With a space in place of the line break, `−` gets it
  refused.

**5. The ends of two ranges are taken for a pair, and change places.**

| Input | What `rewrite` returned |
|-|-|
| `110°E~120°E, 20°N~30°N` | `110°E~20°N, 120°E~30°N` |
| `120°E, 20°N–30°N` | `20°N, 120°E–30°N` |
| `110 to 120°E, 20°N` | `110 to 20°N, 120°E` |

Each should keep its ranges or be refused, by rule 7, as `110°E to 120°E, 20°N to 30°N` is. The
result has ranges that run from one axis to the other. In the signed style, the first becomes
`110°E~20, 120~30°N`, which reads as two ranges with the wrong ends.

**6. Some links are rewritten, and stop working.**

- Inputs: `<a href="/map?ll=37.7749,-122.4194">map</a>`, `[map](/map?ll=37.7749,-122.4194)`, and
  the same query after `example.com:8080/map`, `192.168.1.20/map` or `localhost:3000/`.
- In each, `rewrite` wrote `?ll=37.7749°N, 122.4194°W`.
- They should be unchanged, since README.md says "Links are left alone" and names no exception.

### For the owner to decide

README.md or NOTES.md allows each of these, or doesn't rule it out. Each can hurt, and nothing is
listed.

In ordinary text:

- **A point's name is taken for its one clue,** and a letter is deleted. In a list of points A to E,
  `E 48.8606, 2.3376` becomes `2.3376°N, 48.8606°E`, even with latitude first. `S 51.5007, -0.1246`
  goes south, and `Dunkirk LNG: 51.0330, 2.1970` gets `51.0330°E`.
- **A label's number is taken for degrees.** `Latitude 1 48.8584\nLongitude 1 2.2945` gets
  `1.814307°N` and `1.038242°E`.
- **Digits in groups are torn apart.** `48.858 37 N 2.294 48 E` becomes `48.858 37 2.294°N, 48°E`.
- **A heading makes a position of any two decimals that follow.** In
  `lat/lon: 40.7128, -74.0060 (12.5, 3.2)`, the brackets get `12.5°N, 3.2°E`.
- **A side in words is ignored.** `lat 37.7749, lon 122.4194, west of Greenwich` is written as east,
  and `minus 33.8688, 151.2093` as north.
- **Other things with compass letters become places.** A survey's `N 45°30'15" E 120.50'` becomes
  `45.5042°N, 120.50°E'`. `Pulse: 2.5 s, 60 W` and `50 N 100 E, Provo, UT` are rewritten too.
- **CSV is broken.** `Pier,37.7749N 122.4194W,open` gains a cell. GeoJSON in a quoted cell has its
  `""coordinates"":[-122.4194,37.7749]` swapped and lettered.

In tables:

- **A small `(s)` is a plural, even after a space.** Under `lat (s),lon (e)`, `33.8688` is north.
- **A next cell with both sides is ignored.** `33.8688,70.6693,S/W` is written north and east, and
  so is `37.7749,122.4194,NW`. So are rows under `lat,°S,lon,°W` whose other two cells are empty.
