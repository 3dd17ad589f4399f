# Reviews

## 2027-01-09, of 6cd0032

**Three bugs, and each puts a place in the wrong hemisphere.** Results are in decimal degrees with
no convention, unless one is given. `\n` is a line feed and `\t` a tab.

### What I tried

All of it went through the public calls, from a caller that isn't committed.

- About 350 texts and tables written by hand: prose, markup, mangled marks, units rows, second
  headers, missing cells, and most of the limits that README.md and NOTES.md name.
- 200,000 tables built from known angles, with commas, semicolons and tabs, in every style and with
  either decimal mark. Another CSV reader read them back, and exact fractions checked each angle's
  rounding, precision and side. None was wrong.
- 34 million jumbled texts and tables gave no panic, and none of 17,000 repeated patterns of 100 KB
  was slow. A million rows took 1.3 s, and an angle with a million places 0.3 s.

### Bugs

**1. A word after a labeled pair is taken for its direction, and deleted.** Nothing is listed.

| Input | What `rewrite` returned |
|-|-|
| `Lat: -31.9523 Lon: 115.8613 West Perth` | `Lat: 31.9523°S Lon: 115.8613°W Perth` |
| `lat 48.8584, lon 2.2945 w/ Sam` | `lat 48.8584°N, lon 2.2945°W/ Sam` |
| `lon 2.2945, lat 48.8584 south of the river` | `lon 2.2945°E, lat 48.8584°S of the river` |

Each should be refused, or be written east and north with its words intact, by rules 1 and 7.
NOTES.md refuses a lone letter that "may be part of the sentence, as in `74.006 south entrance`",
and `-31.9523, 115.8613 West Perth` is refused. In the signed style the first becomes
`Lat: -31.9523 Lon: -115.8613 Perth`, so Perth is in the Pacific and nothing shows why.

**2. In ordinary text, a cell beyond a tab is taken into an angle, and its row loses that cell.**
Nothing is listed.

| Input | What `rewrite` made of the row |
|-|-|
| `lat\tlon\twind\tkn\n52.5200\t13.4050\tW\t12` | `52.5200°N\t13.4050°W\t12` |
| `site\tlat\tlon\nSouth\t35.6762\t139.6503` | `35.6762°S\t139.6503°E` |
| `lat\tns\tlon\tew\th\n33.8688\tS\t70.6693\tW\t520` | `33.8688°S\t70.6693°W\t520` |

Each should be refused, or keep all of its cells, by rules 1 and 7. Berlin goes west and Tokyo
south, the wind and the site's name are lost, and later cells slide under the wrong names. In the
third the place is right, but the height is now under `lon`. `lat,lon,wind\n52.5200,13.4050,W` is
refused, and `rewrite_table` refuses the same row with tabs.

**3. A table is written east under a units row that says west, if that row has any other word.**

- Input, with commas: `lat,lon\ndecimal degrees north,decimal degrees west\n37.7749,122.4194`.
- `rewrite_table` wrote `37.7749°N,122.4194°E`, and listed only line 2, as `:not_an_angle`. It did
  the same with `°N (WGS84),°W (WGS84)` or `N,W` as line 2.
- Line 3 should be west, or be refused, since by rule 17 a west is never lost. The same words in the
  header, `Lon (decimal degrees west)`, give west. These rows aren't units as README.md defines
  them, but no limit warns of it, and a user who sees a units row listed has no cause to doubt the
  rows below.

### For the owner to decide

README.md or NOTES.md allows each of these, but each can hurt, and nothing is listed.

In tables:

- **A bare label is units, so a second header is skipped.** In
  `lat,Lon (°W)\n37.7749,122.4194\nlat,lon\n48.8584,2.2945`, Paris becomes `2.2945°W`. In
  `lat,lon,depth\n48.5,2.5,10\nlat,depth,lon\n48.5,10,2.5`, the last depth becomes `10°E`.
- **Units in one cell skip a row.** `37.5,°W` is neither rewritten nor listed, and a later
  `48.5,2.5` becomes `2.5°W`.
- **A side two cells away is ignored.** Under `lat,lon,ns,ew`, `33.5,70.5,S,W` becomes
  `33.5°N,70.5°E,S,W`. Under `Lat,Min,Sec,NS,Lon,Min,Sec,EW`, `33,51,35,S,70,40,10,W` gets `33°N`
  and `70°E`.
- **The two open questions.** `2.5` is west under `Lon (negative is degrees west)`, and under the
  header `Lat (°E),Lon (°N)`, `2.5,48.5` becomes `2.5°N,48.5°E`.
- **Other words in a name are ignored.** `122.5` is east under `LON (DEGW)`, and `0.85` is `0.85°N`
  under `Lat (radians)`. `name,lat,long_name` has `long_name` taken for its longitude.

In ordinary text:

- **A missing or whole number shifts a pair.** `lat,lon\n40.7128,\n41.5000,` makes the second
  latitude `41.5000°E`. With latitude first, the height becomes `10.500°E` in
  `lat\tlon\talt\n37.5000\t\t10.500` and in `lat, lon, alt\n37, 22.4194, 10.500`.
- **A west with other words is written as east.** That's `122.4194` before `(decimal degrees west)`,
  `(west positive)`, `<sup>o</sup>W` or `NW`, or under `Site\tNorth\tWest`, and `3.7 oeste`.
- **Labels, or a second heading, lift a south and west.** Under `Lat (°S), Lon (°W)`, both
  `lat 33.8688, lon 70.6693` and `lat,lon\n33.8688,120.6693` are written north and east.
- **An order that isn't found is overruled.** With latitude first, `2.2945, 48.8584` gets `2.2945°N`
  under `lon,name,lat`, and before `lon/lat is the tower`.
- **`40 42.767 N, 74.5 W`** becomes `40 42.767°N, 74.5°W`, two degrees too far north.
- **Other formats are broken.** `POINT(151.2093 -33.8688)` and `[[151.2093, -33.8688]]` are swapped
  and lettered, and a seconds mark ends the JSON string of `{"at": "33.8688S 151.2093E"}`.
