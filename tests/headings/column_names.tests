// Column names that aren't a heading, such as "gps_lon,gps_lat".

import mapcoords { Order, Style }
import ../helpers/outcomes { is_unclear, outcome, refuses }
import ../helpers/south_west { NorthEast, SouthOrWest }

test "a table's numbers stay under their quoted names" {
  names = "\"name\",\"lon\",\"lat\"\n"
  text = "{names}\"Sydney\",151.2093,-33.8688\n\"NYC\",-74.0060,40.7128"
  top = "{names}\"Sydney\",151.2093°E, 33.8688°S\n\"NYC\","
  expect outcome(text) == "{top}-74.0060,40.7128 <ambiguous -74.0060,40.7128>"
  expect outcome(text, :latitude_first) == "{top}-74.0060,40.7128 <refused -74.0060,40.7128>"
  expect outcome(text, :longitude_first) == "{top}74.0060°W, 40.7128°N"
}

test "column names outrank the signed style's order" {
  top = "stop_name,stop_lat,stop_lon\nSydney,"
  expect outcome("{top}-33.8688,151.2093", none, :signed(:longitude_first))
    == "{top}-33.8688, 151.2093"

  text = "site;decimalLongitude;decimalLatitude\nSydney;151.2093;-33.8688"
  expect outcome(text, none, :signed(:latitude_first)) == text
}

test "column names count up to a blank line" {
  top = "Start Lon\tStart Lat\n-73.9821\t40.7679\n\n"
  expect outcome("{top}Car: 48.8584, 2.2945", :latitude_first)
    == "{top}Car: 48.8584°N, 2.2945°E <refused -73.9821\t40.7679>"
}

test "a line has no column names unless two neighboring cells each name one axis" {
  names = each(
    "name,along,flat",
    "GPSLON,GPSLAT",
    "gps_lon,height,gps_lat",
    "gps_lon,,gps_lat",
    "gps_lon/gps_lat",
    "gps_lon,\ngps_lat",
    "gps_lon,gps_lng",
    "lon_or_lat,gps_lat",
    "élon,élat",
  )

  expect outcome("{names}\nSydney,151.2093,-33.8688") == "{names}\nSydney,33.8688°S, 151.2093°E"
}

test "the first two neighbors that name different axes are the column names" {
  names = each("a_lon,a_lat,b_lon", "a_lat,id,b_lon,b_lat", "a_lon,b_lon,a_lat,b_lat,c_lon")
  expect refuses("{names}\nSydney,-33.8688,151.2093", "-33.8688,151.2093")
}

test "a line that holds a pair has no column names" {
  line = each(
    "lon 2.5, lat 48.5",
    "a_lon, a_lat: 1N 2E",
    "a_lon, a_lat: 1N 2E.",
    "a_lon, a_lat: 1.111, 2.222, 3.333",
    "1.111, 2.222 is a long way, at that latitude",
  )

  expect outcome("{line}\nSydney,-33.8688,151.2093").contains("\nSydney,33.8688°S, 151.2093°E")
}

test "numbers that aren't a pair, or a pair on the line above, don't hide column names" {
  top = each("a_lon,a_lat,123.456,789.012", "1°N, 2°E\na_lon,a_lat", "a_lon,a_lat,1.5")
  expect refuses_last_row("{top}\nSydney,-33.8688,151.2093")
}

fn refuses_last_row(text: Str) -> Bool { outcome(text) == "{text} <refused -33.8688,151.2093>" }

test "a heading on the line counts in place of its column names" {
  expect outcome("long_name,lat,lon\nSydney,-33.8688,151.2093")
    == "long_name,lat,lon\nSydney,33.8688°S, 151.2093°E"
  expect outcome("lon,lat\n2.2945,48.8584") == "lon,lat\n2.2945°E, 48.8584°N"
}

test "a pair is refused under column names that say south or west" {
  expect refuses("Site\tLat °N\tLon °W\nSF\t37.7749\t122.4194", "37.7749\t122.4194")
  expect refuses("North Latitude\tWest Longitude\n37.7749\t122.4194", "37.7749\t122.4194")
  expect refuses("site,lat_N,lon_W\nSF,37.7749,122.4194", "37.7749,122.4194")
  expect refuses("\"site\",\"Lat (°N)\",\"Lon (°W)\"\n\"SF\",37.7749,122.4194", "37.7749,122.4194")
}

test "a direction is a word of its own where a capital or a degree sign starts it" {
  names = each("latS,lonE", "northLatitude,westLongitude", "lat,lon_degW", "latºN,lonºW")
  expect refuses("{names}\nSF,37.7749,122.4194", "37.7749,122.4194")
}

test "south or west in a column name counts though its line has a heading" {
  expect refuses("Lat, Lon W\n37.7749, 122.4194", "37.7749, 122.4194")
}

test "a heading's notes count though the column names say nothing" {
  expect refuses("a_lat,a_lon,lat/lon (°W)\nSF,37.7749,122.4194", "37.7749,122.4194")
  expect refuses("{each("Lat (s), Lon", "Lat(S), Lon")}\nSF,37.7749,122.4194", "37.7749,122.4194")
}

test "north, east, plurals, possessives and other columns don't stop a pair" {
  names = each(
    "Site\tLat °N\tLon °E",
    "Site\tSam's lat\tSam\u{2019}s lon",
    "Site\tgps_lat(s)\tgps_lon (s)",
    "Site\tLatitude(s)\tLongitude(s)",
    "West site\tgps_lat\tgps_lon\tS",
    "Site\tsouthport_lat\twestminster_lon",
  )

  expect outcome("{names}\nTokyo\t35.6762\t139.6503") == "{names}\nTokyo\t35.6762°N\t139.6503°E"
}

test "south and west in column names leave labeled pairs alone, and end as a heading does" {
  top = "site,lat_N,lon_W\n"
  expect outcome("{top}Paris: lat 48.5, lon 2.5") == "{top}Paris: lat 48.5°N, lon 2.5°E"

  next = each("\n", "lat/lon\n")
  expect outcome("{top}{next}35.6762, 139.6503") == "{top}{next}35.6762°N, 139.6503°E"
  expect refuses("{top}a_lat,a_lon\n35.6762, 139.6503", "35.6762, 139.6503")
}

test "rows are refused where a line's heading opposes its column names" {
  text = "Start Lon,Start Lat,Long Name\n-73.9821,40.7679,Park"
  expect refuses(text, "-73.9821,40.7679", each(none, :latitude_first, :longitude_first))
}

test "the heading still wins if its labels have their cells to themselves" {
  expect outcome("long_name,lat,lon\nPark,40.7679,-122.9821")
    == "long_name,lat,lon\nPark,40.7679°N, 122.9821°W"
}

test "a bar parts cells" {
  expect refuses("lon|lat\n2.2945, 48.8584", "2.2945, 48.8584", :latitude_first)
}

test "no unlabeled pair is rewritten under column names that say south or west" (
  sample: NorthEast,
  side: SouthOrWest,
  style: Style,
  convention: Order?,
) {
  name = each("@ #", "@_#", "# @", "\"@ (#)\"", "gps.#.@", "'#' @", "Sam's @(s) #")
  names = each("@,Lon", "\"site\";\"lon\";@", "id\t@\tgps_lon\tdepth")
    .replace("@", name.replace("@", "Lat").replace("#", side.text))

  text = "{names}\n{each("", "all from memory\nPapeete\t")}{sample.text}"
  expect refuses(text, sample.text, convention, style)
}

test "a south is found after any small letter or in square brackets, but not in an ending" {
  row = "\nA,37.7749,122.4194"
  south = each("Lat (degreesSouth), Lon", "caféSouth_lat,a_lon", "a_lat[s],a_lon")
  expect is_unclear("{south}{row}", "37.7749,122.4194")

  ending = each("Lat (café\u{2019}s), Lon", "a_lat(s),a_lon")
  expect outcome("{ending}{row}") == "{ending}\nA,37.7749°N, 122.4194°E"
}
