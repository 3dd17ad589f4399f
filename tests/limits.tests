// The examples in README.md's limits. Each answer here is a wrong one, so when a fix changes it,
// take the example out of both files.

import mapcoords { rewrite }
import ./helpers/outcomes { is_passed_over, outcome, table_outcome, with_latitude_first }

const pier = "37.7749, 122.4194"

test outcome {
  "lat 48.8584, lon 2.2945 W/ Sam"         => "lat 48.8584°N, lon 2.2945°W/ Sam"
  "40.7128, 73.9857 West 42nd Street"      => "40.7128°N, 73.9857°W 42nd Street"
  "S 51.5007, -0.1246"                     => "51.5007°S, 0.1246°W"
  "E 48.8606, 2.3376"                      => "2.3376°N, 48.8606°E"
  "Dunkirk LNG: 51.0330, 2.1970"           => "Dunkirk LNG: 51.0330°E, 2.1970°N"
  "id,lat,lon\n3,40°N,74°W"                => "id,lat,lon\n3.40°N, 74°W"
  "37,\n-122.4194; 34.0522,\n-118.2437"    => "37,\n34.0522°N, 122.4194°W,\n-118.2437"
  "37.7749, 122.4194W; 34.0522N, 118.2437" => "37.7749, 34.0522°N, 122.4194°W, 118.2437"
  "-33.8688 ± 0.0005, 151.2093"            => "-33.8688 ± 0.0005°N, 151.2093°E"
  "lat,lon\n40.7128,\n41.5000,"            => "lat,lon\n40.7128°N,\n41.5000°E,"
  "40 42.767 N, 74.5 W"                    => "40 42.767°N, 74.5°W"
  "Latitude 1 48.8584\nLongitude 1 2.2945" => "Latitude 1.814307°N\nLongitude 1.038242°E"
  "48.858 37 N 2.294 48 E"                 => "48.858 37 2.294°N, 48°E"
  "110°E~120°E, 20°N~30°N"                 => "110°E~20°N, 120°E~30°N"
  "120°E, 20°N–30°N"                       => "20°N, 120°E–30°N"
  "110 to 120°E, 20°N"                     => "110 to 20°N, 120°E"
  "POINT(151.2093 -33.8688)"               => "POINT(33.8688°S, 151.2093°E)"
  "[[151.2093, -33.8688]]"                 => "[[33.8688°S, 151.2093°E]]"
  "Pier,37.7749N 122.4194W,open"           => "Pier,37.7749°N, 122.4194°W,open"
  "Pulse: 2.5 s, 60 W"                     => "Pulse: 2.5°S, 60°W"
  "50 N 100 E, Provo"                      => "50°N, 100°E, Provo"
  `N 45°30'15" E 120.50'`                  => "45.5042°N, 120.50°E'"
  "lat/lon: 40.7128, -74.0060 (12.5, 3.2)" => "lat/lon: 40.7128°N, 74.0060°W (12.5°N, 3.2°E)"
  "40.7N and 74.0W"                        => "40.7°N, 74.0°W"
  `"N 40°42'46"" W 74°00'22"`              => `"40.7128°N, 74.0061°W`
}

test "a south or west is missed" {
  layout = each(
    "@ NW",
    "@ oeste",
    "@, west of Greenwich",
    "@ (decimal degrees west)",
    "@ (west positive)",
    "@<sup>o</sup>W",
    "Site\tNorth\tWest\n@",
    "minus @",
    "southern @",
    "\u{2212}\n@",
    "Lat (°S), Lon (°W)\nlat,lon\n@",
  )

  expect outcome(layout.replace("@", pier)) == layout.replace("@", "37.7749°N, 122.4194°E")
}

test "a convention overrules what was missed" {
  layout = each(
    "lon,name,lat\n@",
    "GPSLON,GPSLAT\n@",
    "x,y\n@",
    "@ lon/lat is the tower",
    "lat, lon, alt\n37, @",
  )
  expect with_latitude_first(layout.replace("@", "2.2945, 48.8584"))
    == layout.replace("@", "2.2945°N, 48.8584°E")
}

test "a link with no scheme and no plain host is rewritten" {
  link = "{each("", "example.com:8080", "192.168.1.20", "localhost")}/map?ll="
  expect outcome("{link}37.7749,-122.4194") == "{link}37.7749°N, 122.4194°W"
}

test "rounding leaves a number against a comma" {
  expect rewrite("40.7N,74.0W,12", :signed(:latitude_first), max_places: 0).text == "41, -74,12"
}

test "a place is passed over" {
  expect is_passed_over(
    each(
      "lat/lon: 40.7, -74, 12 people",
      "48,8584; 2,2944",
      "40, 74",
      "40-42-46N 74-00-22W",
      "12.5,40.71,-74.00",
      `{"lat": 40.7128, "lon": -74.0060}`,
    )
  )
}

// What the last row becomes, and the line of each row that's refused.
fn last_row(text: Str) -> Text { table_outcome(text).cut_last('\n').1 else "" }

test last_row {
  "lat,lon,ns,ew\n33.5,70.5,S,W"                         => "33.5°N,70.5°E,S,W"
  "lat,lon,a\n33.5,70.5,S/W"                             => "33.5°N,70.5°E,S/W"
  "lat,lon,a\n33.5,70.5,NW"                              => "33.5°N,70.5°E,NW"
  "lat (s),LON (DEGW)\n33.5,70.5"                        => "33.5°N,70.5°E"
  "lat,°S,lon,°W\n33.5,,70.5,"                           => "33.5°N,,70.5°E,"
  "lat,Lon (°W)\nlat,lon\n48.5,2.5"                      => "48.5°N,2.5°W"
  "lat,lon,depth\nlat,depth,lon\n48.5,10,2.5"            => "48.5°N,10°E,2.5"
  "lat,lon\n37.5,°W\n48.5,2.5"                           => "48.5°N,2.5°W"
  "lat,Lon (negative is degrees west)\n48.5,2.5"         => "48.5°N,2.5°W"
  "Lat (°E),long_name\n48.5,2.5"                         => "48.5°N,2.5°E"
  "Lat (radians),lon\n0.85,2.5"                          => "0.85°N,2.5°E"
  "Lat,Min,Sec,NS,Lon,Min,Sec,EW\n33,51,35,S,70,40,10,W" => "33°N,51,35,S,70°E,40,10,W"
}
