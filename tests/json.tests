import ./outcomes { outcome }

test "a GeoJSON point is left alone, and isn't listed" {
  text = `{"type":"Point","coordinates":[-122.4194,37.7749]}`
  expect outcome(text) == text
  expect outcome(text, :latitude_first, :signed(:latitude_first)) == text
}

test "an array may be nested and spread over lines, and the text after it is read" {
  json = `{"coordinates": [[-122.4194, 37.7749],` + "\n" + `[2.2945, 48.8584]]}`
  expect outcome("{json} Camp [-122.4194, 37.7749]") == "{json} Camp [37.7749°N, 122.4194°W]"
}
