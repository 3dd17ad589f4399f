// Ways of writing a place that aren't read, but have to be listed.

import ./outcomes { outcome, refuses }

test "a pair with a comma or a semicolon before each letter is listed" {
  text = each("37.7749,N,122.4194,W", "37.7749; N; 122.4194; W")
  expect refuses(text, text)
}
