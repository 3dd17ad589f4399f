// Tidies the locations in a field note, and says which ones need a person to look at them.

import mapcoords

const note = """
  Start at 40º41’21.4’’ N 74º02’40.2’’ W, then fly to -122.4194, 37.7749.
  The cache is at N 51° 28.674 W 000° 00.090, under the bench.
  Quito office: lat -0.1807, lon -78.4678
  Sam sent 48.8584, 2.2945 and 95.2N 10.1E. Tickets were 120.50, 13.75.
  """

fn main() {
  result = mapcoords.rewrite(note, :degrees_minutes_seconds)
  Console.print(result.text)
  Console.print("")

  for pair in result.ambiguous {
    one = mapcoords.format(pair.latitude_first, :decimal_degrees)
    other = mapcoords.format(pair.longitude_first, :decimal_degrees)
    Console.print("{pair.text} could be {one} or {other}")
  }

  for pair in result.refused { Console.print("{pair.text} was left alone: {pair.problem}") }
}
