// Short ways to say what became of a text.

import mapcoords {
  AxisNames, DecimalMark, Order, Separator, Style, find, format, rewrite, rewrite_table,
}

// The rewritten text, followed by each pair that was listed.
pub fn outcome(text: Str, convention: Order? = none, style: Style = :decimal_degrees) -> Text {
  result = rewrite(text, style, convention)
  var summary = copy result.text
  for pair in result.ambiguous { summary.add(" <ambiguous {pair.text}>") }
  for pair in result.refused { summary.add(" <refused {pair.text}>") }
  summary
}

pub fn with_latitude_first(text: Str) -> Text { outcome(text, :latitude_first) }

// Whether finding and rewriting both refuse this pair, and nothing else happens to the text.
pub fn refuses(
  text: Str,
  pair: Str,
  convention: Order? = none,
  style: Style = :decimal_degrees,
) -> Bool {
  [found] = find(text, convention) else return false
  found.reading is :refused(_) and outcome(text, convention, style) == "{text} <refused {pair}>"
}

// The same, and its problem is that it's unclear what goes together.
pub fn is_unclear(text: Str, pair: Str, convention: Order? = none) -> Bool {
  refuses(text, pair, convention)
    and find(text, convention)[0].reading == :refused(:unclear_grouping)
}

// The rewritten table, followed by the line of each row that was refused.
pub fn table_outcome(
  text: Str,
  style: Style = :decimal_degrees,
  separator: Separator = :comma,
  names: AxisNames? = none,
  decimal_mark: DecimalMark = :point,
) -> Text {
  result = rewrite_table(text, separator, style, names: names, decimal_mark: decimal_mark)
  result.text + result.refused.map(row => " <{row.line}>").join("")
}

// What each pair in the text was taken to mean.
pub fn meanings(text: Str, convention: Order? = none) -> Text {
  find(text, convention)
    .map(found => match found.reading {
      :position(position, _, _) => format(position, :signed(:latitude_first))
      :ambiguous(_, _) => "ambiguous"
      :refused(problem) => "{problem.name}"
    })
    .join(" | ")
}

// Whether nothing in the text is rewritten or listed, even with a convention.
pub fn is_passed_over(text: Str) -> Bool { outcome(text, :latitude_first) == text }

// Whether this start of a text gives no order to a pair that works either way.
pub fn gives_no_order(top: Str) -> Bool {
  outcome("{top}2.2945, 48.8584") == "{top}2.2945, 48.8584 <ambiguous 2.2945, 48.8584>"
}

// The rewritten text alone, whatever was listed.
pub fn in_decimal(text: Str) -> Text { rewrite(text, :decimal_degrees).text }
