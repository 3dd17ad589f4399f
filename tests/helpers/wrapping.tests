// Wraps a text's lines in each way that a test draws.

// Puts a line break at each ~ whose bit is set, and a space at each of the others.
pub fn wrapped(text: Str, line_break: Str, wraps: u64) -> Text {
  var result = ""
  for index, part in text.split_text("~") {
    if index > 0 {
      result.add(if (wraps >> index) % 2 == 1 { line_break } else { " " })
    }

    result.add(part)
  }

  result
}
