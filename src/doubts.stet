// The reasons to think that it's unclear which of a pair's numbers, letters and labels go together.

// Why a half is unclear. These are seen before it's known what it pairs with.
pub type HalfDoubt =
  | stray_clue        // 40.7 N 74.0, where the N may be either number's
  | compass_brackets  // 122.4194 (west)
  | spaced_fields     // 40 42 46 N, where the 46 may be seconds
  | unclear_heading   // Two headings disagree, or one may be about another pair.

// What the text around a pair says against it.
pub data Doubts {
  // A south or a west is near the pair, though it wasn't given to either number.
  has_south: Bool = false,
  has_west: Bool = false,
  // A number beside the pair may be the rest of one of its angles.
  is_cut_short: Bool = false,
  // Only the first number has a label, which may be the end of a heading or a sentence.
  has_doubtful_label: Bool = false,
  // Its sequence may start inside a pair that began on the line above.
  is_out_of_step: Bool = false,
}
