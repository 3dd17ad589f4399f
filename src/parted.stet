// Finds pairs with a comma or a semicolon before each letter, as in "37.7749,N,122.4194,W".
//
// It takes both letters, since the W of "37.7749, 122.4194, W" may be something else's.

import ./attach { is_compass }
import ./position { Axis }
import ./tokens { Token }

// Returns the run without those commas, so that the pair is found. It's refused when it's read.
pub fn join_parted_letters(take run: List<Token>) -> List<Token> {
  if not run.any(token => is_compass(token)) { return run }

  var commas = Set<Int>()
  for first in 0..run.size {
    if commas.has(first - 1) { continue }
    second = second_letter(run, first) else continue
    commas.extend([first - 1, second - 1])
  }

  if commas.is_empty() { return run }

  var kept = List<Token>()
  for index, token in take run {
    if not commas.has(index) { kept.push(token) }
  }

  kept
}

// The position of such a pair's second letter, if this is its first.
fn second_letter(run: [Token], first: Int) -> Int? {
  axis = try axis_of_parted_letter(run, first)
  var start = first + 1
  if run.get(start) is some(:connector(:comma | :semicolon | :slash | :and_word | :dash)) {
    start += 1
  }

  if run.get(start) is some(:clue(clue)) and clue.kind == :label { start += 1 }
  second = skip_figures(run, start, 1) + 1
  if (try axis_of_parted_letter(run, second)) == axis { return none }

  // In "N 40.7, W 74.0, north of here" and "12.5, N 40.7, W 74.0", the letters lead their numbers.
  may_lead = is_compass(run.get(skip_figures(run, first - 2, -1))) or is_figure(run.get(second + 1))
  if start == first + 1 and may_lead { none } else { second }
}

fn axis_of_parted_letter(run: [Token], at: Int) -> Axis? {
  some(:clue(clue)) = run.get(at) else return none
  is_parted =
    run.get(at - 1) is some(:connector(:comma | :semicolon)) and is_figure(run.get(at - 2))
  if is_parted and clue.kind == :compass { clue.axis } else { none }
}

// An angle with spaces between its fields is still several figures here.
fn skip_figures(run: [Token], from: Int, step: Int) -> Int {
  var at = from
  while is_figure(run.get(at)) { at += step }
  at
}

fn is_figure(token: read Token?) -> Bool { token is some(:half(_)) }
