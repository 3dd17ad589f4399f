// Gives each clue to the figure that it belongs to.
//
// A clue may come before or after its figure, so one between two figures could go either way. The
// ends of the chain settle it: "N 40 W 74" starts with a clue, and "40 N 74 W" ends with one.

import ./clue { Clue, ClueKind }
import ./half { Half }
import ./tokens { Token }

// Returns the run with its clues moved into their halves. A clue that's left belongs to nothing.
pub fn attach_clues(take run: List<Token>) -> List<Token> {
  var tokens = attach(attach(run, :compass), :label)

  for index in 0..tokens.size {
    if has_stray_compass(tokens, index, -1) or has_stray_compass(tokens, index, 1) {
      if edit tokens[index] is :half(half) and half.compass is none { half.doubt = :stray_clue }
    }

    if may_have_neighbors_letter(tokens, index, -1) or may_have_neighbors_letter(tokens, index, 1) {
      if edit tokens[index] is :half(half) { half.doubt = :stray_clue }
    }

    if tokens[index] is :connector(:compass_brackets) {
      mark_figure_beside(edit tokens, index, -1)
      mark_figure_beside(edit tokens, index, 1)
    }
  }

  tokens
}

// Nothing says which numbers "(south, west)" is about, and it may contradict their own letters. A
// comma or a dash can lead from a pair to its brackets, but "Pier (west), 37.7, -122.4" is a name.
fn mark_figure_beside(edit tokens: List<Token>, brackets: Int, step: Int) {
  for distance in 1..tokens.size {
    at = brackets + step * distance
    match tokens.get(at) else return {
      :half(_) => {
        if edit tokens[at] is :half(half) { half.doubt = :compass_brackets }
        return
      }
      :heading(_) | :connector(:bracket | :colon) => {}
      :connector(:comma | :dash) if step < 0 => {}
      :clue(_) | :connector(_) => return
    }
  }
}

// In "south latitude 40" or "74.0 (W side)", a direction is just out of its number's reach, and
// ignoring it could lose a sign. Looks on one side of the token at this index.
fn has_stray_compass(tokens: [Token], index: Int, step: Int) -> Bool {
  if is_compass(tokens.get(index + step)) { return true }
  for distance in 1..=3 {
    token = tokens.get(index + step * distance) else break
    if token is :clue(clue) { return clue.spelling == :capital }
    if token is not :connector(:bracket | :colon) { break }
  }

  false
}

// In "N 40.7W 74.0", the W may be the next figure's, since that has none and the N is left over.
fn may_have_neighbors_letter(tokens: [Token], index: Int, step: Int) -> Bool {
  :half(half) = tokens[index] else return false
  some(:half(neighbor)) = tokens.get(index + step) else return false
  is_between = if step > 0 {
    half.end() > half.figure.end
  } else {
    half.start() < half.figure.start
  }

  is_between and neighbor.compass is none and is_compass(tokens.get(index - step))
}

pub fn is_compass(token: read Token?) -> Bool {
  token is some(:clue(clue)) and clue.kind == :compass
}

fn attach(take tokens: List<Token>, kind: ClueKind) -> List<Token> {
  if not tokens.any(token => token is :clue(clue) and clue.kind == kind) { return tokens }

  var attached = List<Token>(), start = 0
  for last in 0..tokens.size {
    if is_linked(tokens, last, kind) { continue }
    attach_chain(tokens[start..last + 1], edit attached)
    start = last + 1
  }

  attached
}

// Whether the token at this index may belong with the next one.
fn is_linked(tokens: [Token], index: Int, kind: ClueKind) -> Bool {
  strength = bond(tokens, index, kind)
  strength > 0 and strength >= max(bond(tokens, index - 1, kind), bond(tokens, index + 1, kind))
}

// How tightly a token holds the next: 2 if they touch or a colon joins them, 1 across a space, and
// 0 if they aren't a figure and its possible clue.
fn bond(tokens: [Token], index: Int, kind: ClueKind) -> Int {
  left = tokens.get(index) else return 0
  right = tokens.get(index + 1) else return 0
  if left is :half(half) and right is :clue(clue) and clue.kind == kind and not clue.introduces {
    return if half.end() == clue.start { 2 } else { 1 }
  }

  if left is :clue(clue) and right is :half(half) and clue.kind == kind {
    if clue.spelling == :small_letter { return 0 }
    return if clue.introduces or clue.end == half.start() { 2 } else { 1 }
  }

  0
}

// In a chain, figures and clues alternate. If its length is odd, one of its ends is a stray.
fn attach_chain(chain: [Token], edit attached: List<Token>) {
  from chain

  last = chain.size - 1
  if chain.size % 2 == 0 {
    attached.extend(couples(chain))
    return
  }

  match if last == 0 { some(End.first) } else { stray_end(chain) } {
    some(:first) => {
      attached.push(copy chain[0])
      attached.extend(couples(chain[1..]))
    }
    some(:last) => {
      attached.extend(couples(chain[..last]))
      attached.push(copy chain[last])
    }
    none => for token in chain {
      if token is :half(half) {
        attached.push(:half(Half { ..copy half, doubt: :stray_clue }))
      }
    }
  }
}

fn couples(chain: [Token]) -> List<Token> {
  List.filled_by(chain.size / 2, index => :half(joined(chain[2 * index], chain[2 * index + 1])))
}

fn joined(a: Token, b: Token) -> Half {
  if a is :half(half) and b is :clue(clue) { return with_clue(half, clue) }
  if a is :clue(clue) and b is :half(half) { return with_clue(half, clue) }
  panic("figures and clues alternate in a chain")
}

fn with_clue(half: Half, clue: Clue) -> Half {
  match clue.kind {
    :compass => Half { ..half, compass: clue }
    :label => Half { ..half, label: clue }
  }
}

type End = first | last

// The stray is the end that's unlike the rest of the chain, or else the one that's more like prose.
fn stray_end(chain: [Token]) -> End? {
  last = chain.size - 1
  first_fits = are_alike(chain[0], chain[2])
  last_fits = are_alike(chain[last], chain[last - 2])
  if first_fits != last_fits {
    return if first_fits { :last } else { :first }
  }

  if is_everyday(chain[0]) == is_everyday(chain[last]) { return none }
  if is_everyday(chain[0]) { :first } else { :last }
}

fn are_alike(a: Token, b: Token) -> Bool {
  if a is :clue(one) and b is :clue(other) { return one.spelling == other.spelling }
  a is :half(one)
    and b is :half(other)
    and one.figure.form == other.figure.form
    and one.figure.fields.size == other.figure.fields.size
}

fn is_everyday(token: Token) -> Bool {
  match token {
    :half(half) => half.figure.form is :whole | :unmarked_fields
    :clue(clue) => clue.spelling is :everyday_word | :small_letter
    :heading(_) | :connector(_) => false
  }
}
