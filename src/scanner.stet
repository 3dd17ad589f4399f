// Takes a text one run at a time, and turns the runs into sequences of figures.

import ./attach { attach_clues }
import ./heading { Heading }
import ./pairing { Grouper, Item }
import ./parted { join_parted_letters }
import ./spaced { join_spaced_fields }
import ./tokens { Token, is_blank_line, leads_on, read_run }

pub data Line { start: Int, end: Int, last_heading: Heading? = none, last_label: Int? = none }

// Each figure among its tokens has its fields and its clues.
pub data Run {
  tokens: List<Token>,
  // Only a line break parts it from the run before, or from the next.
  carries_on: Bool,
  leads_on: Bool,
  is_blank_line: Bool,
  // The line that it ends, unless that's blank.
  ended_line: Line?,
}

pub type Scanner {
  text: Str,
  at: Int,
  pub readonly grouper: Grouper,
  is_preview: Bool = false,
  line: Line,
  carries_on: Bool = false,
  is_done: Bool = false,
}

pub fn Scanner.new(text: Str, min_plain_places: Size) -> Scanner {
  Scanner { text, at: 0, grouper: Grouper(min_plain_places), line: Line { start: 0, end: 0 } }
}

// A preview reads less. It doesn't join "37.7749,N,122.4194,W", so that's two lone angles to it,
// and it doesn't take a doubled quote for one mark because the line before had one.
pub fn Scanner.preview(text: Str, start: Int, min_plain_places: Size) -> Scanner {
  line = Line { start, end: start }
  Scanner { text, at: start, grouper: Grouper(min_plain_places), is_preview: true, line }
}

// Each run has to be given to `sequences_ended_by` before the next is taken.
pub fn Scanner.next_run(edit self) -> Run? {
  text = @text
  while not @is_done {
    start = @at
    tokens = read_run(text, edit @at, if @is_preview { none } else { @grouper.unpaired() })

    // Most of a text is other words, which make empty runs.
    if tokens.is_empty() and @grouper.is_empty() and @at < text.size {
      @carries_on = false
      continue
    }

    carries_on = replace(edit @carries_on, leads_on(tokens))
    @is_done = @at == text.size and not @carries_on
    is_blank = is_blank_line(text, start, tokens)
    ended_line = @follow_line(tokens)
    joined = if @is_preview { take tokens } else { join_parted_letters(tokens) }
    return Run {
      tokens: attach_clues(join_spaced_fields(joined)),
      carries_on,
      leads_on: @carries_on,
      is_blank_line: is_blank,
      ended_line: if is_blank { none } else { ended_line },
    }
  }

  none
}

pub fn Scanner.sequences_ended_by(edit self, take run: Run) -> List<List<Item>> {
  @grouper.add_sequences(take run.tokens, run.leads_on)
}

// Returns the line, if these tokens end it.
fn Scanner.follow_line(edit self, tokens: [Token]) -> Line? {
  for token in tokens {
    if token is :heading(heading) { @line.last_heading = heading }
    if token is :clue(clue) and clue.kind == :label { @line.last_label = clue.start }
  }

  if tokens.last() is not some(:connector(:line_break)) { return none }
  @line.end = @at
  replace(edit @line, Line { start: @at, end: @at })
}
