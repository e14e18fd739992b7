// Reads a path pattern's text. Its sets and backslashes are those of a name's pattern.
part of syntax

// These aren't added to Mistake, since a program that matches on that would no longer compile.
pub table PathMistake | message: Str {
  unclosed_set        | Mistake.unclosed_set.message
  backward_range      | Mistake.backward_range.message
  named_class         | Mistake.named_class.message
  trailing_backslash  | Mistake.trailing_backslash.message
  empty_segment       | "there's an empty segment here, which no path has"
  misplaced_stars     | "two stars in a row have to be a whole segment, as in src/**/*.c"
}

table path_mistake(mistake: Mistake) -> PathMistake {
  :unclosed_set       => :unclosed_set
  :backward_range     => :backward_range
  :named_class        => :named_class
  :trailing_backslash => :trailing_backslash
}

// The position counts the characters before the mistake.
pub data BadPathPattern { pattern: Text, position: Size, mistake: PathMistake }

BadPathPattern is Shown {
  fn text(self) -> Text { describe(@pattern, @position, @mistake.message) }
}

type Symbol = star | one_of(CharSet)

data Token { position: Size, symbol: Symbol }

pub fn parse_path(text: Str) -> Pattern fails BadPathPattern {
  claim terminates
  claim never panics

  tokens = read_tokens(text) catch BadPattern { pattern, position, mistake } {
    fail BadPathPattern { pattern, position, mistake: path_mistake(mistake) }
  }

  Pattern { spellings: [read_segments(text, tokens)] }
}

fn read_tokens(text: Str) -> List<Token> fails BadPattern {
  var reader = Reader { chars: text.char_list() }, tokens = List<Token>()
  while reader.peek() is not none {
    decreases reader.chars.size - reader.at

    position = reader.at
    symbol: Symbol = if reader.skip('*') { :star } else { :one_of(reader.read_step()) }
    tokens.push(Token { position, symbol })
  }

  tokens
}

fn read_segments(text: Str, tokens: [Token]) -> Spelling fails BadPathPattern {
  var steps = List<Step>(), gap = Gap.nothing, start: Size = 0
  for end in 0..=tokens.size {
    is_last = end == tokens.size
    if not (is_last or tokens[end].symbol is :one_of(:literal('/'))) { continue }
    segment = tokens[start..end]
    start = end + 1
    if segment.is_empty() {
      position = if tokens.is_empty() { 0 } else { tokens[min(end, tokens.size - 1)].position }
      fail BadPathPattern { pattern: text, position, mistake: :empty_segment }
    }

    if segment is [first, second] and first.symbol is :star and second.symbol is :star {
      gap = if is_last { :anything } else { :folders }
      continue
    }

    for at, token in segment {
      if token.symbol is :one_of(chars) {
        steps.push(Step { gap: replace(edit gap, :nothing), chars })
      } else if at > 0 and segment[at - 1].symbol is :star {
        position = segment[at - 1].position
        fail BadPathPattern { pattern: text, position, mistake: :misplaced_stars }
      } else {
        gap = if gap is :folders { :anything } else { :in_segment }
      }
    }

    if not is_last {
      steps.push(Step { gap: replace(edit gap, :nothing), chars: :literal('/') })
    }
  }

  Spelling { steps, last_gap: gap, is_path: true }
}
