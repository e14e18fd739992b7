// Reads a path pattern's text. Its sets and backslashes are those of a name's pattern.
part of syntax

// These aren't added to Mistake, since a program that matches on that would no longer compile.
pub table PathMistake | message: Str {
  unclosed_set        | Mistake.unclosed_set.message
  backward_range      | Mistake.backward_range.message
  named_class         | Mistake.named_class.message
  trailing_backslash  | Mistake.trailing_backslash.message
  empty_segment       | "there's an empty segment here, which no path has"
  misplaced_stars     | "two stars in a row have to be a whole segment, as in src/**/*.c"
  unclosed_brace      | "this \{ has no } to close it"
  unopened_brace      | "this } has no \{ to open it"
  too_many_spellings  | "the braces have come to more than 1,000 spellings"
}

table path_mistake(mistake: Mistake) -> PathMistake {
  :unclosed_set       => :unclosed_set
  :backward_range     => :backward_range
  :named_class        => :named_class
  :trailing_backslash => :trailing_backslash
}

// The position counts the characters before the mistake.
pub data BadPathPattern { pattern: Text, position: Size, mistake: PathMistake }

BadPathPattern is Shown {
  fn text(self) -> Text { describe(@pattern, @position, @mistake.message) }
}

const max_spellings = 1000

type Symbol = star | one_of(CharSet)

// `mark` is the token's first character, so it's only a brace or a comma if that's unescaped and
// outside a set.
data Token { position: Size, mark: Char, symbol: Symbol }

pub fn parse_path(text: Str) -> Pattern fails BadPathPattern {
  claim terminates
  claim never panics
  claim if succeeds {
    result.accepts_only_paths() and 1 <= result.spellings().size <= 1000
  }

  tokens = read_tokens(text) catch BadPattern { pattern, position, mistake } {
    fail BadPathPattern { pattern, position, mistake: path_mistake(mistake) }
  }

  // Too many spellings are refused before any is written out, however long they'd be.
  _ = expand_braces(text, tokens, only_counts: true)
  spellings = expand_braces(text, tokens, only_counts: false)
  :several(spellings.map(chosen => read_segments(text, chosen)))
}

fn read_tokens(text: Str) -> List<Token> fails BadPattern {
  var reader = Reader { chars: text.char_list() }, tokens = List<Token>()
  while reader.peek() is some(mark) {
    decreases reader.chars.size - reader.at

    position = reader.at
    symbol: Symbol = if reader.skip('*') { :star } else { :one_of(reader.read_step()) }
    tokens.push(Token { position, mark, symbol })
  }

  tokens
}

// A brace that's open, and the range of spellings that had reached it.
data Group { position: Size, first: Size, end: Size }

// Returns each spelling's tokens, or no tokens if it only counts. Takes about the text's length
// times the number of spellings, however the braces nest.
fn expand_braces(text: Str, tokens: [Token], only_counts: Bool) -> List<List<read Token>>
    fails BadPathPattern {
  claim if succeeds { 1 <= result.size <= max_spellings }

  var spellings: List<List<read Token>> = [[]], groups = List<Group>()

  // The spellings before this one chose an earlier alternative, and wait for its group to close.
  var first: Size = 0
  for token in tokens {
    invariant first < spellings.size <= max_spellings
    invariant every group in groups { group.first < group.end <= spellings.size }

    if token.mark == '{' {
      groups.push(Group { position: token.position, first, end: spellings.size })
    } else if token.mark == '}' {
      group = groups.pop() else fail refusal(text, token.position, :unopened_brace)
      first = group.first
    } else if token.mark == ',' and groups.last() is some(group) {
      first = spellings.size
      if first + (group.end - group.first) > max_spellings {
        fail refusal(text, token.position, :too_many_spellings)
      }

      for id in group.first..group.end {
        spellings.push(spellings[id].filter(earlier => earlier.position < group.position))
      }
    } else if not only_counts {
      for id in first..spellings.size { spellings[id].push(token) }
    }
  }

  if groups.last() is some(group) { fail refusal(text, group.position, :unclosed_brace) }
  spellings
}

fn read_segments(text: Str, tokens: [read Token]) -> Spelling fails BadPathPattern {
  claim if succeeds {
    every name: List<Char> {
      if result.accepts(name) { spelling.is_path(name) }
    }
  }

  var steps = List<Step>(), gap = Gap.nothing, start: Size = 0
  for end in 0..=tokens.size {
    is_last = end == tokens.size
    if not (is_last or tokens[end].symbol is :one_of(:literal('/'))) { continue }
    segment = tokens[start..end]
    start = end + 1
    if segment.is_empty() {
      position = if tokens.is_empty() { 0 } else { tokens[min(end, tokens.size - 1)].position }
      fail refusal(text, position, :empty_segment)
    }

    if segment is [first, second] and first.symbol is :star and second.symbol is :star {
      gap = if is_last { :anything } else { :folders }
      continue
    }

    for at, token in segment {
      if token.symbol is :one_of(chars) {
        steps.push(Step { gap: replace(edit gap, :nothing), chars })
      } else if at > 0 and segment[at - 1].symbol is :star {
        fail refusal(text, segment[at - 1].position, :misplaced_stars)
      } else {
        gap = if gap is :folders { :anything } else { :in_segment }
      }
    }

    if not is_last {
      steps.push(Step { gap: replace(edit gap, :nothing), chars: :literal('/') })
    }
  }

  whole = Spelling { steps, last_gap: gap, is_for_paths: true }
  prove every name: List<Char> {
    if whole.accepts(name) { spelling.is_path(name) }
  } by {
    accepts_only_paths(whole, name)
  }

  whole
}

fn refusal(text: Str, position: Size, mistake: PathMistake) -> BadPathPattern {
  BadPathPattern { pattern: text, position, mistake }
}
