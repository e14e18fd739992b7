// Reads a pattern's text, which is written as for the shell's `case` or C's fnmatch.
part path_syntax

import ./char_set { CharRange, CharSet }
import ./pattern { Pattern }
import ./spelling { Gap, Spelling, Step, accepts_only_paths }

// A shell would take most of these literally, and a typing mistake would then silently never match.
pub table Mistake    | message: Str {
  unclosed_set       | "this [ has no ] to close it"
  backward_range     | "this range ends before it starts"
  named_class        | "classes such as [:digit:] aren't supported, so list the characters"
  trailing_backslash | "this backslash has nothing to escape"
}

// The position counts the characters before the mistake.
pub data BadPattern { pattern: Text, position: Size, mistake: Mistake }

BadPattern is Shown {
  fn text(self) -> Text { describe(@pattern, @position, @mistake.message) }
}

fn describe(pattern: Str, position: Size, message: Str) -> Text {
  "in the pattern {pattern} at character {position + 1}, {message}"
}

// A way to read patterns. It's a type so that each way can have its own failure.
pub trait Syntax {
  type Failure
  const has_paths: Bool
  parse(text: Str) -> Pattern fails Self.Failure
}

pub data Names {}

pub Names is Syntax {
  has_paths = false
  fn parse(text: Str) -> Pattern fails BadPattern { parse(text) }
}

pub data Paths {}

pub Paths is Syntax {
  has_paths = true
  fn parse(text: Str) -> Pattern fails BadPathPattern { parse_path(text) }
}

pub fn parse(text: Str) -> Pattern fails BadPattern {
  claim terminates
  claim never panics

  var reader = Reader { chars: text.char_list() }
  var steps = List<Step>(), gap = Gap.nothing
  while reader.peek() is not none {
    decreases reader.chars.size - reader.at

    if reader.skip('*') {
      gap = :anything
    } else {
      steps.push(Step { gap, chars: reader.read_step() })
      gap = :nothing
    }
  }

  :single([Spelling { steps, last_gap: gap }])
}

pub spec fn spells(text: Str, pattern: Pattern, has_paths: Bool) -> Bool {
  opaque

  if has_paths {
    parse_path(text) returns parsed and parsed == pattern
  } else {
    parse(text) returns parsed and parsed == pattern
  }
}

// `bracket` is where the latest search for a ] ended, so that no stretch is searched twice.
type Reader { chars: List<Char>, at: Size = 0, bracket: Size = 0 }

fn Reader.read_step(edit self) -> CharSet {
  if @skip('?') { return :outside([]) }
  if @peek() == '[' { @read_set() } else { :literal(@read_char()) }
}

fn Reader.read_set(edit self) -> CharSet {
  proved require @at < @chars.size
  claim @chars == old @chars and old @at < @at <= @chars.size

  start = @at
  @at += 1
  is_negated = @skip('!') or @skip('^')
  var ranges = List<CharRange>()

  // A set is never empty, so a ] that comes first is a member.
  while ranges.is_empty() or not @skip(']') {
    invariant @chars == old @chars and start < @at <= @chars.size
    decreases @chars.size - @at

    if @peek() is none { fail @error(start, :unclosed_set) }
    ranges.push(@read_range())
  }

  if is_negated { :outside(ranges) } else { :among(ranges) }
}

fn Reader.read_range(edit self) -> CharRange {
  start = @at
  low = @read_member()
  is_range = @peek() == '-' and @peek(1) is some(next) and next != ']'
  if not is_range { return CharRange { low, high: low } }
  @at += 1
  high = @read_member()
  if high < low { fail @error(start, :backward_range) }
  CharRange { low, high }
}

fn Reader.read_member(edit self) -> Char {
  if @is_at_named_class() { fail @error(@at, :named_class) }
  @read_char()
}

// POSIX has [:name:], [.name.] and [=name=]. Without their closing half, they're plain members.
fn Reader.is_at_named_class(edit self) -> Bool {
  if @peek() != '[' { return false }
  mark = @peek(1) else return false
  if mark is not (':' | '.' | '=') { return false }
  bracket = @find_bracket(@at + 2) else return false
  name_and_mark = bracket - (@at + 2)
  match name_and_mark {
    0 => mark != ':' and @peek(3) == mark and @peek(4) == ']'  // The name is a ], as in [.].].
    1 => mark == ':' and @peek(2) == mark                      // The name is missing, as in [::].
    else => @peek(1 + name_and_mark) == mark
  }
}

// Returns the position of the first ] from `start` on. No call starts before the previous one did.
fn Reader.find_bracket(edit self, start: Size) -> Size? {
  @bracket = max(@bracket, start)
  while (try @chars.get(@bracket)) != ']' { @bracket += 1 }
  @bracket
}

// The caller has seen that there's a character to read.
fn Reader.read_char(edit self) -> Char {
  start = @at
  _ = @skip('\\')
  char = @peek() else fail @error(start, :trailing_backslash)
  @at += 1
  char
}

fn Reader.peek(self, ahead: Size = 0) -> Char? { @chars.get(@at + ahead) }

fn Reader.skip(edit self, char: Char) -> Bool {
  if @peek() != char { return false }
  @at += 1
  true
}

fn Reader.error(self, position: Size, mistake: Mistake) -> BadPattern {
  BadPattern { pattern: Text.from_chars(@chars), position, mistake }
}
