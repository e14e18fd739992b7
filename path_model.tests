// A slow and obvious model of path patterns, which follows their rules word for word and shares no
// code with the package.
import glob
import ./model { all_texts }

// Returns none if a brace is unmatched. The text mustn't have a backslash, or a set with a brace or
// a comma in it.
fn spellings(text: Str) -> List<Text>? {
  close = text.find('}') else return if text.has('{') { none } else { [text] }
  open = try text[..close].find_last('{')

  // This is an innermost group, so each of its commas is its own.
  var all = List<Text>()
  for choice in text[open + 1..close].split(',') {
    all.append(try spellings("{text[..open]}{choice}{text[close + 1..]}"))
  }

  all
}

fn is_allowed(spelling: Str) -> Bool {
  spelling.split('/').all(part => part == "**" or not (part.is_empty() or part.contains("**")))
}

pub fn is_accepted(text: Str) -> Bool {
  spellings(text) is some(all) and all.all(spelling => is_allowed(spelling))
}

pub fn is_path(name: Str) -> Bool { name.split('/').all(segment => not segment.is_empty()) }

fn match_segments(parts: [Str], segments: [Str]) -> Bool {
  part = parts.first() else return segments.is_empty()
  if part == "**" {
    if parts.size == 1 { return not segments.is_empty() }
    return any skipped in 0..=segments.size { match_segments(parts[1..], segments[skipped..]) }
  }

  segment = segments.first() else return false
  (glob.fnmatch(part, segment, glob.Options {}) catch _ { panic("the model's sets are all valid") })
    and match_segments(parts[1..], segments[1..])
}

// Which of the names an accepted pattern matches.
pub fn coverage(text: Str, names: [Text]) -> List<Bool> {
  all = spellings(text) else panic("the pattern isn't accepted")
  parts = all.map(spelling => spelling.split('/').list())
  names.map(name => {
    segments = name.split('/').list()
    is_path(name) and parts.any(one => match_segments(one, segments))
  })
}

pub table Part     | text: Str {
  folders          | "**"
  star             | "*"
  a                | "a"
  one              | "?"
  starts_with_a    | "a*"
  starts_otherwise | "[!a]*"
  a_or_long        | `{a,[!a]?*}`
}

// One or two alternatives, each of which has one or two parts.
pub data Shape { first: (Part, Part?), second: (Part, Part?)?, is_in_any_folder: Bool }

fn join(parts: (Part, Part?)) -> Text {
  if parts.1 is some(next) { "{parts.0.text}/{next.text}" } else { parts.0.text }
}

pub fn Shape.text(self) -> Text {
  prefix = if @is_in_any_folder { "**/" } else { "" }
  second = @second else return "{prefix}{join(@first)}"
  "{prefix}\{{join(@first)},{join(second)}}"
}

// No Part can tell any other segment from one of these four.
pub fn all_paths(max_segments: Size) -> List<Text> {
  all_texts(["/a", "/b", "/ab", "/bb"], max_segments)[1..].map(path => path[1..])
}
