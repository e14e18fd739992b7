import ../model { all_texts }
import ../path_model
import ../syntax { parse_path }

// Returns how many of the texts were accepted.
fn expect_as_in_model(texts: [Text], names: [Text]) -> Int {
  var accepted = 0
  for text in texts {
    pattern = parse_path(text) catch _ {
      expect (text, path_model.is_accepted(text)) == (text, false)
      continue
    }

    accepted += 1
    expect (text, path_model.is_accepted(text)) == (text, true)
    for at, expected in path_model.coverage(text, names) {
      expect (text, names[at], pattern.matches(names[at].char_list()))
        == (text, names[at], expected)
    }
  }

  accepted
}

test "every short pattern of wildcards and slashes is refused or matches as in the model" {
  set_time_limit(120s)
  texts = all_texts(["a", "*", "?", "[!a]", "/", "**/"], 5)
  expect expect_as_in_model(texts, all_texts(["a", "b", "/"], 5)) > 2000
}

test "every short pattern with braces is refused or matches as in the model" {
  set_time_limit(120s)
  texts = all_texts(["a", "*", "/", `{`, ",", `}`, `{b,`], 6)
  expect expect_as_in_model(texts, all_texts(["a", "b", "/", ","], 3)) > 5000
}

test "no text makes the path parser panic" (text: Text) {
  _ = parse_path(text) catch _ { return }
}
