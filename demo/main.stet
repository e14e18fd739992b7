// Chooses an editor's handler for some files, and mends the one tie that the audit finds. This is
// README.md's first example.
import narrowest { Registry }

fn open(handlers: Registry<Text>, name: Str) {
  outcome = match handlers.lookup(name) {
    :found(winner) => "{winner.value}, by {winner.pattern}"
    :tied(matches) => "a tie between {matches.map(one => one.pattern).join(" and ")}"
    :undecided(_) => "the patterns were too hard to compare"
    :unmatched => "no handler"
  }

  Console.print("{name}: {outcome}")
}

fn main() {
  var handlers = Registry<Text>.new()
  handlers.add("*.txt", "text editor")
  handlers.add("test_*", "test runner")
  handlers.add("test_*.txt", "fixture viewer")
  handlers.add("*.[ch]", "C editor")
  for name in ["notes.txt", "test_dates.txt", "test_dates.c", "logo.png"] { open(handlers, name) }

  for conflict in handlers.audit().conflicts {
    Console.print("{conflict.first} and {conflict.second} both claim {conflict.example}")
  }

  handlers.prefer("*.[ch]", over: "test_*")
  open(handlers, "test_dates.c")
  if handlers.audit().is_clean() { Console.print("No name can tie now.") }
}
