// Works through large tables, and fails if an answer is wrong or takes too long.
import narrowest { Overlap, Paths, Registry }
import random

// Settling a table takes a fraction of a second, so this leaves room for a slow machine.
const settling_limit = 5s

data Unmet { expectation: Text }

Unmet is Shown {
  fn text(self) -> Text { "expected that {@expectation}" }
}

fn check(holds: Bool, expectation: Str) fails Unmet {
  if not holds { fail Unmet { expectation } }
}

fn timed(label: Str, limit: Duration, work: fn() fails Unmet) fails Unmet {
  start = Clock.monotonic()
  work()
  taken = Clock.monotonic() - start
  Console.print("{label.pad_end(60)} {"{taken.ms()}".pad_start(6)} ms")
  check(taken <= limit, "it takes at most {limit} to {label}")
}

// Each pattern's value is its position in the list.
fn offered(registry: Registry<Int, Paths>, path: Str) -> List<Int> {
  match registry.lookup(path) {
    :found(winner) => [winner.value]
    :tied(matches) => matches.map(one => one.value)
    :unmatched | :undecided(_) => []
  }
}

fn is_accepted(edit registry: Registry<Int, Paths>, winner: Str, loser: Str) -> Bool {
  registry.prefer(winner, over: loser) catch _ { return false }
  true
}

fn folder(n: Int) -> Text { "**/folder{n}/**" }

fn let_later_folders_win(take registry: Registry<Int, Paths>, conflicts: [Overlap]) {
  timed("let the later of 500 folders win", settling_limit, () => {
    for conflict in conflicts {
      check(is_accepted(edit registry, conflict.second, conflict.first), "the later can win")
    }
  })

  check(registry.audit().is_clean(), "the audit is clean")
  check(offered(registry, "folder7/folder3/a") == [7], "the later folder is found")
  check(not is_accepted(edit registry, folder(0), folder(499)), "the first can't beat the last")
}

fn chain_folders(take registry: Registry<Int, Paths>, winners: [Int]) {
  for n in winners { registry.prefer(folder(n), over: folder(n - 1)) }
  check(not is_accepted(edit registry, folder(0), folder(499)), "a long circle is refused")
  check(offered(registry, "folder0/folder499/a") == [0, 499], "the chain's ends still tie")
  check(is_accepted(edit registry, folder(499), folder(0)), "the last can beat the first")
}

fn main() {
  var folders = Registry<Int, Paths>.new(), rng = random.new(1)
  for n in 0..500 { folders.add(folder(n), n) }
  var winners = List.filled_by(499, n => n + 1)
  chain_folders(folders, winners)
  chain_folders(folders, winners.reversed())
  rng.shuffle(edit winners)
  chain_folders(folders, winners)

  var conflicts = folders.audit().conflicts
  check(conflicts.size == 124_750, "every pair of folders conflicts")
  let_later_folders_win(folders, conflicts)
  rng.shuffle(edit conflicts)
  let_later_folders_win(folders, conflicts)
}
