// Works through large tables, and fails if an answer is wrong or takes too long. This is the
// program that test/large_tables.sh builds and runs.
import narrowest { Names, Overlap, Paths, Registry, Syntax }
import random
import ../bench/editor { editor_pattern }
import ../bench/timing { timed }

// Settling a table takes a fraction of a second, so this leaves room for a slow machine.
const settling_limit = 5s

// Adding and auditing one takes a few seconds.
const auditing_limit = 10s

data Unmet { expectation: Text }

Unmet is Shown {
  fn text(self) -> Text { "expected that {@expectation}" }
}

fn check(holds: Bool, expectation: Str) fails Unmet {
  if not holds { fail Unmet { expectation } }
}

fn check_time(label: Str, limit: Duration, work: fn() fails Unmet) fails Unmet {
  taken = timed(label, () => {
    work()
    ""
  })

  check(taken <= limit, "it takes at most {limit} to {label}")
}

// Each pattern's value is its position in the list.
fn registry_of<Style: Syntax>(patterns: [Text]) -> Registry<Int, Style> {
  var registry = Registry<Int, Style>.new()
  for position, pattern in patterns {
    registry.add(pattern, position) catch _ { panic("the tables have no bad or repeated pattern") }
  }

  registry
}

fn offered(registry: Registry<Int, Paths>, path: Str) -> List<Int> {
  match registry.lookup(path) {
    :found(winner) => [winner.value]
    :tied(matches) => matches.map(one => one.value)
    :unmatched | :undecided(_) => []
  }
}

fn is_accepted<Style: Syntax>(
  edit registry: Registry<Int, Style>,
  winner: Str,
  loser: Str,
) -> Bool {
  registry.prefer(winner, over: loser) catch _ { return false }
  true
}

type Policy = earlier | later | by_rank | by_chance

// Returns each conflict's winner and loser.
fn choose_winners(conflicts: [Overlap], policy: Policy, edit rng: random.Rng) -> List<(Str, Str)> {
  var ranks = Map<Text, Int>()
  conflicts.map(conflict => {
    first_rank = copy ranks.get_or_insert(conflict.first, rng.below(1_000_000))
    second_rank = copy ranks.get_or_insert(conflict.second, rng.below(1_000_000))
    first_wins = match policy {
      :earlier => true
      :later => false
      :by_rank => first_rank < second_rank
      :by_chance => rng.below(2) == 0
    }

    (first, second) = (conflict.first[..], conflict.second[..])
    if first_wins { (first, second) } else { (second, first) }
  })
}

type Order = in_order | reversed | shuffled

// Where a preference would close a circle, the opposite one settles the conflict. `check_more` is
// given each registry once it's settled.
fn settle_in_every_way<Style: Syntax>(
  title: Str,
  unsettled: Registry<Int, Style>,
  check_more: fn(Policy, Registry<Int, Style>) fails Unmet,
) fails Unmet {
  conflicts = unsettled.audit().conflicts
  var rng = random.new(1)
  for policy in Policy.all {
    for order in Order.all {
      var registry = copy unsettled, choices = choose_winners(conflicts, policy, edit rng)
      match order {
        :in_order => {}
        :reversed => choices.reverse()
        :shuffled => rng.shuffle(edit choices)
      }

      check_time("settle {title}, {policy.name} and {order.name}", settling_limit, () => {
        for (winner, loser) in choices {
          check(
            is_accepted(edit registry, winner, loser) or is_accepted(edit registry, loser, winner),
            "one side of a conflict can win",
          )
        }
      })

      check(registry.audit().is_clean(), "the audit is clean")
      check_more(policy, registry)
    }
  }
}

fn folder(n: Int) -> Text { "**/folder{n}/**" }

// Repeating a preference is accepted, so one that had to be turned round would be refused here.
fn check_later_folders_won(take registry: Registry<Int, Paths>, conflicts: [Overlap]) {
  check(offered(registry, "folder7/folder3/a") == [7], "the later folder is found")
  check(not is_accepted(edit registry, folder(0), folder(499)), "the first can't beat the last")
  for conflict in conflicts {
    check(is_accepted(edit registry, conflict.second, conflict.first), "the later folder won")
  }
}

fn chain_folders(take registry: Registry<Int, Paths>, winners: [Int]) {
  for n in winners { registry.prefer(folder(n), over: folder(n - 1)) }
  check(not is_accepted(edit registry, folder(0), folder(499)), "a long circle is refused")
  check(offered(registry, "folder0/folder499/a") == [0, 499], "the chain's ends still tie")
  check(is_accepted(edit registry, folder(499), folder(0)), "the last can beat the first")
}

// A folder's pattern, one for its scripts and one for its tests.
fn module_patterns(n: Int) -> List<Text> {
  files = "**/module{n}/**"
  [files, "{files}/*.\{js,jsx,ts,tsx}", "{files}/*.\{test,spec}.\{js,jsx,ts,tsx}"]
}

fn audit_modules() {
  check_time("add and audit 498 patterns for 166 modules", auditing_limit, () => {
    registry = registry_of<Paths>(List.filled_by(166, n => module_patterns(n)).flat_map(own => own))
    report = registry.audit()
    check(
      (report.conflicts.size, report.settled.size, report.undecided.size) == (41_085, 82_170, 0),
      "only patterns of the same kind conflict",
    )
    check(offered(registry, "module5/a.test.ts") == [3 * 5 + 2], "a module's tests are found")
    check(offered(registry, "module5/module9/a.ts") == [3 * 5 + 1, 3 * 9 + 1], "scripts tie")
  })
}

fn some_of(words: Str, edit rng: random.Rng) -> Text {
  var all = words.words().list()
  rng.shuffle(edit all)
  "\{{all[..1 + rng.below(6)].join(",")}}"
}

// Nearly every pair of these overlaps or nests, and each has up to 36 spellings.
fn audit_drawn_table(seed: u64) {
  folders = "src lib test docs dist out build vendor tmp bin app pages api core ui util cli web ios"
  kinds = "js jsx ts tsx mjs css scss html vue json yml md py rb go rs c h"
  var patterns = List<Text>(), rng = random.new(seed), registry = Registry<Int, Paths>.new()
  while patterns.size < 300 {
    files = "**/{some_of(folders, edit rng)}/**"
    patterns.push_unique(match rng.below(8) {
      0 => files
      1 => "{files}/*.test.{some_of(kinds, edit rng)}"
      else => "{files}/*.{some_of(kinds, edit rng)}"
    })
  }

  check_time("add and audit 300 random patterns", auditing_limit, () => {
    registry = registry_of<Paths>(patterns)
    check(registry.audit().undecided.is_empty(), "a drawn table is decided")
  })

  for pattern in patterns[..10] { _ = registry.prefer_over_all(pattern) }
  check_time("audit them when they're partly settled", auditing_limit, () => {
    check(registry.audit().undecided.is_empty(), "a partly settled table is decided")
  })
}

fn settle_folders() {
  folders = registry_of<Paths>(List.filled_by(500, n => folder(n)))
  conflicts = folders.audit().conflicts
  check(conflicts.size == 124_750, "every pair of folders conflicts")
  settle_in_every_way("500 folders", folders, (policy, settled) => {
    if policy is :later { check_later_folders_won(settled, conflicts) }
  })

  var winners = List.filled_by(499, n => n + 1), rng = random.new(1)
  chain_folders(folders, winners)
  chain_folders(folders, winners.reversed())
  rng.shuffle(edit winners)
  chain_folders(folders, winners)
}

fn main() {
  audit_modules()
  audit_drawn_table(seed: 1)
  audit_drawn_table(seed: 2)
  settle_folders()

  for size in [1000, 5000] {
    editor = registry_of<Names>(List.filled_by(size, n => editor_pattern(n)))
    settle_in_every_way("{size.with_commas()} of an editor", editor, (_, _) => {})
  }

  nested = List.filled_by(100, n => "a".repeat(n + 1) + "*")
  crossing = List.filled_by(300, n => "*part{n}_*")
  settle_in_every_way("400, of which 100 nest", registry_of<Names>(nested + crossing), (_, _) => {})
}
