// The rules that tie an audit to the lookups that follow it.
part of narrowest

pub proof fn clean_audit_leaves_no_tie<Style: Syntax>(registry: Registry<Int, Style>, name: Str) {
  claim if registry.audit() returns report and report.is_clean() {
    registry.lookup(name) is :unmatched | :found(_)
  }

  if registry.audit() returns report and report.is_clean() {
    audit.resolved_pairs_leave_no_tie(registry.ranking, name.char_list())
  }
}

// A lookup of a conflict's example offers both of its patterns.
pub proof fn conflict_shows_in_a_lookup<Style: Syntax>(
  registry: Registry<Int, Style>,
  conflict: Overlap,
) {
  claim if registry.audit() returns report
      and report.conflicts.has(conflict)
      and registry.lookup(conflict.example) returns answer {
    answer is :tied(_) | :undecided(_)
      and offers(answer, conflict.first)
      and offers(answer, conflict.second)
  }

  if registry.audit() returns report
      and report.conflicts.has(conflict)
      and registry.lookup(conflict.example) returns _ {
    // Both are candidates for the example, and a lookup leaves no candidate out.
    if registry.ids.get(conflict.first) is some(first)
        and registry.ids.get(conflict.second) is some(second) {
      candidate_is_offered(registry, first, conflict.example)
      candidate_is_offered(registry, second, conflict.example)
    }
  }
}

spec fn offers(answer: Lookup<Int>, pattern: Str) -> Bool {
  match answer {
    :unmatched => false
    :found(winner) => winner.pattern == pattern
    :tied(matches) | :undecided(matches) => any one in matches { one.pattern == pattern }
  }
}

proof fn candidate_is_offered<Style: Syntax>(registry: Registry<Int, Style>, id: Size, name: Str) {
  require id < registry.entries.size and registry.ranking.is_candidate(id, name.chars.remaining())
  claim if registry.lookup(name) returns answer { offers(answer, registry.entries[id].pattern) }

  if registry.lookup(name) returns answer
      and registry.ranking.choose(name.char_list()) returns choice {
    if choice is :tied(ids) | :undecided(ids) {
      if ids.find(id) is some(at) and answer is :tied(matches) | :undecided(matches) {
        prove registry.is_match_of(matches[at], id)
      }
    }
  }
}

pub proof fn only_paths_are_matched(registry: Registry<Int, Paths>, name: Str) {
  claim if registry.lookup(name) returns answer and not is_path(name.chars.remaining()) {
    answer is :unmatched
  }
}

pub proof fn every_example_is_a_path(registry: Registry<Int, Paths>) {
  claim if registry.audit() returns report {
    (every pair in report.conflicts { is_path(pair.example.chars.remaining()) })
      and (every pair in report.settled { is_path(pair.example.chars.remaining()) })
      and every pair in report.undecided {
        if pair.example is some(example) { is_path(example.chars.remaining()) }
      }
  }
}

// A pattern that's preferred over all is in no tie, and later preferences keep it so. This law's
// name is public, so it stays, though everywhere else it's an audit's pair that is settled.
pub proof fn settled_pattern_is_never_in_a_tie<Style: Syntax>(
  registry: Registry<Int, Style>,
  winner: Str,
  name: Str,
) {
  claim if registry.ids.get(winner) is some(id)
      and registry.ranking.is_preferred_over_all(id)
      and registry.lookup(name) returns answer {
    answer is :found(_) or not offers(answer, winner)
  }

  if registry.ids.get(winner) is some(id) and registry.ranking.is_preferred_over_all(id) {
    ranking.preferred_over_all_never_ties(registry.ranking, id, name.char_list())
  }
}
