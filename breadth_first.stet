// Searches all possible names for one that two spellings match and some others don't. This is the
// bottom layer of the search that name_search.stet describes.
part proofs/breadth_first

import ./budget { Budget, OverBudget }
import ./char_set { CharSet, are_alike, sample_chars }
import ./spelling { Spelling, Position }
import ./threads { Thread, any_accepts, any_accepts_after }

const slash: CharSet = :literal('/')

// A state takes about as long as this many characters do, even if it has fewer to try.
const min_samples_paid_for = 6

pub data Query { first: read Spelling, second: read Spelling, excluded: [Spelling] }

pub spec fn Query.wants(self, name: [Char]) -> Bool {
  @first.accepts(name)
    and @second.accepts(name)
    and not (any spelling in @excluded { spelling.accepts(name) })
}

// Where the spellings are after the start of a name. One way to match is enough for the first two,
// so each way gets its own state. An excluded spelling has to fail in every way at once.
data State { first: Position, second: Position, excluded: List<Thread> }

data Move { char: Char, state: State }

// The first node is the start, and has no real parent or character.
data Node { state: State, parent: Size, char: Char }

// The nodes in the order they were found, and their indexes by the first two spellings' positions.
type Visited { nodes: List<Node>, by_positions: Map<(Position, Position), List<Size>> }
  claim every positions, indexes in @by_positions {
    every i in indexes {
      i < @nodes.size and positions == (@nodes[i].state.first, @nodes[i].state.second)
    }
  }

// Going breadth first makes the name a short one.
pub fn Query.search_breadth_first(self, edit budget: Budget) -> List<Char>? fails OverBudget {
  claim if succeeds and result is some(name) { @wants(name) }
  claim if succeeds and result is none {
    every name: List<Char> { not @wants(name) }
  }

  claim fails == Budget.spend failed OverBudget

  start = State {
    first: @first.start(),
    second: @second.start(),
    excluded: threads.start(@excluded),
  }

  var visited = Visited { nodes: [], by_positions: Map() }
  visited.add(Node { state: start, parent: 0, char: '\0' })
  var done: Size = 0
  while done < visited.nodes.size {
    // This is why a name that's found is right.
    invariant @is_tree(visited.nodes)

    // This is why none is missed.
    invariant every i in 0..done { @is_explored(visited.nodes, visited.nodes[i].state) }
    decreases budget.left

    budget.spend(1)
    if @is_goal(visited.nodes[done].state) { return @name_of(visited.nodes, done) }
    @explore(edit visited, done, edit budget)
    done += 1
  }

  prove every name: List<Char> { not @wants(name) } by {
    explored_nodes_want_nothing(self, visited.nodes, 0, name)
  }

  none
}

fn Query.is_goal(self, state: State) -> Bool {
  claim result == @wants_from(state, [])

  @first.is_end(state.first)
    and @second.is_end(state.second)
    and not threads.has_finished(@excluded, state.excluded)
}

// Adds the states that follow a node, except for those that can lead to no new name.
fn Query.explore(self, edit visited: Visited, parent: Size, edit budget: Budget) fails OverBudget {
  require parent < visited.nodes.size
  proved require @is_tree(visited.nodes)
  claim budget.left <= old budget.left
  claim if succeeds {
    (old visited.nodes).is_prefix_of(visited.nodes) and @is_tree(visited.nodes)
  }

  claim if succeeds and not @wants_from(visited.nodes[parent].state, []) {
    @is_explored(visited.nodes, visited.nodes[parent].state)
  }

  var moves = @moves(visited.nodes[parent].state, edit budget)

  // A state with fewer threads often makes one with more redundant, so it has to be added first.
  moves.sort_by_int(move => move.state.excluded.size)
  for at, move in moves {
    invariant budget.left <= old budget.left
    invariant every i in 0..at { @is_covered(visited.nodes, moves[i].state) }

    if not @is_redundant(visited, move.state, edit budget) {
      visited.add(Node { state: move.state, parent, char: move.char })
    }
  }
}

fn Query.moves(self, state: State, edit budget: Budget) -> List<Move> fails OverBudget {
  claim budget.left <= old budget.left
  claim if succeeds {
    every move in result { @is_move(state, move.char, move.state) }
  }

  claim if succeeds {
    every name: List<Char> {
      if not name.is_empty() and @wants_from(state, name) {
        any move in result { @wants_from(move.state, name[1..]) }
      }
    }
  }

  sets = @next_sets(state)
  cost = 1 + state.excluded.size + sets.sum(set => set.weight())
  budget.spend(cost)
  samples = @chars_to_try(state, sets)
  budget.spend(cost * max(samples.size, min_samples_paid_for))
  var moves = List<Move>()
  moves.reserve(2 * samples.size)
  for at, char in samples {
    invariant every i in 0..at {
      every rest: List<Char> {
        if @wants_after(state, samples[i], rest) {
          any move in moves { @wants_from(move.state, rest) }
        }
      }
    }

    @add_moves(state, char, edit moves)
  }

  prove every name: List<Char> {
    if not name.is_empty() and @wants_from(state, name) {
      any move in moves { @wants_from(move.state, name[1..]) }
    }
  } by {
    prove @wants_after(state, name[0], name[1..])
    prove every sample in samples {
      if are_alike(sets, sample, name[0]) { @wants_after(state, sample, name[1..]) }
    }
  }

  moves
}

// Most states are in the middle of a word, where only one character can come next.
fn Query.chars_to_try(self, state: State, sets: [read CharSet]) -> List<Char> {
  claim every char: Char {
    every rest: List<Char> {
      if @wants_after(state, char, rest) {
        any sample in result { are_alike(sets, sample, char) }
      }
    }
  }

  only = @first.only_next(state.first) else @second.only_next(state.second)
  if only is some(char) { [char] } else { sample_chars(sets) }
}

// The sets that decide where the next character leads.
fn Query.next_sets(self, state: State) -> List<read CharSet> {
  claim every a: Char {
    every b: Char {
      if are_alike(result, a, b) { @treats_alike(state, a, b) }
    }
  }

  var sets = List<read CharSet>()
  if @minds_slashes(state) { sets.push(slash) }
  if @first.steps.get(state.first.at) is some(step) { sets.push(step.chars) }
  if @second.steps.get(state.second.at) is some(step) { sets.push(step.chars) }
  for done, thread in state.excluded {
    invariant every a: Char {
      every b: Char {
        if are_alike(sets, a, b) {
          @treats_alike(State { ..state, excluded: state.excluded[..done] }, a, b)
        }
      }
    }

    if @excluded[thread.spelling].steps.get(thread.position.at) is some(step) {
      sets.push(step.chars)
    }
  }

  sets
}

fn Query.minds_slashes(self, state: State) -> Bool {
  @first.is_for_paths
    or @second.is_for_paths
    or state.excluded.any(thread => @excluded[thread.spelling].is_for_paths)
}

fn Query.add_moves(self, state: State, char: Char, edit moves: List<Move>) {
  claim (old moves).is_prefix_of(moves)
  claim every i in (old moves).size..moves.size { @is_move(state, moves[i].char, moves[i].state) }
  claim every rest: List<Char> {
    if @wants_after(state, char, rest) {
      any move in moves { @wants_from(move.state, rest) }
    }
  }

  (first_from, first_to) = @first.next_range(state.first, char)
  (second_from, second_to) = @second.next_range(state.second, char)
  if first_from == first_to or second_from == second_to { return }
  excluded = threads.advance(@excluded, state.excluded, char)
  for first_at in first_from..first_to {
    invariant every i in first_from..first_at {
      every j in second_from..second_to {
        has_move(moves, @first.after(char, i), @second.after(char, j), excluded)
      }
    }

    for second_at in second_from..second_to {
      (first, second) = (@first.after(char, first_at), @second.after(char, second_at))
      moves.push(Move { char, state: State { first, second, excluded } })
    }
  }
}

// A state is redundant beside one that's as far along and has no more threads to escape from.
fn Query.is_redundant(self, visited: Visited, state: State, edit budget: Budget) -> Bool
    fails OverBudget {
  claim budget.left <= old budget.left
  claim if succeeds and result { @is_covered(visited.nodes, state) }

  indexes = visited.by_positions.get((state.first, state.second)) else return false
  for index in indexes {
    known = visited.nodes[index].state
    budget.spend(1 + known.excluded.size + state.excluded.size)
    if threads.is_within(@excluded, known.excluded, state.excluded) { return true }
  }

  false
}

fn Visited.add(edit self, take node: Node) {
  claim @nodes == old @nodes + [old node]

  @by_positions.get_or_insert((node.state.first, node.state.second), []).push(@nodes.size)
  @nodes.push(node)
}

// Returns the characters that led from the start to a node.
fn Query.name_of(self, nodes: [Node], goal: Size) -> List<Char> {
  proved require goal < nodes.size and @is_tree(nodes) and @wants_from(nodes[goal].state, [])
  claim @wants_from(nodes[0].state, result)

  var backward = List<Char>(), at = goal
  while at > 0 {
    invariant at < nodes.size and @wants_from(nodes[at].state, backward.reversed())
    decreases at

    backward.push(nodes[at].char)
    at = nodes[at].parent
  }

  backward.reversed()
}
