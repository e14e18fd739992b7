// The terms and the lemma that the search's proof uses.
part of breadth_first

// Whether a name that has reached this state is wanted, if it goes on with `rest`.
spec fn Query.wants_from(self, state: State, rest: [Char]) -> Bool {
  @first.accepts_from(state.first, rest)
    and @second.accepts_from(state.second, rest)
    and not any_accepts(@excluded, state.excluded, rest)
}

spec fn Query.wants_after(self, state: State, char: Char, rest: [Char]) -> Bool {
  @first.accepts_after(state.first, char, rest)
    and @second.accepts_after(state.second, char, rest)
    and not any_accepts_after(@excluded, state.excluded, char, rest)
}

spec fn Query.treats_alike(self, state: State, a: Char, b: Char) -> Bool {
  @first.treats_alike(state.first, a, b)
    and @second.treats_alike(state.second, a, b)
    and every thread in state.excluded {
      thread.spelling < @excluded.size
        and @excluded[thread.spelling].treats_alike(thread.position, a, b)
    }
}

spec fn Query.is_move(self, source: State, char: Char, target: State) -> Bool {
  every rest: List<Char> {
    if @wants_from(target, rest) { @wants_after(source, char, rest) }
  }
}

spec fn has_move(moves: [Move], first: Position, second: Position, excluded: [Thread]) -> Bool {
  any move in moves {
    move.state.first == first and move.state.second == second and move.state.excluded == excluded
  }
}

spec fn Query.is_tree(self, nodes: [Node]) -> Bool {
  every i in 1..nodes.size {
    nodes[i].parent < i and @is_move(nodes[nodes[i].parent].state, nodes[i].char, nodes[i].state)
  }
}

spec fn Query.is_wanted_by_any(self, nodes: [Node], rest: [Char]) -> Bool {
  any node in nodes { @wants_from(node.state, rest) }
}

spec fn Query.is_covered(self, nodes: [Node], state: State) -> Bool {
  every rest: List<Char> {
    if @wants_from(state, rest) { @is_wanted_by_any(nodes, rest) }
  }
}

// Whatever the state wants, some node wants with one character less.
spec fn Query.is_explored(self, nodes: [Node], state: State) -> Bool {
  every rest: List<Char> {
    if @wants_from(state, rest) { not rest.is_empty() and @is_wanted_by_any(nodes, rest[1..]) }
  }
}

// A name can't get shorter forever.
proof fn explored_nodes_want_nothing(query: Query, nodes: [Node], at: Size, name: List<Char>) {
  require at < nodes.size, every node in nodes { query.is_explored(nodes, node.state) }
  claim not query.wants_from(nodes[at].state, name)
  decreases name.size

  if not name.is_empty() {
    prove every i in 0..nodes.size { not query.wants_from(nodes[i].state, name[1..]) } by {
      explored_nodes_want_nothing(query, nodes, i, name[1..])
    }
  }
}
