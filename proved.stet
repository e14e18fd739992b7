// A generic function is proved for the types that it's called with, so these have the methods that
// edit a registry proved for each syntax.
import ./narrowest {
  BadPathPattern, BadPattern, BadPreference, Duplicate, Paths, Registry, UnknownPattern,
}

pub fn add_name_pattern(edit registry: Registry<Int>, pattern: Str, value: Int)
    fails BadPattern | Duplicate {
  registry.add(pattern, value)
}

pub fn add_path_pattern(edit registry: Registry<Int, Paths>, pattern: Str, value: Int)
    fails BadPathPattern | Duplicate {
  registry.add(pattern, value)
}

pub fn prefer_path_pattern(edit registry: Registry<Int, Paths>, winner: Str, loser: Str)
    fails UnknownPattern | BadPreference {
  registry.prefer(winner, over: loser)
}

pub fn prefer_path_pattern_over_all(edit registry: Registry<Int, Paths>, winner: Str) -> List<Text>
    fails UnknownPattern | BadPreference {
  registry.prefer_over_all(winner)
}
