// A generic function is only proved for the types that it's called with. So this calls each of a
// registry's methods and laws for each syntax, and a new one has to be added here. No claim below
// needs the laws, so each has a comment to keep it from being pruned.
import ./narrowest { Names, Overlap, Paths, Registry, Syntax }

pub fn use_name_patterns(edit registry: Registry<Int, Names>, text: Str, other: Str) {
  use_everything(edit registry, text, other)
}

pub fn use_path_patterns(edit registry: Registry<Int, Paths>, text: Str, other: Str) {
  use_everything(edit registry, text, other)
}

fn use_everything<Style: Syntax>(edit registry: Registry<Int, Style>, text: Str, other: Str) {
  // A clean audit leaves no tie.
  proof narrowest.clean_audit_leaves_no_tie(registry, text)

  // A conflict's example does tie.
  proof narrowest.conflict_shows_in_a_lookup(registry, Overlap {
    first: "",
    second: "",
    example: "",
  })

  // A pattern that's preferred over all is in no tie.
  proof narrowest.settled_pattern_is_never_in_a_tie(registry, text, other)

  registry.add(text, 0) catch _ {}
  registry.prefer(text, over: other) catch _ {}
  _ = registry.prefer_over_all(text) catch _ { [] }
  _ = registry.lookup(text)
  _ = registry.audit()
  _ = registry.hierarchy()
  registry = Registry.new()
}
