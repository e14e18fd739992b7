// Chooses a build tool's rule for a path. This is README.md's example of path patterns.
import narrowest { Paths, Registry }

fn main() {
  var rules = Registry<Text, Paths>.new()
  rules.add("packages/*/src/**", "bundle")
  rules.add(`**/*.{ts,tsx}`, "compile")
  rules.add("packages/*/src/*.test.ts", "test")

  // Prints: packages/*/src/** and **/*.{ts,tsx} both claim packages/a/src/.ts
  for conflict in rules.audit().conflicts {
    Console.print("{conflict.first} and {conflict.second} both claim {conflict.example}")
  }

  rules.prefer(`**/*.{ts,tsx}`, over: "packages/*/src/**")

  // Prints: compile, and then test
  for path in ["packages/ui/src/views/list.tsx", "packages/ui/src/list.test.ts"] {
    if rules.lookup(path) is :found(winner) { Console.print(winner.value) }
  }
}
