// Lets one rule win wherever it overlaps another. This is README.md's example of prefer_over_all.
import narrowest { Paths, Registry }

fn main() {
  var rules = Registry<Text, Paths>.new()
  rules.add("**/*.js", "lint")
  rules.add("**/*.json", "format")
  rules.add("**/node_modules/**", "ignore")

  // Prints: **/*.js and **/*.json, and then that no path can tie
  losers = rules.prefer_over_all("**/node_modules/**")
  Console.print(losers.join(" and "))
  if rules.audit().is_clean() { Console.print("No path can tie now.") }

  // Prints: ignore
  if rules.lookup("node_modules/x/index.js") is :found(winner) { Console.print(winner.value) }
}
