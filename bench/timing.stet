// Prints how long the work took, beside the note that it returns. tests/large_tables.stet uses this
// too.
pub fn timed<E>(label: Str, work: fn() -> Text fails E) -> Duration fails E {
  start = Clock.monotonic()
  note = work()
  taken = Clock.monotonic() - start
  Console.print("{label.pad_end(56)} {"{taken.ms()}".pad_start(6)} ms  {note}")
  taken
}
