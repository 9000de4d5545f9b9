// Times the steps of a script.

// Does the work, prints how long it took, and returns its answer.
pub fn timed<T, E>(name: Str, work: fn() -> T fails E) -> T fails E {
  start = Clock.monotonic()
  answer = work()
  Console.print("  {name}: {(Clock.monotonic() - start).ms()} ms")
  answer
}
