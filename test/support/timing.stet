// Runs a case, which returns whether it got the right answer, and prints how long it took.
pub fn timed<E>(title: Str, case: fn() -> Bool fails E) {
  started = Clock.monotonic()
  is_right = case() catch _ { panic("a case failed") }
  if not is_right { panic("a case got the wrong answer") }
  Console.print("{title}: {(Clock.monotonic() - started).ms()} ms")
  _ = Stdout.flush()
}
