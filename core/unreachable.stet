// Stands where a `panic` would, but its callers have to prove that they never get here.
internal fn unreachable() -> never {
  proved require false

  panic("this was proved not to happen")
}
