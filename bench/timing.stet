// Times a piece of work, which returns whether its outcome was right.

// Prints the time that the work took in all, and for each of its `count` cells or steps.
pub fn timed<E>(name: Str, count: Int, work: fn() -> Bool fails E) -> ignorable Duration fails E {
  start = Clock.monotonic()
  if not work() { panic("{name} gave the wrong result") }
  taken = Clock.monotonic() - start
  in_all = "{taken.ms()}".pad_start(6)
  for_each = (taken.float_seconds() * 1e9 / F64(count)).to_fixed(1).pad_start(8)
  Console.print("  {name.pad_end(24)} {in_all} ms {for_each} ns each")
  taken
}

pub fn timed_within<E>(limit: Duration, name: Str, count: Int, work: fn() -> Bool fails E) fails E {
  if timed(name, count, work) > limit { panic("{name} took over {limit}") }
}
