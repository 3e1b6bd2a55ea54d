// Runs `work`, and prints its time for each key. Printing its result keeps the work from being
// optimized away.
pub fn measure<E>(name: Str, size: Int, work: fn() -> Int fails E) {
  start = Clock.monotonic()
  check = work()
  nanoseconds = (Clock.monotonic() - start).float_seconds() * 1e9 / F64(size)
  Console.print("{name.pad_end(26)}{nanoseconds.to_fixed(1).pad_start(8)} ns   ({check})")
}
